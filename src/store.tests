// A board's folder on a fake disk, as store.stet and turns.stet keep it.
import file_details
import system { FakeDisk, FakeLog }
import ./requests { Record, Request }
import ./samples { drinks_door, no, relabel, remove, small_history, tea, yes }
import ./turns { Cache, Turn }
import ./wording { Refused }

with Fs, Disk, FileInfo, FileControl = FakeDisk.new(), Log = FakeLog.new()

fn save(request: Request) {
  var turn = Turn.begin("b")
  _ = turn.perform(request, :helper)
}

fn create_with_two_edits() {
  create("b", small_history())
  for id in [yes, no] { save(relabel(id, "x")) }
}

test "edits and their sounds are saved" {
  create_with_two_edits()
  save(:record(Record { button: tea, sound: [1, 2] }))
  board = read("b").history.board
  expect board.buttons[no].label == "x"
  expect io.read("b/recordings/{board.buttons[tea].recording else ""}") == [1, 2]
}

test "a board is made only once, and only by create" {
  expect Turn.begin("b") fails Problem.no_board
  create_with_two_edits()
  expect create("b", small_history()) fails Problem.already_a_board
  expect read("b").history.edits.size == 2
}

test "a refused edit saves nothing" {
  create_with_two_edits()
  before = io.read("b/journal")
  expect save(remove(drinks_door)) fails Refused {
    reason: `page 2 "Drinks" would have no way to it from the home page`,
  }

  expect io.read("b/journal") == before
}

test "a torn end is cut off before the next edit" {
  create_with_two_edits()
  io.save("b/journal", concat([io.read("b/journal"), "12ab"]))
  save(remove(tea))
  expect read("b").ending == :clean and read("b").history.edits.size == 3
}

test "a damaged journal can be read as far as the damage, and is never written" {
  create_with_two_edits()
  damaged = io.read_text("b/journal").replace(`"x"`, `"y"`)
  io.save("b/journal", damaged)
  expect read("b").history.board == small_history().board
  expect save(remove(tea)) fails Problem.damaged(2)
  expect io.read_text("b/journal") == damaged
}

fn cached() -> Cache? { Turn.begin("b").end_with_cache() }

test "a run that stays open catches up with what others have added, or replaced" {
  create_with_two_edits()
  cache = cached()
  expect cache is not none
  if each(true, false) { save(remove(tea)) }
  if each(true, false) { _ = Turn.begin("b").tidy(1) }
  if each(true, false) { io.append_lines("b/journal", "12ab") }

  expected = read("b").history
  var turn = Turn.begin("b", cache)
  expect turn.journal.history.board == expected.board
    and turn.journal.history.edits == expected.edits
  _ = turn.perform(relabel(no, "z"), :screen)
  _ = turn.end()
  expect read("b").ending == :clean and read("b").history.edits.size == expected.edits.size + 1
}

test "a run that stays open follows a line that arrives before its newline" {
  create_with_two_edits()
  whole = io.read("b/journal")
  io.save("b/journal", whole[..whole.size - 9])
  var cache = cached()
  for end in whole.size - 8..=whole.size {
    io.open_to_write("b/journal").add(whole[end - 1..end])
    turn = Turn.begin("b", cache)
    afresh = parse(whole[..end])
    expect turn.journal.ending == afresh.ending
      and turn.journal.history.edits == afresh.history.edits
    cache = turn.end_with_cache()
  }
}

test "an edit that couldn't be written isn't remembered" {
  create_with_two_edits()
  var turn = Turn.begin("b")
  Fs.free_bytes = 0
  expect turn.perform(remove(tea), :screen) fails io.Error { reason: :full, .. }
  expect turn.end_with_cache() is none
}

test "a turn that makes no edit leaves a half-copied journal alone" {
  create_with_two_edits()
  whole = io.read("b/journal")
  io.save("b/journal", whole[..whole.size - 9])
  _ = cached()
  expect io.read("b/journal") == whole[..whole.size - 9]
}

test "a board isn't made over the recordings of one whose journal is lost" {
  create_with_two_edits()
  save(:record(Record { button: tea, sound: [1, 2] }))
  io.remove("b/journal")
  expect create("b", small_history()) fails Problem.lost_journal
}

// Makes an edit that works, and cuts the power.
fn check_next_edit_lasts() {
  save(remove(tea))
  Disk.restart(0)
  journal = read("b")
  expect journal.ending == :clean and not journal.history.board.buttons.has(tea)
}

test "an edit isn't lost with an earlier line that could be neither synced nor cut off" {
  create_with_two_edits()
  {
    var turn = Turn.begin("b")
    Fs.failing_syncs = 1
    Disk.truncate_and_reopen.answer_next(:failed(:other))
    expect turn.perform(relabel(yes, "y".repeat(5000)), :screen) fails io.Error { .. }
  }

  check_next_edit_lasts()
}

test "whichever disk calls fail during an edit, the next one survives a power cut" {
  create_with_two_edits()
  if each(false, true) { io.append_lines("b/journal", "12ab") }

  // One call fails, and then either one more or all the rest, as if the run had been killed.
  (first, gap) = (each(0..=100), each(0..6))
  faults = [first] + if gap == 0 { List.filled(100, 0) } else { [gap - 1] }
  Fs.failing_calls = faults
  save(relabel(yes, "y".repeat(5000))) catch _ {}

  // An edit makes fewer than 100 calls, so each of them has had its turn to fail.
  if first == 100 { expect Fs.failing_calls.size == faults.size }
  Fs.failing_calls = []
  check_next_edit_lasts()
}

test "wherever a run that drops an end is killed, a power cut after the next loses no recording" {
  create_with_two_edits()
  save(:record(Record { button: tea, sound: [1, 2] }))
  whole = io.read("b/journal")
  io.save("b/journal", whole[..whole.size - 9])

  first = each(0..=200)
  Fs.failing_calls = [first] + List.filled(200, 0)
  save(relabel(yes, "y")) catch _ {}

  // That edit makes fewer than 200 calls, so it has been stopped at each of them.
  if first == 200 { expect Fs.failing_calls.size == 201 }
  Fs.failing_calls = []
  save(relabel(no, "z"))
  Disk.restart(each(0..4))
  _ = Turn.begin("b").tidy(0)
  expect io.read("b/set-aside/{requests.recording_name([1, 2])}") == [1, 2]
}

test "a link that stays inside the folder is followed" {
  create_with_two_edits()
  save(:record(Record { button: tea, sound: [1, 2] }))
  name = requests.recording_name([1, 2])
  (link, target): (Path, Path) = match each(0..3) {
    0 => ("b/journal", "moved")
    1 => ("b/recordings", "moved")
    else => ("b/recordings/{name}", "../moved")
  }

  io.rename(link, "b/moved")
  file_details.make_symlink(target, link)

  save(:record(Record { button: no, sound: [3] }))
  expect Turn.begin("b").tidy(4) == 0
  (journal, faulty) = audit("b")
  expect journal.history.edits.is_empty() and faulty.is_empty()
}
