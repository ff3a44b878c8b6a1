// Kills, power cuts and failing disks.
import server/scenarios {
  CommandResult, check_all_or_nothing, move_clock, power_loss, read_file_bytes, run_command,
}
import ../journals
import ../problems { Problem }
import ../requests { recording_name }
import ./goldens { page_removed_in_second_slip, recorded_tea_removed }
import ./setups { with_board, with_folder, with_lost_end, with_spoiled_recording }
import ./steps {
  Ender, confirming, drop_end, has_recording, is_set_aside, journal_text, next_week, output_of,
  remove_last_newline, saver, set_one_aside, trying_to_confirm,
}

with scenarios

// Expects `check` to find nothing wrong but the end that a crash may leave, and returns whether it
// found that.
fn check_allowing_torn_end() -> Bool {
  journal = journals.Journal.read(read_file_bytes("b/journal") else []) catch _ {
    panic("a crash leaves the first line whole")
  }

  is_torn = journal.ending is :torn
  expect saver("check")
    == if is_torn {
      CommandResult {
        exit_code: 3,
        stdout: "The journal ends with an unfinished edit, which is left out.\n",
        stderr: "saver: {Problem.unfinished(journal.next_line_number()).text()}\n",
      }
    } else {
      CommandResult { stdout: "The board, its history and its recordings are whole.\n" }
    }

  is_torn
}

type Chore = record | silence | remove | undo | tidy | forget
type Chores = List<Chore> where it.size <= 4

// Returns the command, after previewing it if it's an undo.
fn command_for(chore: Chore, position: Int) -> Text {
  match chore {
    :record => "record 4 {if position % 2 == 0 { "noise" } else { "tea" }}.wav"
    :silence => "silence 4"
    :remove => "remove-page 2"
    :undo => trying_to_confirm("undo 2")
    :tidy => "tidy --keep-days 10"
    :forget => "tidy --keep-days 0"
  }
}

test "whatever fails, an edit is saved whole or not at all" {
  command = each("b remove-page 2", "b record 1 noise.wav")
  with_board(() => check_all_or_nothing(command, reads: ["b show"]))
}

test "whatever fails, an undo is made whole or not at all" {
  with_board(() => {
    next_week("remove-page 2")
    check_all_or_nothing("b {confirming("undo 2")}", reads: ["b show"])
  })
}

test "whatever fails, a list's repair is made whole or not at all" {
  with_folder(page_removed_in_second_slip, [], () => {
    check_all_or_nothing("b {confirming("undo 2,4")}", reads: ["b show"])
  })
}

test "whatever fails, each edit that the screen was told is saved survives" {
  with_board(() => {
    input = [1, 2].map(id => "\{\"do\":\"relabel\",\"button\":{id},\"label\":\"new\"}\n").join("")
    outcome = simulate(() => run_command("b serve", input: input))
    is_torn = check_allowing_torn_end()
    warning = if is_torn {
      "saver: dropped an unfinished edit at the end of the journal\n"
    } else {
      ""
    }

    next = saver("add milk 2:2,2")
    expect (next.exit_code, next.stderr) == (0, warning)
    power_loss()
    board = output_of("show")
    expect board.contains("milk")
    for index, answer in outcome.stdout.lines()
        .filter(line => line.contains(`"saved"`) or line.contains(`"failed"`)) {
      if answer.contains(`"saved"`) { expect board.contains("[{index + 1} new]") }
    }
  })
}

test "whatever fails in the next command, a line with no newline is still a saved edit" {
  command = each("relabel 1 ja", "tidy")
  with_board(() => {
    remove_last_newline()
    _ = simulate(() => saver(command))
    power_loss()
    expect saver("relabel 2 nein").exit_code == 0 and output_of("show").contains("[4 tea ♪]")
    expect has_recording("tea, please")
  })
}

test "whatever fails, a button never has a recording that isn't on the disk" {
  with_board(() => {
    outcome = simulate(() => saver("record 1 noise.wav"))
    _ = saver(each("tidy", "show"))
    power_loss()
    shown = saver("show")
    is_torn = check_allowing_torn_end()
    warning = if is_torn { "saver: {Problem.unfinished(7).text()}\n" } else { "" }
    expect (shown.exit_code, shown.stderr) == (0, warning)
    if outcome.exit_code == 0 { expect shown.stdout.contains("[1 yes ♪]") }
    if shown.stdout.contains("[1 yes ♪]") { expect has_recording("crackle") }
  })
}

test "whatever fails in a tidy or the next, an undo that's offered has its recording" {
  with_spoiled_recording(() => {
    _ = simulate(() => saver("tidy --keep-days 14"))
    _ = saver(each("tidy", "show"))
    power_loss()
    expect has_recording("crackle")
    if output_of("history").contains("Episode 2") { expect has_recording("tea, please") }
  })
}

test "whatever fails in a tidy or an undo, a recording that the journal doesn't name isn't lost" {
  is_undo = each(false, true)
  with_folder(recorded_tea_removed, ["an old take", "her own voice"], () => {
    command = if is_undo { confirming("undo 3") } else { "tidy --keep-days 0" }
    _ = simulate(() => saver(command))
    power_loss()
    expect has_recording("her own voice") or is_set_aside("her own voice")
  })
}

test "whatever fails as an end is dropped, none of its recordings is lost" {
  set_time_limit(120s)
  ender = each(Ender.all)
  with_lost_end(() => {
    undo = trying_to_confirm("undo 2")
    _ = simulate(() => drop_end(ender, undo))
    if each(false, true) { expect saver("relabel 4 chai").exit_code == 0 }
    power_loss()
    expect saver("relabel 4 cocoa").exit_code == 0

    // An edit that failed may have left the sound that it had saved.
    journal = journal_text()
    has_stray = ["crackle", "yes!"].any(
      sound => has_recording(sound) and not journal.contains(recording_name(sound))
    )
    tidied = saver("tidy --keep-days 0")
    expect (tidied.exit_code, tidied.stderr) == (0, if has_stray { set_one_aside } else { "" })
    expect is_set_aside("crackle") and is_set_aside("no!")
    _ = output_of("check")
  })
}

test "whatever fails in any commands, the journal on the disk has all of its recordings" (
  chores: Chores,
) {
  set_time_limit(120s)
  with_spoiled_recording(() => {
    for position, chore in chores {
      move_clock(7 * 24h)
      command = command_for(chore, position)
      _ = simulate(() => saver(command))
    }

    // A crash is never taken for damage either.
    _ = saver("tidy")
    power_loss()
    _ = check_allowing_torn_end()
  })
}
