// The helper's commands. Each prints only after it has let go of the lock, so that a pager can't
// hold up the screen.
import io
import system
import zone
import ./boards { Board, Line, PageId, is_same }
import ./choices { Choice }
import ./histories { Edit, History, Start }
import ./journals { Journal }
import ./listings
import ./previews { Preview }
import ./problems { Problem }
import ./requests { Request }
import ./retention
import ./store
import ./turns { Turn }
import ./wording { Names, Refused }

pub fn init(folder: Path, rows: Line, columns: Line) {
  history = History.new(Start { at: Clock.now(), board: Board.new(rows, columns) }) catch _ {
    panic("an empty home page is a sound board")
  }

  store.create(folder, history)
  io.write_stdout(wording.draw(history.board))
}

pub fn show(folder: Path) {
  journal = store.read(folder)
  io.write_stdout(wording.draw(journal.history.board))
  report_ending(journal)
}

pub fn list_history(folder: Path, about: Str?, only_screen: Bool) {
  journal = store.read(folder)
  local = zone.local(system.time_zone())
  io.write_stdout(listings.episodes(journal.history, about, local, only_screen))
  report_ending(journal)
}

pub fn perform(folder: Path, request: Request) {
  var turn = Turn.begin(folder)
  saved = turn.perform(request, :helper)
  print_saved(turn.end().history, saved)
}

pub fn preview_undo(folder: Path, choice: Choice, overflow: PageId) {
  journal = store.read(folder)
  report_ending(journal)
  preview = Preview.of(journal.history, choice, overflow)
  io.write_stdout(preview.text(journal.history, zone.local(system.time_zone())))
}

pub fn undo(folder: Path, choice: Choice, overflow: PageId, code: Str) {
  // It saves nothing but the repair that has this code.
  claim before Turn.commit(turn, board, _) {
    any Preview.of(history, named, _) returned preview {
      identical(history, turn.journal.history)
        and identical(named, choice)
        and identical(board, preview.repaired)
        and preview.code() == code
    }
  }

  claim never uses Turn.perform
  claim Turn.commit.calls.size <= 1

  // When it reports success, the file is a whole journal whose board is the one that was previewed.
  claim before print_saved(_, _) { Turn.end called }
  claim if succeeds { Turn.end called }
  claim before Turn.end(turn) {
    journals.records(turn.on_disk(), turn.journal.history)
      and any Preview.of(_, _, _) returned preview {
        is_same(turn.journal.history.board, preview.repaired)
      }
  }

  var turn = Turn.begin(folder)
  preview = Preview.of(turn.journal.history, choice, overflow)
  if preview.is_empty() { fail Refused { reason: "there's nothing to undo" } }
  if preview.code() != code {
    fail Refused { reason: "that code isn't for the repair as it is now. Preview it again" }
  }

  saved = turn.commit(preview.repaired, preview.selection.author())

  // The repair has been saved, so this mustn't be reported as its failure.
  turn.sweep() catch e { Log.line("saver: unused recordings weren't set aside: {e}") }
  print_saved(turn.end().history, saved)
}

pub fn tidy(folder: Path, keep: Duration) {
  // It forgets just the edits that have expired in the journal that it holds.
  claim before Turn.tidy(turn, count) {
    any retention.expired_edits(history, _, kept) returned expired {
      identical(history, turn.journal.history) and kept == keep and count == expired
    }
  }

  turn = Turn.begin(folder)
  expired = retention.expired_edits(turn.journal.history, Clock.now(), keep)
  episodes = turn.journal.history.episodes().count(span => span.end <= expired)
  cleared = turn.tidy(expired)
  forgotten = episodes.with_noun("episode", "episodes")
  Console.print("Forgot {forgotten} and cleared {cleared.with_noun("recording", "recordings")}.")
}

pub fn check(folder: Path) {
  // It passes only if all of the journal was read, and no recording is faulty.
  claim if succeeds {
    any store.audit(_) returned found {
      found.0.ending is :clean | :no_newline and found.1.is_empty()
    }
  }

  (journal, faulty) = store.audit(folder)
  names = Names.of(journal.history)
  for name in faulty {
    users = journal.history.board.buttons.filter_map((id, button) => {
      if button.recording == name { names.button(id) } else { none }
    })

    needed_by = if users.is_empty() { "the history" } else { users.join(" and ") }
    Console.print("recordings/{name} is missing or damaged. It's needed by {needed_by}.")
  }

  problems.refuse_damage(journal)
  if journal.ending is :torn {
    Console.print("The journal ends with an unfinished edit, which is left out.")
  }

  if not faulty.is_empty() { fail Problem.faulty_recordings }
  problems.refuse_torn_end(journal)
  Console.print("The board, its history and its recordings are whole.")
}

fn report_ending(journal: Journal) {
  problems.refuse_damage(journal)
  if problems.notice_of_torn_end(journal) is some(notice) { io.print_error("saver: {notice}") }
}

fn print_saved(history: History, saved: Edit?) {
  change = saved else return Console.print("The board is like that already.")
  Console.print("Saved in episode {change.episode}:")
  for line in Names.of(history).describe(change.delta) { Console.print("  {line}") }
}
