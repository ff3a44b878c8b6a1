// The helper's commands. Each prints only after it has let go of the lock, so that a pager can't
// hold up the screen.
import io
import system
import zone
import ./boards { Board, Line }
import ./histories { Edit, History, Start }
import ./listings
import ./requests { Request }
import ./store { Problem, Turn }
import ./wording { Names }

pub fn init(folder: Path, rows: Line, columns: Line) {
  history = History.new(Start { board: Board.new(rows, columns) }) catch _ {
    panic("an empty home page is a sound board")
  }

  store.create(folder, history)
  io.write_stdout(wording.draw(history.board))
}

pub fn show(folder: Path) {
  journal = store.read(folder)
  io.write_stdout(wording.draw(journal.history.board))
  store.refuse_damage(journal)
}

pub fn list_history(folder: Path, about: Str?) {
  journal = store.read(folder)
  io.write_stdout(listings.episodes(journal.history, about, zone.local(system.time_zone())))
  store.refuse_damage(journal)
}

pub fn perform(folder: Path, request: Request) {
  var turn = Turn.begin(folder)
  saved = turn.perform(request, :helper)
  history = turn.end().history
  change = saved else return Console.print("The board is like that already.")
  Console.print("Saved in episode {change.episode}:")
  print_indented(Names.of(history).describe(change.delta))
}

fn print_indented(lines: [Text]) {
  for line in lines { Console.print("  {line}") }
}
