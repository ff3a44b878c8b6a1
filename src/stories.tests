// Random histories on a board that's small enough for edits to get in each other's way.
import random { Rng }
import ./boards { Board, ButtonId, Line, PageId, Place, Words, home }
import ./histories { History, Span, Target }
import ./repairs
import ./requests { AddPage, RenamePage, Request, SetPicture, Swap }
import ./samples { add, link, move, perform, record, relabel, remove, remove_page, small_history }

pub fn random_history(seed: u32) -> History {
  var rng = random.new(seed), history = small_history()
  for _ in 0..rng.below(80) {
    // Many of these are refused, which leaves the history as it was.
    if rng.below(10) == 0 and rng.choice(history.episodes()) is some(span) {
      undo(edit history, span) catch _ {}
    } else {
      request = random_request(edit rng, history.board)
      perform(edit history, request, after: if rng.below(2) == 0 { 1s } else { 24h }) catch _ {}
    }
  }

  history
}

fn undo(edit history: History, span: Span) {
  board = repairs.repair(history.board, history.net_change(span), home, history.fresh.button)
  target = Target { episode: history.edits[span.first].episode }
  now = history.edits[history.edits.size - 1].at + 1h
  if history.edit_to(board, :undo(target), now) is some(change) { history.replay([change]) }
}

fn random_request(edit rng: Rng, board: Board) -> Request {
  button = rng.choice(board.buttons.keys()) else ButtonId(1)
  other = rng.choice(board.buttons.keys()) else ButtonId(1)
  page = rng.choice(board.pages.keys()) else home
  grid = board.pages[page]
  place = Place { page, row: 1 + rng.below(grid.rows), column: 1 + rng.below(grid.columns) }
  word: Words = "word {rng.below(3)}"
  size: Line = 1 + rng.below(2)
  match rng.below(16) {
    0 | 1 => add(word, place)
    2 | 3 | 4 => move(button, place)
    5 => :swap(Swap { button, other })
    6 => relabel(button, word)
    7 => :picture(SetPicture { button, picture: word })
    8 => record(button, "sound {rng.below(5)}")
    9 => link(button, page)
    10 => link(button, none)
    11 => remove(button)
    12 | 13 => :add_page(AddPage { name: word, door: place, rows: size, columns: 2 })
    14 => :rename_page(RenamePage { page, name: word })
    else => remove_page(page)
  }
}
