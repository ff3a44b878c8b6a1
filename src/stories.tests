// Random histories on a board that's small enough for edits to get in each other's way.
import random { Rng }
import ./boards { Board, ButtonId, Line, PageId, Place, Words, home }
import ./histories { History, Span, Target }
import ./repairs
import ./requests { AddPage, RenamePage, Request, SetPicture, Swap }
import ./reversals { first_versions_mistake }
import ./samples {
  add, hide, link, move, perform, record, relabel, remove, remove_page, small_history, unhide,
}

// Some tests name seeds that reach rare repairs, so without `hiding` a seed's history never
// changes.
pub fn random_history(seed: u32, hiding: Bool = false) -> History {
  var rng = random.new(seed), history = small_history()
  for _ in 0..rng.below(80) {
    if hiding { hide_at_random(edit rng, edit history) }

    // Many of these are refused, which leaves the history as it was.
    if rng.below(10) == 0 and rng.choice(history.episodes()) is some(span) {
      undo(edit history, span) catch _ {}
    } else {
      request = random_request(edit rng, history.board)
      perform(edit history, request, after: if rng.below(2) == 0 { 1s } else { 24h }) catch _ {}
    }
  }

  history
}

// Pages that lead to each other by doors that speak, and so outlive them. One episode then removes
// many of the pages, and later ones remove many of the buttons that are left.
pub fn history_of_lost_pages(seed: u32, hiding: Bool = false) -> History {
  var rng = random.new(seed), history = small_history()
  for _ in 0..40 {
    if hiding { hide_at_random(edit rng, edit history) }
    (button, place) =
      (random_button(edit rng, history.board), random_place(edit rng, history.board))
    request = match rng.below(5) {
      0 => :add_page(AddPage { name: "page", door: place })
      1 => add("word", place)
      2 => link(button, rng.choice(history.board.pages.keys()))
      else => record(button, "sound")
    }

    perform(edit history, request, after: 1s) catch _ {}
  }

  for _ in 0..10 {
    page = rng.choice(history.board.pages.keys()) else home
    perform(edit history, remove_page(page), after: 1s, by: :helper) catch _ {}
  }

  for _ in 0..6 {
    perform(edit history, remove(random_button(edit rng, history.board))) catch _ {}
  }

  history
}

// Doors that are made, hidden, dragged about and removed, on pages that later work fills.
pub fn history_of_dragged_doors(seed: u32) -> History {
  var rng = random.new(seed), history = small_history()
  for _ in 0..rng.below(40) {
    board = history.board
    (button, place) = (random_button(edit rng, board), random_place(edit rng, board))
    doors = board.buttons.keys().filter(id => board.buttons[id].opens is not none)
    door = rng.choice(doors) else button
    request = match rng.below(12) {
      0 | 1 => :add_page(AddPage { name: "page", door: place, rows: 1 + rng.below(2), columns: 2 })
      2 | 3 => add("word", place)
      4 => link(button, place.page)
      5 => if board.buttons.get(door)?.hidden == true { unhide(door) } else { hide(door) }
      6 => remove(if rng.below(2) == 0 { door } else { button })
      7 => :swap(Swap { button: door, other: button })
      else => move(door, place)
    }

    perform(edit history, request, after: if rng.below(2) == 0 { 1s } else { 24h }) catch _ {}
  }

  history
}

// Some ways to choose slips in a history, from a few of its edits to most. An undo is never one.
pub fn random_slips(history: History, seed: u32) -> List<List<Span>> {
  var rng = random.new(seed)
  [1, 2, 3, 5, 7].map(tenths => {
    var spans = List<Span>()
    for position, made in history.edits {
      if rng.below(10) >= tenths or made.by is not :screen | :helper { continue }
      if spans.last()?.end == position {
        spans[spans.size - 1].end += 1
      } else {
        spans.push(Span { first: position, end: position + 1 })
      }
    }

    spans
  })
}

// A door can be hidden only if its page has another, so this makes more links too.
fn hide_at_random(edit rng: Rng, edit history: History) {
  button = random_button(edit rng, history.board)
  request = match rng.below(10) {
    0 | 1 => hide(button)
    2 | 3 => unhide(button)
    4 => link(button, rng.choice(history.board.pages.keys()))
    else => return
  }

  perform(edit history, request, after: if rng.below(2) == 0 { 1s } else { 24h }) catch _ {}
}

fn random_button(edit rng: Rng, board: Board) -> ButtonId {
  rng.choice(board.buttons.keys()) else ButtonId(1)
}

fn random_place(edit rng: Rng, board: Board) -> Place {
  page = rng.choice(board.pages.keys()) else home
  grid = board.pages[page]
  Place { page, row: 1 + rng.below(grid.rows), column: 1 + rng.below(grid.columns) }
}

// It undoes as the first versions did, so that these histories include any that an old journal may
// have.
fn undo(edit history: History, span: Span) {
  mistake = first_versions_mistake(history, span)
  board = repairs.repair(history.board, mistake, home, history.fresh.button)
  target = Target { episode: history.edits[span.first].episode }
  now = history.edits[history.edits.size - 1].at + 1h
  if history.edit_to(board, :undo(target), now) is some(change) { history.replay([change]) }
}

fn random_request(edit rng: Rng, board: Board) -> Request {
  (button, other) = (random_button(edit rng, board), random_button(edit rng, board))
  place = random_place(edit rng, board)
  page = place.page
  word: Words = "word {rng.below(3)}"
  size: Line = 1 + rng.below(2)
  match rng.below(16) {
    0 | 1 => add(word, place)
    2 | 3 | 4 => move(button, place)
    5 => :swap(Swap { button, other })
    6 => relabel(button, word)
    7 => :picture(SetPicture { button, picture: word })
    8 => record(button, "sound {rng.below(5)}")
    9 => link(button, page)
    10 => link(button, none)
    11 => remove(button)
    12 | 13 => :add_page(AddPage { name: word, door: place, rows: size, columns: 2 })
    14 => :rename_page(RenamePage { page, name: word })
    else => remove_page(page)
  }
}
