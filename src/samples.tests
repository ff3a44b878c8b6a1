// Boards and histories for the other tests to start from.
import ./boards { Board, Button, ButtonId, Line, Page, PageId, Place, Words, home }
import ./choices { Choice }
import ./histories { Author, History, Span, Start, Target }
import ./repairs
import ./requests {
  Add, AddPage, FreshIds, Hide, Link, Move, Record, Relabel, Remove, RemovePage, Request, Unhide,
}
import ./reversals { Reversal }

pub const drinks = PageId(2)
pub const yes = ButtonId(1)
pub const no = ButtonId(2)
pub const drinks_door = ButtonId(3)
pub const tea = ButtonId(4)

// The numbers that the next buttons and the next page get.
pub const fifth = ButtonId(5)
pub const sixth = ButtonId(6)
pub const third_page = PageId(3)

pub fn at(page: Int, row: Line, column: Line) -> Place { Place { page: PageId(page), row, column } }

pub fn button(label: Words, place: Place, opens: PageId? = none) -> Button {
  Button { place, label, opens }
}

// Home:  yes  no  Drinks        Drinks:  tea  .
//        .    .   .                      .    .
pub fn small_board() -> Board {
  var board = Board.new(2, 3)
  board.pages[drinks] = Page { name: "Drinks", rows: 2, columns: 2 }
  board.buttons[yes] = button("yes", at(1, 1, 1))
  board.buttons[no] = button("no", at(1, 1, 2))
  board.buttons[drinks_door] = button("Drinks", at(1, 1, 3), drinks)
  board.buttons[tea] = button("tea", at(2, 1, 1))
  board
}

pub fn small_history() -> History {
  fresh = FreshIds { page: PageId(3), button: ButtonId(5) }
  History.new(Start { at: Moment.epoch(), board: small_board(), fresh }) catch _ {
    panic("the sample is sound")
  }
}

// Makes an edit some time after the last one. By default that's late enough to start an episode.
pub fn perform(
  edit history: History,
  request: Request,
  after: Duration = 24h,
  by: Author = :screen,
) {
  board = request.applied_to(history.board, history.fresh)
  now = (history.edits.last()?.at else Moment.epoch()) + after
  if history.edit_to(board, by, now) is some(change) { history.replay([change]) }
}

pub fn add(label: Words, place: Place) -> Request { :add(Add { label, at: place }) }
pub fn move(id: ButtonId, to: Place) -> Request { :move(Move { button: id, to }) }
pub fn relabel(id: ButtonId, label: Words) -> Request { :relabel(Relabel { button: id, label }) }
pub fn remove(id: ButtonId) -> Request { :remove(Remove { button: id }) }
pub fn hide(id: ButtonId) -> Request { :hide(Hide { button: id }) }
pub fn unhide(id: ButtonId) -> Request { :unhide(Unhide { button: id }) }
pub fn link(id: ButtonId, opens: PageId?) -> Request { :link(Link { button: id, opens }) }

pub fn record(id: ButtonId, sound: Str) -> Request {
  :record(Record { button: id, sound: copy sound.bytes })
}

pub fn add_page(name: Words, door: Place) -> Request { :add_page(AddPage { name, door }) }
pub fn remove_page(page: PageId) -> Request { :remove_page(RemovePage { page }) }

// The small board after a mistake, which is episode 1, and then an episode for each later edit.
pub fn story(mistake: [Request], later: [Request]) -> History {
  var history = small_history()
  {
    for request in mistake { perform(edit history, request, after: 1s) }
    for request in later { perform(edit history, request) }
  } catch _ {
    panic("every edit in a story is allowed")
  }

  history
}

pub fn only(episode: Int, step: Int? = none) -> Choice {
  Choice { items: [:one(Target { episode, step })] }
}

// The board before each edit, and then today's.
pub fn boards_of(history: History) -> List<Board> {
  var boards: List<Board> = [history.start.board]
  for made in history.edits {
    var board = copy boards[boards.size - 1]
    made.delta.apply_to(edit board)
    boards.push(board)
  }

  boards
}

// The board that undoing these slips gives.
pub fn repaired(
  history: History,
  spans: [Span],
  leave: Set<ButtonId> = Set(),
  overflow: PageId = home,
) -> Board {
  mistake = Reversal.of(history, spans, leave).mistake
  repairs.repair(history.board, mistake, overflow, history.fresh.button)
}
