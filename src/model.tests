// A slow, plain model of an undo, written from the rules in NOTES.md. It works from whole boards,
// and shares no code with the repair. Where the rules leave a choice, such as which of two doors
// stays, it lists every outcome that they allow.
import ./boards { Board, Button, ButtonId, PageId, Place, home }

// `before` and `after` are the boards on each side of the mistake, and `since` is each later one.
pub data Undo {
  before: Board,
  after: Board,
  since: [Board],
  today: Board,
  overflow: PageId,
  fresh: ButtonId,
}

pub type Outcome = repaired(Board) | no_room | cut_off

// A door stays as it is only if the undo would otherwise cut a page off.
pub fn Undo.allowed(self) -> List<Outcome> {
  var choices: List<List<ButtonId>> = [[]], allowed = List<Outcome>()
  for id, button in @today.buttons {
    if button.opens is not none and @before.buttons.get(id) != @after.buttons.get(id) {
      choices.append(choices.map(kept => kept + [id]))
    }
  }

  for kept in choices {
    if kept.all(door => @outcomes(kept.filter(id => id != door), []).has(:cut_off)) {
      for outcome in @outcomes(kept, []) {
        if outcome is not :cut_off { allowed.push_unique(outcome) }
      }
    }
  }

  allowed
}

fn Undo.outcomes(self, kept: [ButtonId], new_doors: [Button]) -> List<Outcome> {
  var wishes = @reverted(kept)
  for i, door in new_doors { wishes.buttons[ButtonId(Int(@fresh) + i)] = door }
  var board = @seated(wishes) else return [:no_room]
  for id, page in @after.pages {
    is_used = board.buttons.any((_, button) => button.place.page == id or button.opens == id)
    if not @before.pages.has(id) and board.pages.get(id) == page and not is_used {
      board.pages.swap_remove(id)
    }
  }

  lost = board.pages.keys().filter(page => not reached(board).has(page))
  if lost.is_empty() { return [:repaired(board)] }

  // Keeping another door may mend that. So may a new door for a restored page that leads there.
  var outcomes = List<Outcome>()
  if lost.any(page => @today.pages.has(page)) { outcomes.push(:cut_off) }
  restored =
    lost.filter(page => not @today.pages.has(page) and new_doors.all(door => door.opens != page))

  // A page waits for the door of another that leads to it, unless it leads back there.
  cut_off = restored.filter(page => {
    restored.all(other => reached(board, page).has(other) or not reached(board, other).has(page))
  })

  // A restored page gets a new door, if possible where an old one was.
  var doors = List<Button>()
  for id, was in @before.buttons {
    page = was.opens else continue
    if @after.buttons.get(id) != was and cut_off.has(page) and reached(board).has(was.place.page) {
      doors.push(Button { place: was.place, label: board.pages[page].name, opens: page })
    }
  }

  if doors.is_empty() and cut_off.min() is some(page) {
    corner = Place { page: @overflow, row: 1, column: 1 }
    doors.push(Button { place: corner, label: board.pages[page].name, opens: page })
  }

  outcomes + doors.flat_map(door => @outcomes(kept, new_doors + [door]))
}

fn back<T: Equal + Copy + Owned>(before: T, after: T, today: T) -> T {
  if today == after { before } else { today }
}

// Puts back each value that still stands as the mistake left it, even if its cell is taken.
fn Undo.reverted(self, kept: [ButtonId]) -> Board {
  var board = copy @today
  for id, page in @before.pages {
    if not @today.pages.has(id) and @since.any(later => later.pages.has(id)) { continue }
    if @today.pages.get(id) == @after.pages.get(id) { board.pages[id] = page }
  }

  for id, added in @after.buttons {
    if not @before.buttons.has(id) and @today.buttons.get(id) == added and not kept.has(id) {
      board.buttons.swap_remove(id)
    }
  }

  for id, was in @before.buttons {
    if not @today.buttons.has(id) and @since.any(later => later.buttons.has(id)) { continue }
    is_link_dead = was.opens is some(page) and not board.pages.has(page)
    match (@after.buttons.get(id), @today.buttons.get(id)) {
      (none, none) => board.buttons[id] = if is_link_dead {
        Button { ..was, opens: none }
      } else {
        was
      }
      (some(left), some(now)) => {
        place = back(was.place, left.place, now.place)
        board.buttons[id] = Button {
          place: if kept.has(id) and place.page != now.place.page { now.place } else { place },
          label: back(was.label, left.label, now.label),
          picture: back(was.picture, left.picture, now.picture),
          recording: back(was.recording, left.recording, now.recording),
          opens: if kept.has(id) or is_link_dead {
            now.opens
          } else {
            back(was.opens, left.opens, now.opens)
          },
        }
      }
      else => {}
    }
  }

  board
}

// Returns none if a button that's off the board finds no cell.
fn Undo.seated(self, wishes: Board) -> Board? {
  var board = Board { pages: wishes.pages }, waiting = List<ButtonId>()
  for id, button in wishes.buttons {
    if @today.buttons.get(id)?.place == button.place { board.buttons[id] = button }
  }

  for id in wishes.buttons.keys().sorted().filter(id => not board.buttons.has(id)) {
    button = wishes.buttons[id]
    if free_cells(board, button.place.page).has(button.place) {
      board.buttons[id] = button
    } else {
      waiting.push(id)
    }
  }

  var next_wishes = copy wishes
  for id in waiting.sorted_by(each => @today.buttons.has(each)) {
    (wanted, current) = (wishes.buttons[id].place, @today.buttons.get(id)?.place)
    var cells = free_cells(board, wanted.page)
    if cells.is_empty() and current is none { cells = free_cells(board, @overflow) }
    cells.sort_by(cell => {
      (down, across) = (cell.row - wanted.row, cell.column - wanted.column)
      (down * down + across * across, cell != current)
    })

    if cells.first() is some(place) {
      board.buttons[id] = Button { ..wishes.buttons[id], place }
    } else {
      next_wishes.buttons[id].place = try current
    }
  }

  if next_wishes == wishes { board } else { @seated(next_wishes) }
}

// In reading order.
fn free_cells(board: Board, page: PageId) -> List<Place> {
  grid = board.pages.get(page) else return []
  var cells = List<Place>()
  for row in 1..=grid.rows {
    for column in 1..=grid.columns { cells.push(Place { page, row, column }) }
  }

  cells.filter(cell => board.buttons.all((_, button) => button.place != cell))
}

fn reached(board: Board, from: PageId = home) -> Set<PageId> {
  var pages = Set.of([from])
  for _ in 0..board.pages.size {
    for _, button in board.buttons {
      if pages.has(button.place.page) and button.opens is some(page) { pages.add(page) }
    }
  }

  pages
}
