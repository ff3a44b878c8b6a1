// A slow, plain model of an undo, written from the rules in README.md and NOTES.md. It works from
// whole boards, and shares no code with the repair. Where the rules leave a choice, such as which
// of two doors stays, it lists every outcome that they allow.
import ./boards { Board, Button, ButtonId, PageId, Place, home }
import ./histories { Span }

// `before` and `after` are the boards on each side of a slip, and `since` is each later one.
pub data Slip { before: Board, after: Board, since: [Board] }

pub type Undo {
  pub slips: List<Slip>,  // Oldest first.
  pub today: Board,
  pub overflow: PageId,
  pub fresh: ButtonId,
  stages: List<Board>,  // Today's board with the slips from each on reversed, and then with none.
}

pub fn Undo.new(take slips: List<Slip>, today: Board, overflow: PageId, fresh: ButtonId) -> Undo {
  var stages: List<Board> = [today]
  for slip in reverse slips { stages.insert(0, slip.reversed_on(stages[0])) }
  Undo { slips, today, overflow, fresh, stages }
}

// `boards` has the board before each edit, and then today's.
pub fn Slip.of(boards: [Board], span: Span) -> Slip {
  Slip { before: boards[span.first], after: boards[span.end], since: boards[span.end + 1..] }
}

// As if it hadn't touched these buttons.
pub fn Slip.leaving(take self, ids: Set<ButtonId>) -> Slip {
  @before.buttons.retain((id, _) => not ids.has(id))
  @after.buttons.retain((id, _) => not ids.has(id))
  self
}

pub type Outcome = repaired(Board) | no_room | cut_off

// A button that stays a door. It goes back like any moved button, unless it's held on its page.
data Kept { id: ButtonId, is_held: Bool }

// A door stays a door, or stays on its page, only if the undo would otherwise cut a page off.
pub fn Undo.allowed(self) -> List<Outcome> {
  var choices: List<List<Kept>> = [[]], allowed = List<Outcome>()
  for id, button in @today.buttons {
    if button.opens is none or button.hidden { continue }
    wish = @stages[0].buttons.get(id)
    var ways = List<Kept>()
    if wish?.opens != button.opens or wish?.hidden == true {
      ways.push(Kept { id, is_held: false })
    }

    if @oldest(id)?.place.page != button.place.page { ways.push(Kept { id, is_held: true }) }
    choices.append(choices.flat_map(kept => ways.map(way => kept + [way])))
  }

  for kept in choices {
    if kept.all(door => @is_needed(door, kept)) {
      for outcome in @outcomes(kept, []) {
        if outcome is not :cut_off { allowed.push_unique(outcome) }
      }
    }
  }

  allowed
}

// Once other doors have to stay, one may also stay because there's no room without it. One that has
// to stay a door may be held for want of room too.
fn Undo.is_needed(self, door: Kept, kept: [Kept]) -> Bool {
  others = kept.filter(each => each != door)
  without = @outcomes(others, [])
  if not (without.has(:cut_off) or kept.size > 1 and without.has(:no_room)) { return false }
  not door.is_held
    or @outcomes(others + [Kept { ..door, is_held: false }], [])
      .any(each => each is not :repaired(_))
}

fn Undo.outcomes(self, kept: [Kept], new_doors: [Button]) -> List<Outcome> {
  var wishes = @reverted(kept)
  for i, door in new_doors { wishes.buttons[ButtonId(Int(@fresh) + i)] = door }
  reversed = @stages[0]
  var turns = @turns()
  turns.retain((id, _) => wishes.buttons.get(id)?.place == @oldest(id)?.place)
  var board = @seated(wishes, turns) else return [:no_room]
  for id in board.pages.keys() {
    is_used = board.buttons.any((_, button) => button.place.page == id or button.opens == id)
    if not reversed.pages.has(id) and not is_used { board.pages.swap_remove(id) }
  }

  lost = board.pages.keys().filter(page => not reached(board).has(page))
  if lost.is_empty() { return [:repaired(board)] }

  // Keeping another door may mend that. So may a new door for a restored page that leads there.
  var outcomes = List<Outcome>()
  if lost.any(page => @today.pages.has(page)) { outcomes.push(:cut_off) }
  restored =
    lost.filter(page => not @today.pages.has(page) and new_doors.all(door => door.opens != page))

  // A page waits for the door of another that leads to it, unless it leads back there.
  cut_off = restored.filter(page => {
    restored.all(other => reached(board, page).has(other) or not reached(board, other).has(page))
  })

  // A restored page gets a new door, if possible where an old one was, even if an added page
  // has to stay for that.
  var doors = List<Button>(), on_added_pages = List<Button>(), on_full_pages = List<Button>()
  for index, slip in @slips {
    for id, was in slip.before.buttons {
      page = was.opens else continue
      if was.hidden or slip.after.buttons.get(id) == was or not cut_off.has(page) { continue }
      var place = was.place
      for older in reverse @slips[..index] {
        if older.after.buttons.get(id)?.place == place {
          place = older.before.buttons.get(id)?.place else place
        }
      }

      door = Button { place, label: board.pages[page].name, opens: page }
      if reached(board).has(place.page) { doors.push_unique(door) }
      if wishes.pages.has(place.page) and not board.pages.has(place.page) {
        on_added_pages.push_unique(door)
      } else if board.pages.has(place.page) and free_cells(board, place.page).is_empty() {
        on_full_pages.push_unique(door)
      }
    }
  }

  if doors.is_empty() { doors = on_added_pages }
  if doors.is_empty() and cut_off.min() is some(page) {
    corner = Place { page: @overflow, row: 1, column: 1 }
    doors.push(Button { place: corner, label: board.pages[page].name, opens: page })

    // One that asks for a full page goes to the overflow page too, though not to its corner.
    doors.append(on_full_pages)
  }

  outcomes + doors.flat_map(door => @outcomes(kept, new_doors + [door]))
}

fn back<T: Equal + Copy + Owned>(before: T, after: T, today: T) -> T {
  if today == after { before } else { today }
}

// Each value that's as the slip left it goes back, whatever that does to the board.
fn Slip.reversed_on(self, take board: Board) -> Board {
  for id in Set.of(@before.pages.keys() + @after.pages.keys()) {
    if board.pages.get(id) != @after.pages.get(id) { continue }
    if not @after.pages.has(id) and @since.any(later => later.pages.has(id)) { continue }
    if @before.pages.get(id) is some(page) {
      board.pages[id] = page
    } else {
      board.pages.swap_remove(id)
    }
  }

  for id in Set.of(@before.buttons.keys() + @after.buttons.keys()) {
    match (@before.buttons.get(id), @after.buttons.get(id), board.buttons.get(id)) {
      (none, some(left), some(now)) => if now == left { board.buttons.swap_remove(id) }
      (some(was), none, none) => if not @since.any(later => later.buttons.has(id)) {
        board.buttons[id] = was
      }
      (some(was), some(left), some(now)) => board.buttons[id] = Button {
        place: back(was.place, left.place, now.place),
        label: back(was.label, left.label, now.label),
        picture: back(was.picture, left.picture, now.picture),
        recording: back(was.recording, left.recording, now.recording),
        opens: back(was.opens, left.opens, now.opens),
        hidden: back(was.hidden, left.hidden, now.hidden),
      }
      else => {}
    }
  }

  board
}

// The board with every slip reversed, but with the `kept` doors and each added page still there,
// and no link to a page that's gone. A button's cell may be taken.
fn Undo.reverted(self, kept: [Kept]) -> Board {
  var board = copy @stages[0]
  for stage in @stages {
    for id, page in stage.pages { _ = board.pages.get_or_insert(id, page) }
  }

  for Kept { id, is_held } in kept {
    now = @today.buttons[id]
    edit door = board.buttons.get_or_insert(id, @oldest(id) else now)
    door.opens = now.opens
    door.hidden = false
    if is_held { door.place = now.place }
  }

  for id, edit button in board.buttons {
    if button.opens is some(page) and not board.pages.has(page) {
      button.opens = @today.buttons.get(id)?.opens
    }
  }

  board
}

// A button with as many slips reversed as can be, short of the one that added it.
pub fn Undo.oldest(self, id: ButtonId) -> Button? {
  (try @stages.first_where(stage => stage.buttons.has(id))).buttons.get(id)
}

// The place in the queue for its cell of each button that goes back to one: whoever had it last is
// first.
fn Undo.turns(self) -> Map<ButtonId, Int> {
  var turns = Map<ButtonId, Int>()
  for first in reverse 0..@slips.size {
    newer = @stages[first + 1]
    for id, button in @stages[first].buttons {
      if newer.buttons.get(id)?.place != button.place { turns[id] = @slips.size - first }
    }
  }

  turns
}

// Returns none if a button that's off the board finds no cell.
fn Undo.seated(self, wishes: Board, turns: Map<ButtonId, Int>) -> Board? {
  var board = Board { pages: wishes.pages }, waiting = List<ButtonId>()
  for id, button in wishes.buttons {
    if @today.buttons.get(id)?.place == button.place and not turns.has(id) {
      board.buttons[id] = button
    }
  }

  travelers = wishes.buttons.keys().filter(id => not board.buttons.has(id))
  for id in travelers.sorted_by(each => (turns.get(each) else Int.max_value(), each)) {
    button = wishes.buttons[id]
    if free_cells(board, button.place.page).has(button.place) {
      board.buttons[id] = button
    } else {
      waiting.push(id)
    }
  }

  var next_wishes = copy wishes, next_turns = copy turns
  for id in waiting.sorted_by(each => (@today.buttons.has(each), each)) {
    (wanted, current) = (wishes.buttons[id].place, @today.buttons.get(id)?.place)
    var cells = free_cells(board, wanted.page)
    if cells.is_empty() and current is none { cells = free_cells(board, @overflow) }
    cells.sort_by(cell => {
      (down, across) = (cell.row - wanted.row, cell.column - wanted.column)
      (down * down + across * across, cell != current)
    })

    if cells.first() is some(place) {
      board.buttons[id] = Button { ..wishes.buttons[id], place }
    } else {
      next_wishes.buttons[id].place = try current
      next_turns.swap_remove(id)
    }
  }

  if board.buttons.size == wishes.buttons.size { board } else { @seated(next_wishes, next_turns) }
}

// In reading order.
fn free_cells(board: Board, page: PageId) -> List<Place> {
  grid = board.pages.get(page) else return []
  var cells = List<Place>()
  for row in 1..=grid.rows {
    for column in 1..=grid.columns { cells.push(Place { page, row, column }) }
  }

  cells.filter(cell => board.buttons.all((_, button) => button.place != cell))
}

fn reached(board: Board, from: PageId = home) -> Set<PageId> {
  var pages = Set.of([from])
  for _ in 0..board.pages.size {
    for _, button in board.buttons {
      if button.hidden { continue }
      if pages.has(button.place.page) and button.opens is some(page) { pages.add(page) }
    }
  }

  pages
}
