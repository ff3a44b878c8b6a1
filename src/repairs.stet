// Works out the board that undoing an old mistake would give.
//
// Each thing that the mistake changed goes back, unless it has been changed again since. That draft
// may leave a button with no cell or a page with no way to it. If so, one more part of the mistake
// is pinned where it is, and the draft is made again.
import ./boards { Board, Button, ButtonId, Page, PageId, Place, Routes }
import ./deltas { Change, Delta }
import ./seating { Traveler }

// A button that has to come back has no free cell, on its own page or on the overflow page.
pub data NoRoom { button: Button }

type Pins {
  doors: Set<ButtonId> = Set(),  // These go on opening the same page, from the same page.
  stuck: Set<ButtonId> = Set(),  // These keep their cells.
  new_doors: Map<ButtonId, NewDoor> = Map(),
}

data NewDoor { page: PageId, place: Place }

// `overflow` is the page for buttons that have no room on their own. Any new button that a restored
// page needs as its door is numbered from `fresh`.
pub fn repair(board: Board, mistake: Delta, overflow: PageId, fresh: ButtonId) -> Board {
  require board.pages.has(overflow)

  routes = board.routes()
  var pins = Pins {}
  loop {
    var draft = copy board
    restore_pages(edit draft.pages, mistake)
    revert_buttons(edit draft, mistake, pins)
    add_new_doors(edit draft, pins)

    unseated = seat_travelers(edit draft, board, overflow)
    for id in unseated {
      if not board.buttons.has(id) { fail NoRoom { button: draft.buttons[id] } }
      pins.stuck.add(id)
    }

    if not unseated.is_empty() { continue }
    drop_unused_pages(edit draft, mistake)

    reached = draft.routes()
    if broken_door(draft, reached, routes) is some(door) {
      if not pins.doors.add(door) { panic("a pinned door still leads to its page") }
    } else if new_door(draft, reached, mistake, overflow) is some(door) {
      pins.new_doors[ButtonId(Int(fresh) + pins.new_doors.size)] = door
    } else {
      return draft
    }
  }
}

fn restore_pages(edit pages: Map<PageId, Page>, mistake: Delta) {
  for id, change in mistake.pages {
    if change.before is some(before) and pages.get(id) == change.after { pages[id] = before }
  }
}

fn revert_buttons(edit draft: Board, mistake: Delta, pins: Pins) {
  for id, change in mistake.buttons {
    match reverted(id, draft.buttons.get(id), change, draft.pages, pins) {
      some(button) => draft.buttons[id] = button
      none => _ = draft.buttons.swap_remove(id)
    }
  }
}

// Returns what becomes of one button that the mistake changed. Its cell may turn out to be taken.
fn reverted(
  id: ButtonId,
  current: Button?,
  change: Change<Button>,
  pages: Map<PageId, Page>,
  pins: Pins,
) -> Button? {
  is_door = pins.doors.has(id)
  before = change.before
    else return if current == change.after and not is_door { none } else { current }
  can_link = before.opens is none or before.opens is some(page) and pages.has(page)
  after = change.after else {
    return current else Button { ..before, opens: if can_link { before.opens } else { none } }
  }

  var button = try current
  can_move = not pins.stuck.has(id) and not (is_door and before.place.page != after.place.page)
  if button.place == after.place and can_move { button.place = before.place }
  if button.label == after.label { button.label = before.label }
  if button.picture == after.picture { button.picture = before.picture }
  if button.recording == after.recording { button.recording = before.recording }
  if button.opens == after.opens and can_link and not is_door { button.opens = before.opens }
  button
}

fn add_new_doors(edit draft: Board, pins: Pins) {
  for id, door in pins.new_doors {
    if draft.buttons.has(id) { panic("a fresh number isn't in use") }
    draft.buttons[id] = Button {
      place: door.place,
      label: draft.pages[door.page].name,
      opens: door.page,
    }
  }
}

// Finds a cell for each button that isn't where it is on `board`. Returns those that got none.
fn seat_travelers(edit draft: Board, board: Board, overflow: PageId) -> List<ButtonId> {
  travelers = draft.buttons.filter_map((id, button) => {
    current = board.buttons.get(id)?.place
    if current == button.place { none } else { Traveler { id, wanted: button.place, current } }
  })

  seats = seating.seat(draft, travelers, overflow)
  var unseated = List<ButtonId>()
  for traveler in travelers {
    match seats.get(traveler.id) {
      some(place) => draft.buttons[traveler.id].place = place
      none => unseated.push(traveler.id)
    }
  }

  unseated
}

// A page that the mistake added goes only if nobody has renamed it, filled it or linked to it.
fn drop_unused_pages(edit draft: Board, mistake: Delta) {
  var used = Set<PageId>()
  for _, button in draft.buttons {
    used.add(button.place.page)
    if button.opens is some(page) { used.add(page) }
  }

  for id, change in mistake.pages {
    if change.before is none and draft.pages.get(id) == change.after and not used.has(id) {
      draft.pages.swap_remove(id)
    }
  }
}

// Returns the door, on today's board, of the nearest page that the draft cuts off. No page on the
// way there is cut off, so it's this door that the draft has changed.
fn broken_door(draft: Board, reached: Routes, routes: Routes) -> ButtonId? {
  for page, door in routes {
    if draft.pages.has(page) and not reached.has(page) { return door }
  }

  none
}

// Makes a door for a restored page whose old ones are gone, if possible where one of them was.
fn new_door(draft: Board, reached: Routes, mistake: Delta, overflow: PageId) -> NewDoor? {
  cut_off = draft.pages.keys().filter(page => not reached.has(page))
  for _, change in mistake.buttons {
    before = change.before else continue
    if before.opens is some(page) and reached.has(before.place.page) and cut_off.has(page) {
      return NewDoor { page, place: before.place }
    }
  }

  NewDoor { page: try cut_off.min(), place: Place { page: overflow, row: 1, column: 1 } }
}
