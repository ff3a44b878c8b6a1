// Works out the board that undoing an old mistake would give.
//
// Each thing that the mistake changed goes back, unless it has been changed again since. That draft
// may leave a button with no cell or a page with no way to it. If so, one more part of the mistake
// is pinned where it is, and the draft is made again.
import ./boards { Board, Button, ButtonId, Page, PageId, Place, Routes }
import ./deltas { Change, Delta }
import ./seating { Traveler }

// A button that has to come back has no free cell, on its own page or on the overflow page.
pub data NoRoom { button: Button }

type Pins {
  doors: Set<ButtonId> = Set(),  // These go on opening the same page, from the same page.
  stuck: Set<ButtonId> = Set(),  // These keep their cells.
  new_doors: Map<ButtonId, NewDoor> = Map(),
}

data NewDoor { page: PageId, place: Place }

// Whether the mistake added, removed or moved this button.
spec fn was_displaced(mistake: Delta, id: ButtonId) -> Bool {
  mistake.buttons.get(id) is some(change) and change.before?.place != change.after?.place
}

// Whether turning `current` into `repaired` takes away nothing but what the mistake did.
spec fn spares_button(current: Button, change: Change<Button>?, repaired: Button?) -> Bool {
  if repaired == current { return true }
  some(Change { before: earlier, after: some(after) }) = change else return false
  before = earlier else return repaired is none and current == after
  now = repaired else return false
  (now.place == current.place or current.place == after.place and after.place != before.place)
    and (now.label == current.label or current.label == after.label and now.label == before.label)
    and (now.picture == current.picture
      or current.picture == after.picture and now.picture == before.picture)
    and (now.recording == current.recording
      or current.recording == after.recording and now.recording == before.recording)
    and (now.opens == current.opens or current.opens == after.opens and now.opens == before.opens)
}

spec fn spares_buttons(board: Board, mistake: Delta, repaired: Map<ButtonId, Button>) -> Bool {
  every id, current in board.buttons {
    spares_button(current, mistake.buttons.get(id), repaired.get(id))
  }
}

spec fn spares_pages(board: Board, mistake: Delta, repaired: Map<PageId, Page>) -> Bool {
  every id, current in board.pages {
    repaired.get(id) == current
      or mistake.pages.get(id) is some(change)
        and change.after == current
        and repaired.get(id) == change.before
  }
}

// The same, told by the boards from just before and just after the mistake.
pub spec fn keeps_later_work(before: Board, after: Board, today: Board, repaired: Board) -> Bool {
  (every id, current in today.buttons {
    change = Change { before: before.buttons.get(id), after: after.buttons.get(id) }
    spares_button(current, change, repaired.buttons.get(id))
  })
    and every id, current in today.pages {
      repaired.pages.get(id) == current
        or after.pages.get(id) == current and repaired.pages.get(id) == before.pages.get(id)
    }
}

// Whether each recording is one that its button has now, or had just before the mistake.
spec fn has_known_recordings(
  board: Board,
  mistake: Delta,
  repaired: Map<ButtonId, Button>,
) -> Bool {
  every id, button in repaired {
    button.recording is none
      or button.recording == board.buttons.get(id)?.recording
      or button.recording == mistake.buttons.get(id)?.before?.recording
  }
}

// `overflow` is the page for buttons that have no room on their own. Any new button that a restored
// page needs as its door is numbered from `fresh`.
pub fn repair(board: Board, mistake: Delta, overflow: PageId, fresh: ButtonId) -> Board {
  require board.pages.has(overflow)

  // The user finds buttons by habit.
  claim if succeeds {
    every id, button in board.buttons {
      was_displaced(mistake, id) or result.buttons.get(id)?.place == button.place
    }
  }

  claim if succeeds { spares_buttons(board, mistake, result.buttons) }
  claim if succeeds { spares_pages(board, mistake, result.pages) }
  claim if succeeds { has_known_recordings(board, mistake, result.buttons) }

  routes = board.routes()
  var pins = Pins {}
  loop {
    var draft = copy board
    restore_pages(edit draft.pages, mistake)
    revert_buttons(edit draft, mistake, pins)
    add_new_doors(edit draft, board, pins)

    unseated = seat_travelers(edit draft, board, overflow)
    for id in unseated {
      if not board.buttons.has(id) { fail NoRoom { button: draft.buttons[id] } }
      pins.stuck.add(id)
    }

    if not unseated.is_empty() { continue }
    drop_unused_pages(edit draft, mistake)

    reached = draft.routes()
    if broken_door(draft, reached, routes) is some(door) {
      if not pins.doors.add(door) { panic("a pinned door still leads to its page") }
    } else if new_door(draft, reached, mistake, overflow) is some(door) {
      pins.new_doors[ButtonId(Int(fresh) + pins.new_doors.size)] = door
    } else {
      return draft
    }
  }
}

fn restore_pages(edit pages: Map<PageId, Page>, mistake: Delta) {
  claim every id, current in old pages {
    pages.get(id) == current
      or mistake.pages.get(id) is some(change)
        and change.after == current
        and change.before is not none
        and pages.get(id) == change.before
  }

  for id, change in mistake.pages {
    if change.before is some(before) and pages.get(id) == change.after { pages[id] = before }
  }
}

fn revert_buttons(edit draft: Board, mistake: Delta, pins: Pins) {
  claim spares_buttons(old draft, mistake, draft.buttons)
  claim has_known_recordings(old draft, mistake, draft.buttons)

  for id, change in mistake.buttons {
    match reverted(id, draft.buttons.get(id), change, draft.pages, pins) {
      some(button) => draft.buttons[id] = button
      none => _ = draft.buttons.swap_remove(id)
    }
  }
}

// Returns what becomes of one button that the mistake changed. Its cell may turn out to be taken.
fn reverted(
  id: ButtonId,
  current: Button?,
  change: Change<Button>,
  pages: Map<PageId, Page>,
  pins: Pins,
) -> Button? {
  claim if current is some(button) { spares_button(button, change, result) }
  claim result?.recording is none
    or result?.recording == current?.recording
    or result?.recording == change.before?.recording

  is_door = pins.doors.has(id)
  before = change.before
    else return if current == change.after and not is_door { none } else { current }
  can_link = before.opens is none or before.opens is some(page) and pages.has(page)
  after = change.after else {
    return current else Button { ..before, opens: if can_link { before.opens } else { none } }
  }

  var button = try current
  can_move = not pins.stuck.has(id) and not (is_door and before.place.page != after.place.page)
  if button.place == after.place and can_move { button.place = before.place }
  if button.label == after.label { button.label = before.label }
  if button.picture == after.picture { button.picture = before.picture }
  if button.recording == after.recording { button.recording = before.recording }
  if button.opens == after.opens and can_link and not is_door { button.opens = before.opens }
  button
}

fn add_new_doors(edit draft: Board, board: Board, pins: Pins) {
  claim every id, _ in board.buttons { draft.buttons.get(id) == (old draft).buttons.get(id) }
  claim every id, button in draft.buttons {
    button.recording is none or (old draft).buttons.get(id) == button
  }

  for id, door in pins.new_doors {
    if board.buttons.has(id) { panic("a fresh number isn't in use") }
    draft.buttons[id] = Button {
      place: door.place,
      label: draft.pages[door.page].name,
      opens: door.page,
    }
  }
}

// Finds a cell for each button that isn't where it is on `board`. Returns those that got none.
fn seat_travelers(edit draft: Board, board: Board, overflow: PageId) -> List<ButtonId> {
  claim every id: ButtonId { draft.buttons.has(id) == (old draft).buttons.has(id) }
  claim every id, was in (old draft).buttons {
    draft.buttons.get(id) is some(now)
      and now == Button { ..was, place: now.place }
      and (now.place == was.place or board.buttons.get(id)?.place != was.place)
  }

  travelers = draft.buttons.filter_map((id, button) => {
    current = board.buttons.get(id)?.place
    if current == button.place { none } else { Traveler { id, wanted: button.place, current } }
  })

  seats = seating.seat(draft, travelers, overflow)
  var unseated = List<ButtonId>()
  for traveler in travelers {
    match seats.get(traveler.id) {
      some(place) => draft.buttons[traveler.id].place = place
      none => unseated.push(traveler.id)
    }
  }

  unseated
}

// A page that the mistake added goes only if nobody has renamed it, filled it or linked to it.
fn drop_unused_pages(edit draft: Board, mistake: Delta) {
  claim every id, page in (old draft).pages {
    draft.pages.get(id) == page
      or mistake.pages.get(id) is some(change)
        and change.after == page
        and change.before is none
        and not draft.pages.has(id)
  }

  var used = Set<PageId>()
  for _, button in draft.buttons {
    used.add(button.place.page)
    if button.opens is some(page) { used.add(page) }
  }

  for id, change in mistake.pages {
    if change.before is none and draft.pages.get(id) == change.after and not used.has(id) {
      draft.pages.swap_remove(id)
    }
  }
}

// Returns the door, on today's board, of the nearest page that the draft cuts off. No page on the
// way there is cut off, so it's this door that the draft has changed.
fn broken_door(draft: Board, reached: Routes, routes: Routes) -> ButtonId? {
  for page, door in routes {
    if draft.pages.has(page) and not reached.has(page) { return door }
  }

  none
}

// Makes a door for a restored page whose old ones are gone, if possible where one of them was.
fn new_door(draft: Board, reached: Routes, mistake: Delta, overflow: PageId) -> NewDoor? {
  cut_off = draft.pages.keys().filter(page => not reached.has(page))
  for _, change in mistake.buttons {
    before = change.before else continue
    if before.opens is some(page) and reached.has(before.place.page) and cut_off.has(page) {
      return NewDoor { page, place: before.place }
    }
  }

  NewDoor { page: try cut_off.min(), place: Place { page: overflow, row: 1, column: 1 } }
}
