// Reverses a mistake around the work done since, and finds each button a cell. The result is only a
// draft of a repair, since it may leave a page with no way to it.
import ./boards { Board, Button, ButtonId, Page, PageId, Place }
import ./deltas { Change, Delta }
import ./rules { has_known_recordings, spares_button, spares_buttons, spares_pages }
import ./seating { Traveler }

// A button that has to come back has no free cell, on its own page or on the overflow page.
pub data NoRoom { button: Button }

// What a draft has to keep, or add, for every page to have a way to it.
pub data Pins {
  doors: Set<ButtonId> = Set(),  // These go on opening the same page, from the same page.
  new_doors: Map<ButtonId, NewDoor> = Map(),
}

pub data NewDoor { page: PageId, place: Place }

pub fn drafted(board: Board, mistake: Delta, pins: Pins, overflow: PageId) -> Board {
  claim if succeeds { spares_buttons(board, mistake, result.buttons) }
  claim if succeeds { spares_pages(board, mistake, result.pages) }
  claim if succeeds { has_known_recordings(board, mistake, result.buttons) }

  var draft = copy board
  restore_pages(edit draft.pages, mistake)
  revert_buttons(edit draft, mistake, pins)
  add_new_doors(edit draft, board, pins)
  seat_travelers(edit draft, board, overflow)
  drop_unused_pages(edit draft, mistake)
  draft
}

fn restore_pages(edit pages: Map<PageId, Page>, mistake: Delta) {
  claim every id, current in old pages {
    pages.get(id) == current
      or mistake.pages.get(id) is some(change)
        and change.after == current
        and change.before is not none
        and pages.get(id) == change.before
  }

  for id, change in mistake.pages {
    if change.before is some(before) and pages.get(id) == change.after { pages[id] = before }
  }
}

fn revert_buttons(edit draft: Board, mistake: Delta, pins: Pins) {
  claim spares_buttons(old draft, mistake, draft.buttons)
  claim has_known_recordings(old draft, mistake, draft.buttons)

  for id, change in mistake.buttons {
    match reverted(id, draft.buttons.get(id), change, draft.pages, pins) {
      some(button) => draft.buttons[id] = button
      none => _ = draft.buttons.swap_remove(id)
    }
  }
}

// Returns what becomes of one button that the mistake changed. Its cell may turn out to be taken.
fn reverted(
  id: ButtonId,
  current: Button?,
  change: Change<Button>,
  pages: Map<PageId, Page>,
  pins: Pins,
) -> Button? {
  claim if current is some(button) { spares_button(button, change, result) }
  claim result?.recording is none
    or result?.recording == current?.recording
    or result?.recording == change.before?.recording

  is_door = pins.doors.has(id)
  before = change.before
    else return if current == change.after and not is_door { none } else { current }
  can_link = before.opens is none or before.opens is some(page) and pages.has(page)
  after = change.after else {
    return current else Button { ..before, opens: if can_link { before.opens } else { none } }
  }

  var button = try current
  can_move = not is_door or before.place.page == after.place.page
  if button.place == after.place and can_move { button.place = before.place }
  if button.label == after.label { button.label = before.label }
  if button.picture == after.picture { button.picture = before.picture }
  if button.recording == after.recording { button.recording = before.recording }
  if button.opens == after.opens and can_link and not is_door { button.opens = before.opens }
  button
}

fn add_new_doors(edit draft: Board, board: Board, pins: Pins) {
  claim every id, _ in board.buttons { draft.buttons.get(id) == (old draft).buttons.get(id) }
  claim every id, button in draft.buttons {
    button.recording is none or (old draft).buttons.get(id) == button
  }

  for id, door in pins.new_doors {
    if board.buttons.has(id) { panic("a fresh number isn't in use") }
    draft.buttons[id] = Button {
      place: door.place,
      label: draft.pages[door.page].name,
      opens: door.page,
    }
  }
}

// Finds a cell for each button that isn't where it is on `board`. One that gets none stays where it
// is, and the others are seated again around it.
fn seat_travelers(edit draft: Board, board: Board, overflow: PageId) {
  claim every id: ButtonId { draft.buttons.has(id) == (old draft).buttons.has(id) }
  claim every id, was in (old draft).buttons {
    draft.buttons.get(id) is some(now)
      and now == Button { ..was, place: now.place }
      and (now.place == was.place or board.buttons.get(id)?.place != was.place)
  }

  loop {
    travelers = draft.buttons.filter_map((id, button) => {
      current = board.buttons.get(id)?.place
      if current == button.place { none } else { Traveler { id, wanted: button.place, current } }
    })

    seats = seating.seat(draft, travelers, overflow)
    unseated = travelers.filter(traveler => not seats.has(traveler.id))
    if unseated.is_empty() {
      for traveler in travelers { draft.buttons[traveler.id].place = seats[traveler.id] }
      return
    }

    for traveler in unseated {
      edit button = draft.buttons[traveler.id]
      button.place = traveler.current else fail NoRoom { button }
    }
  }
}

// A page that the mistake added goes only if nobody has renamed it, filled it or linked to it.
fn drop_unused_pages(edit draft: Board, mistake: Delta) {
  claim every id, page in (old draft).pages {
    draft.pages.get(id) == page
      or mistake.pages.get(id) is some(change)
        and change.after == page
        and change.before is none
        and not draft.pages.has(id)
  }

  var used = Set<PageId>()
  for _, button in draft.buttons {
    used.add(button.place.page)
    if button.opens is some(page) { used.add(page) }
  }

  for id, change in mistake.pages {
    if change.before is none and draft.pages.get(id) == change.after and not used.has(id) {
      draft.pages.swap_remove(id)
    }
  }
}
