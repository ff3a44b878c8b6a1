// Works out the board that undoing an old mistake would give.
//
// Each thing that the mistake changed goes back, unless it has been changed again since. That draft
// may leave a page with no way to it. If so, one more door is pinned where it is, or a new one is
// added, and the draft is made again.
import ./boards { Board, ButtonId, PageId, Place, Routes }
import ./deltas { Delta }
import ./drafts { NewDoor, NoRoom, Pins, drafted }
import ./rules { has_known_recordings, spares_buttons, spares_pages, was_displaced }

// `overflow` is the page for buttons that have no room on their own. Any new button that a restored
// page needs as its door is numbered from `fresh`.
pub fn repair(board: Board, mistake: Delta, overflow: PageId, fresh: ButtonId) -> Board {
  require board.pages.has(overflow)

  // The user finds buttons by habit.
  claim if succeeds {
    every id, button in board.buttons {
      was_displaced(mistake, id) or result.buttons.get(id)?.place == button.place
    }
  }

  claim if succeeds { spares_buttons(board, mistake, result.buttons) }
  claim if succeeds { spares_pages(board, mistake, result.pages) }
  claim if succeeds { has_known_recordings(board, mistake, result.buttons) }

  routes = board.routes()
  var pins = Pins {}
  loop {
    draft = drafted(board, mistake, pins, overflow)
    reached = draft.routes()
    if broken_door(draft, reached, routes) is some(door) {
      if not pins.doors.add(door) { panic("a pinned door still leads to its page") }
    } else if new_door(draft, reached, mistake, overflow) is some(door) {
      pins.new_doors[ButtonId(Int(fresh) + pins.new_doors.size)] = door
    } else {
      return without_spare_doors(draft, board, mistake, pins, overflow)
    }
  }
}

// A door that was pinned early may not be needed any more, if one that was pinned later has opened
// another way to its page.
fn without_spare_doors(
  take draft: Board,
  board: Board,
  mistake: Delta,
  take pins: Pins,
  overflow: PageId,
) -> Board {
  loop {
    pinned = pins.doors.size
    for door in pins.doors.keys() {
      if is_only_way(draft, door, mistake) { continue }
      var fewer = copy pins
      fewer.doors.swap_remove(door)
      simpler = drafted(board, mistake, fewer, overflow) catch NoRoom(_) { continue }
      reached = simpler.routes()
      if simpler.pages.all((page, _) => reached.has(page)) { (draft, pins) = (simpler, fewer) }
    }

    if pins.doors.size == pinned { return draft }
  }
}

// Whether undoing this door would take away the last link to a page that has buttons. That's the
// usual reason for a pin, and is quicker to see than by making another draft.
fn is_only_way(draft: Board, door: ButtonId, mistake: Delta) -> Bool {
  page = draft.buttons.get(door)?.opens else return false
  change = mistake.buttons.get(door) else return false
  change.before?.opens is none
    and change.after?.opens == page
    and draft.buttons.any((_, button) => button.place.page == page)
    and draft.buttons.all((id, button) => id == door or button.opens != page)
}

// Returns the door, on today's board, of the nearest page that the draft cuts off. No page on the
// way there is cut off, so it's this door that the draft has changed.
fn broken_door(draft: Board, reached: Routes, routes: Routes) -> ButtonId? {
  for page, door in routes {
    if draft.pages.has(page) and not reached.has(page) { return door }
  }

  none
}

// Makes a door for a restored page whose old ones are gone, if possible where one of them was.
fn new_door(draft: Board, reached: Routes, mistake: Delta, overflow: PageId) -> NewDoor? {
  cut_off = draft.pages.keys().filter(page => not reached.has(page))
  for _, change in mistake.buttons {
    before = change.before else continue
    if before.opens is some(page) and reached.has(before.place.page) and cut_off.has(page) {
      return NewDoor { page, place: before.place }
    }
  }

  NewDoor { page: try cut_off.min(), place: Place { page: overflow, row: 1, column: 1 } }
}
