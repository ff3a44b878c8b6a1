// Works out the board that undoing an old mistake would give. reversals.stet has already found what
// goes back, and what's left is to make that fit to use.
//
// 1. A draft takes the mistake off the board (drafts.stet). That may cut a page off.
// 2. If so, one more door is held where it is, or a new one is added, and the draft is made again.
// 3. If a draft has no room, a held door may have the cell that's needed. Step 2 then starts again,
//    just once, and holds a door only if keeping it as a door has turned out not to be enough.
// 4. Once every page has a way to it, each pin that can be is taken back (loosening.stet).
part proofs/repairs

import ./boards { Board, ButtonId, PageId, Place, Routes, home, is_same, is_sound }
import ./drafts { adds_only_pinned_doors, are_valid, drafted }
import ./loosening
import ./mistakes { Door, Mistake }
import ./pins { Firmness, Pins }
import ./rules { has_losses, is_lost_page, is_plain_reversal, is_undo, was_displaced }
import ./seating { NoRoom }

// `overflow` is the page for buttons that have no room on their own. Any new button that a restored
// page needs as its door is numbered from `fresh`.
pub fn repair(board: Board, mistake: Mistake, overflow: PageId, fresh: ButtonId) -> Board {
  require board.pages.has(overflow)
  proved require is_sound(board), mistake.ends_at(board)
  proved require every id, _ in board.buttons { id < fresh }
  proved require every id, _ in mistake.buttons { id < fresh }

  // The user finds buttons by habit.
  claim if succeeds {
    every id, button in board.buttons {
      was_displaced(mistake, id) or result.buttons.get(id)?.place == button.place
    }
  }

  claim if succeeds { is_undo(board, mistake, result, overflow) }
  claim if succeeds { is_sound(result) }
  claim if fails { has_losses(board, mistake) }

  // A new door never has the number of a button that has been removed.
  claim if succeeds {
    every id, _ in result.buttons {
      board.buttons.has(id) or mistake.buttons.has(id) or id >= fresh
    }
  }

  // If no later work is in the way, the board becomes exactly what it would have been.
  claim every plain: Board {
    if is_plain_reversal(board, mistake, plain) and is_sound(plain) {
      succeeds and is_same(result, plain)
    }
  }

  claim terminates
  claim never panics except [number_after]

  var pins = Pins()
  draft = pin_until_sound(edit pins, :held, board, mistake, overflow, fresh) catch NoRoom(e) {
    // Starting again can only help if a door was held, since nothing else would differ.
    if pins.held.is_empty() { fail e }
    pins = Pins()
    pin_until_sound(edit pins, :kept, board, mistake, overflow, fresh)
  }

  loosening.loosened(draft, board, mistake, pins, overflow)
}

// Adds one pin after another, and returns the first draft in which every page has a way to it. A
// door is pinned as firmly as `at_first` says, and is held if it has to be pinned again.
fn pin_until_sound(
  edit pins: Pins,
  at_first: Firmness,
  board: Board,
  mistake: Mistake,
  overflow: PageId,
  fresh: ButtonId,
) -> Board {
  proved require pins.is_empty(), board.pages.has(overflow)
  proved require is_sound(board), mistake.ends_at(board)
  proved require every id, _ in board.buttons { id < fresh }
  proved require every id, _ in mistake.buttons { id < fresh }
  claim if succeeds {
    is_sound(result) and is_undo(board, mistake, result, overflow)
  }

  claim if succeeds { adds_only_pinned_doors(result, pins, board, mistake) }
  claim if fails { has_losses(board, mistake) }
  claim are_valid(pins, board, mistake), every id, _ in pins.new_doors { id >= fresh }
  claim every plain: Board {
    if is_plain_reversal(board, mistake, plain) and is_sound(plain) {
      succeeds and is_same(result, plain) and pins.is_empty()
    }
  }

  routes = board.routes()
  loop {
    invariant are_valid(pins, board, mistake)
    invariant every id, _ in pins.new_doors {
      Int(fresh) <= Int(id) < Int(fresh) + pins.new_doors.size
    }

    invariant every plain: Board {
      if is_plain_reversal(board, mistake, plain) and is_sound(plain) { pins.is_empty() }
    }

    decreases pins_left(pins, board, mistake, overflow)

    spec earlier = pins
    draft = drafted(board, mistake, pins, overflow)
    reached = draft.routes()
    prove every plain: Board {
      if is_plain_reversal(board, mistake, plain) and is_sound(plain) { is_sound(draft) }
    } by {
      boards.same_is_sound(plain, draft)
    }

    if broken_door(draft, reached, routes) is some(door) {
      prove not is_sound(draft)
      prove not rules.is_same_door(board.buttons.get(door), draft.buttons.get(door))
        or draft.buttons.get(door)?.place.page != board.buttons.get(door)?.place.page

      // Every draft keeps its pins, so this door lacks one.
      prove not (pins.doors.has(door) and pins.held.has(door))
      pins.pin(door, if pins.doors.has(door) { :held } else { at_first })
      proof door_is_progress(earlier, pins, door, board, mistake, overflow)
    } else if new_door(draft, reached, mistake, pins, overflow) is some(door) {
      prove not is_sound(draft)
      prove is_lost_page(board, mistake, door.page)
      prove if door.place.page == overflow {
        reached.has(overflow) or not draft.pages.has(overflow)
      }

      // The overflow page isn't cut off, so a page with a door there wouldn't be either.
      prove not has_door_on(pins, door.page, overflow)
      id = number_after(fresh, pins.new_doors.size)
      pins.add_new_door(id, door)
      proof new_door_is_progress(earlier, pins, id, door, board, mistake, overflow)
    } else {
      return draft
    }
  }
}

// This panics only if a board has used up all 2^63 numbers.
fn number_after(fresh: ButtonId, count: Size) -> ButtonId { ButtonId(Int(fresh) + count) }

// Returns the door, on today's board, of the nearest page that the draft cuts off. No page on the
// way there is cut off, so it's this door that the draft has changed.
fn broken_door(draft: Board, reached: Routes, routes: Routes) -> ButtonId? {
  claim if result is none {
    is_unbroken(draft, reached, routes, routes.size)
  } else {
    any i in 0..routes.size {
      routes.value_at(i) == result
        and draft.pages.has(routes.key_at(i))
        and not reached.has(routes.key_at(i))
        and is_unbroken(draft, reached, routes, i)
    }
  }

  for position in 0..routes.size {
    page = routes.key_at(position)
    door = routes.value_at(position) else continue
    if draft.pages.has(page) and not reached.has(page) { return door }
  }

  none
}

// Whether the draft cuts off none of the nearest `count` pages that have a door today.
spec fn is_unbroken(draft: Board, reached: Routes, routes: Routes, count: Int) -> Bool {
  every i in 0..min(count, routes.size) {
    routes.value_at(i) is none
      or reached.has(routes.key_at(i))
      or not draft.pages.has(routes.key_at(i))
  }
}

// Makes a door for a restored page whose old ones are gone. The first that a page gets is where an
// old one was, if that can be reached, or is on a page that a slip added and the door would keep.
fn new_door(
  draft: Board,
  reached: Routes,
  mistake: Mistake,
  pins: Pins,
  overflow: PageId,
) -> Door? {
  claim if result is some(door) {
    draft.pages.has(door.page)
      and not reached.has(door.page)
      and (door.place.page == overflow
        or every _, earlier in pins.new_doors { earlier.page != door.page })
  } else {
    every page, _ in draft.pages { reached.has(page) }
  }

  cut_off = draft.pages.keys().filter(page => not reached.has(page))
  inner = inner_pages(draft, cut_off)
  old_doors = mistake.old_doors.filter(door => {
    cut_off.has(door.page)
      and not inner.has(door.page)
      and pins.new_doors.all((_, earlier) => earlier.page != door.page)
  })

  for door in old_doors {
    if reached.has(door.place.page) { return door }
  }

  for door in old_doors {
    on = door.place.page
    if mistake.as_added.pages.has(on) and not draft.pages.has(on) { return door }
  }

  outermost = try cut_off.min_by(page => (inner.has(page), page))
  Door { page: outermost, place: Place { page: overflow, row: 1, column: 1 } }
}

// Those of these pages that another one leads to, with no way back. The door that the other one
// gets will serve them too.
fn inner_pages(draft: Board, pages: [PageId]) -> Set<PageId> {
  var links = Map<PageId, List<PageId>>()
  for _, button in draft.buttons {
    if button.leads_to() is some(page) and pages.has(page) {
      links.get_or_insert(button.place.page, []).push(page)
    }
  }

  beyond = Map.of(pages, page => (page, pages_beyond(page, links, pages.size)))
  var inner = Set<PageId>()
  for page, others in beyond {
    inner.extend(others.filter(other => beyond.get(other) is some(back) and not back.has(page)))
  }

  inner
}

// `links` has the pages that each page opens, of which there are `most` in all. The result includes
// `first`.
fn pages_beyond(first: PageId, links: Map<PageId, List<PageId>>, most: Size) -> List<PageId> {
  var found: List<PageId> = [first]
  for visited in 0..most {
    from = found.get(visited) else break
    for page in links.get(from) else [] { found.push_unique(page) }
  }

  found
}
