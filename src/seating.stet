// Finds cells for the buttons that an undo brings back, without disturbing any other button.
import ./boards { Board, Button, ButtonId, PageId, Place, has_own_cells, is_free }
import ./rules { is_best_cell }

// A button that has to come back has no free cell, on its own page or on the overflow page.
pub data NoRoom { button: Button }

// A button that needs a cell. `current` is none if it isn't on the board now.
data Traveler { id: ButtonId, wanted: Place, current: Place? = none }

// Finds a cell for each button that isn't where it is on `board`, or is `returning` there. One that
// gets none stays where it is, and the others are seated again around it.
pub fn seat_travelers(
  edit draft: Board,
  board: Board,
  take returning: Set<ButtonId>,
  left_at: Map<ButtonId, Size>,
  overflow: PageId,
) {
  proved require has_own_cells(board),
    every _, button in board.buttons { draft.has_place(button.place) }
  claim identical(draft.pages, old draft.pages)
  claim only_places_differ(old draft, draft, board, old returning)
  claim if fails {
    any id, _ in (old draft).buttons { not board.buttons.has(id) }
  }

  claim if succeeds { has_own_cells(draft) }
  claim if succeeds { has_best_cells(draft, old draft, board, overflow) }
  claim if has_own_cells(old draft) {
    succeeds and every id: ButtonId { draft.buttons.get(id) == (old draft).buttons.get(id) }
  }

  claim terminates

  loop {
    decreases (old draft).buttons.entry_list()
      .count(entry => is_away(draft, board, returning, entry.key))
    invariant every id in returning {
      (old returning).has(id) and draft.buttons.get(id)?.place == (old draft).buttons.get(id)?.place
    }

    invariant identical(draft.pages, old draft.pages)
    invariant only_places_differ(old draft, draft, board, old returning)
    invariant if has_own_cells(old draft) { identical(draft, old draft) }
    invariant every id, was in (old draft).buttons {
      draft.buttons[id].place == was.place
        or draft.buttons[id].place == board.buttons.get(id)?.place and not is_free(draft, was.place)
    }

    spec (wishes, were_returning) = (draft, returning)
    stuck = try_to_seat(edit draft, board, returning, left_at, overflow)
    if stuck.is_empty() { return }

    for id in stuck { returning.swap_remove(id) }
    prove is_away(wishes, board, were_returning, stuck[0])
      and not is_away(draft, board, returning, stuck[0])
    prove (old draft).buttons.has(stuck[0])
    proof counts_fewer(
      (old draft).buttons.entry_list(),
      entry => is_away(wishes, board, were_returning, entry.key),
      entry => is_away(draft, board, returning, entry.key),
    )
  }
}

spec fn has_best_cells(seated: Board, wishes: Board, board: Board, overflow: PageId) -> Bool {
  every id, wish in wishes.buttons {
    seated.buttons.get(id) is some(button)
      and is_best_cell(seated, button.place, wish.place, board.buttons.get(id)?.place, overflow)
  }
}

// Seats all the travelers, or else puts back those that get no cell, and returns them.
fn try_to_seat(
  edit draft: Board,
  board: Board,
  returning: Set<ButtonId>,
  left_at: Map<ButtonId, Size>,
  overflow: PageId,
) -> List<ButtonId> {
  proved require has_own_cells(board),
    every _, button in board.buttons { draft.has_place(button.place) }
  claim identical(draft.pages, old draft.pages)
  claim only_places_differ(old draft, draft, board, returning)
  claim if fails {
    any id, _ in (old draft).buttons { not board.buttons.has(id) }
  }

  claim if succeeds {
    every cell: Place {
      if is_free(draft, cell) { is_free(old draft, cell) }
    }
  }

  claim if succeeds and result.is_empty() {
    has_own_cells(draft) and has_best_cells(draft, old draft, board, overflow)
  }

  claim if succeeds {
    every id in result {
      (old draft).buttons.has(id)
        and is_away(old draft, board, returning, id)
        and draft.buttons.get(id)?.place == board.buttons.get(id)?.place
    }
  }

  claim if succeeds and not result.is_empty() {
    every id, was in (old draft).buttons { result.has(id) or draft.buttons.get(id) == was }
  }

  claim if has_own_cells(old draft) {
    succeeds
      and result.is_empty()
      and every id: ButtonId { draft.buttons.get(id) == (old draft).buttons.get(id) }
  }

  travelers = travelers_in(draft, board, returning, left_at)
  seats = seat(draft, travelers, overflow)
  spec wishes = draft
  prove if has_own_cells(draft) {
    every traveler in travelers { seats.get(traveler.id) == traveler.wanted }
  }

  unseated = travelers.filter(traveler => not seats.has(traveler.id))
  if unseated.is_empty() {
    take_seats(edit draft, seats)
    prove every id, _ in wishes.buttons {
      seats.has(id) == any traveler in travelers { traveler.id == id }
    }

    prove every id, button in draft.buttons {
      seats.get(id) == button.place
        or not seats.has(id)
          and board.buttons.get(id)?.place == button.place
          and has_resident(wishes, travelers, button.place)
    }

    prove has_own_cells(draft)
    prove every cell: Place {
      if is_free(draft, cell) { is_left(wishes, travelers, seats, cell) }
    }

    prove every _, button in wishes.buttons { not is_free(draft, button.place) }
    prove every traveler in travelers {
      is_best_cell(
        draft,
        draft.buttons[traveler.id].place,
        traveler.wanted,
        traveler.current,
        overflow,
      )
    }

    return []
  }

  prove every traveler in unseated { travelers.has(traveler) and not seats.has(traveler.id) }
  put_back(edit draft, unseated)
  prove every id, button in wishes.buttons {
    draft.buttons[id].place == button.place
      or not seats.has(id)
        and board.buttons.get(id)?.place != button.place
        and any traveler in travelers { traveler.id == id }
  }

  prove every traveler in travelers {
    if seats.get(traveler.id) == traveler.wanted { not is_free(draft, traveler.wanted) }
  }

  prove every cell: Place {
    if has_resident(wishes, travelers, cell) { not is_free(draft, cell) }
  }

  prove every traveler in travelers { not is_free(draft, traveler.wanted) }
  prove every _, button in wishes.buttons { not is_free(draft, button.place) }
  unseated.map(traveler => traveler.id)
}

spec fn is_away(draft: Board, board: Board, returning: Set<ButtonId>, id: ButtonId) -> Bool {
  draft.buttons.get(id)?.place != board.buttons.get(id)?.place or returning.has(id)
}

// A stricter test passes no more items, and fewer if it turns one away.
pub proof fn counts_fewer<T: Exact>(items: [T], was: fn(T) -> Bool, now: fn(T) -> Bool) {
  require every item in items { was(item) or not now(item) }
  claim items.count(now) <= items.count(was)
  claim if any item in items { was(item) and not now(item) } { items.count(now) < items.count(was) }
}

// Whether `now` is `was` with some buttons moved, and none of those was in its cell on `board`,
// unless it's `returning` there.
spec fn only_places_differ(was: Board, now: Board, board: Board, returning: Set<ButtonId>) -> Bool {
  (every id: ButtonId { now.buttons.has(id) == was.buttons.has(id) })
    and every id, button in was.buttons {
      now.buttons.get(id) is some(moved)
        and moved == Button { ..button, place: moved.place }
        and (moved.place == button.place
          or board.buttons.get(id)?.place != button.place
          or returning.has(id) and moved.place.page == button.place.page)
    }
}

// The first to ask for a cell gets it, so those that left theirs last come first, and new doors
// last.
fn travelers_in(
  draft: Board,
  board: Board,
  returning: Set<ButtonId>,
  left_at: Map<ButtonId, Size>,
) -> List<Traveler> {
  claim every j in 0..result.size {
    every i in 0..j { result[i].id != result[j].id }
  }

  claim every traveler in result {
    draft.buttons.get(traveler.id)?.place == traveler.wanted
      and board.buttons.get(traveler.id)?.place == traveler.current
      and is_away(draft, board, returning, traveler.id)
  }

  claim every id, _ in draft.buttons {
    not is_away(draft, board, returning, id) or any traveler in result { traveler.id == id }
  }

  travelers = draft.buttons.filter_map((id, button) => {
    current = board.buttons.get(id)?.place
    if current == button.place and not returning.has(id) { return none }
    Traveler { id, wanted: button.place, current }
  })

  travelers.sorted_by(each => if left_at.get(each.id) is some(position) { -position } else { 1 })
}

fn take_seats(edit draft: Board, seats: Map<ButtonId, Place>) {
  proved require every id, _ in seats { draft.buttons.has(id) }
  claim identical(draft.pages, old draft.pages)
  claim every id: ButtonId { draft.buttons.has(id) == (old draft).buttons.has(id) }
  claim every id, was in (old draft).buttons {
    draft.buttons.get(id) == Button { ..was, place: seats.get(id) else was.place }
  }

  for id, place in seats {
    invariant every other: ButtonId { draft.buttons.has(other) == (old draft).buttons.has(other) }
    invariant every other, was in (old draft).buttons {
      draft.buttons.get(other) is some(now)
        and now == Button { ..was, place: now.place }
        and now.place == if _rest.has(other) { was.place } else { seats.get(other) else was.place }
    }

    draft.buttons[id].place = place
  }
}

fn put_back(edit draft: Board, unseated: [Traveler]) {
  proved require every traveler in unseated { draft.buttons.has(traveler.id) }
  claim identical(draft.pages, old draft.pages)
  claim every id: ButtonId { draft.buttons.has(id) == (old draft).buttons.has(id) }
  claim every id, was in (old draft).buttons {
    draft.buttons.get(id) is some(now)
      and now == Button { ..was, place: now.place }
      and (now == was
        or any traveler in unseated { traveler.id == id and traveler.current == now.place })
  }

  claim if fails {
    any traveler in unseated { traveler.current is none }
  }

  claim if succeeds {
    every traveler in unseated {
      any other in unseated {
        other.id == traveler.id and draft.buttons[traveler.id].place == other.current
      }
    }
  }

  for traveler in unseated {
    edit button = draft.buttons[traveler.id]
    button.place = traveler.current else fail NoRoom { button }
  }
}

// The square of the distance between two cells, as if they were on one page.
pub spec fn distance(from: Place, to: Place) -> Int {
  (from.row - to.row) * (from.row - to.row) + (from.column - to.column) * (from.column - to.column)
}

// Whether a button that isn't traveling has this cell.
spec fn has_resident(board: Board, travelers: [Traveler], cell: Place) -> Bool {
  any id, button in board.buttons {
    button.place == cell and every traveler in travelers { traveler.id != id }
  }
}

// Whether this cell is left empty once the travelers have their seats.
spec fn is_left(
  board: Board,
  travelers: [Traveler],
  seats: Map<ButtonId, Place>,
  cell: Place,
) -> Bool {
  board.has_place(cell)
    and not has_resident(board, travelers, cell)
    and every _, place in seats { place != cell }
}

// Gives each traveler the cell that it wants, or else the nearest free one on that page. One that
// isn't on the board at all may go to `overflow` instead. A traveler that finds no room is left
// out.
fn seat(board: Board, travelers: [Traveler], overflow: PageId) -> Map<ButtonId, Place> {
  proved require every j in 0..travelers.size {
    every i in 0..j { travelers[i].id != travelers[j].id }
  }

  // No seat hides another button.
  claim every id, place in result {
    board.has_place(place)
      and not has_resident(board, travelers, place)
      and (any traveler in travelers { traveler.id == id })
      and every other_id, other in result { other_id == id or other != place }
  }

  // A traveler misses its cell only if that's gone, or is someone else's own.
  claim every traveler in travelers {
    not board.has_place(traveler.wanted)
      or has_resident(board, travelers, traveler.wanted)
      or any owner in travelers {
        owner.wanted == traveler.wanted and result.get(owner.id) == owner.wanted
      }
  }

  claim every traveler in travelers {
    every cell: Place {
      if is_left(board, travelers, result, cell) {
        is_no_better(cell, result.get(traveler.id), traveler, overflow)
      }
    }
  }

  claim every traveler in travelers {
    if result.get(traveler.id) is some(place) { may_sit_on(place.page, traveler, overflow) }
  }

  claim terminates

  leaving = Set.of(travelers.map(traveler => traveler.id))
  var taken = Set<Place>(), seats = Map<ButtonId, Place>()
  for id, button in board.buttons {
    if not leaving.has(id) { taken.add(button.place) }
  }

  prove every cell: Place { taken.has(cell) == has_resident(board, travelers, cell) }
  spec residents = taken

  // Nobody may settle for a cell that another traveler could have had exactly.
  for done, traveler in travelers {
    invariant are_apart(board, residents, taken, seats)
    invariant every id, place in seats {
      any owner in travelers[..done] { owner.id == id and owner.wanted == place }
    }

    invariant every earlier in travelers[..done] {
      not board.has_place(earlier.wanted) or taken.has(earlier.wanted)
    }

    if board.has_place(traveler.wanted) and taken.add(traveler.wanted) {
      seats[traveler.id] = traveler.wanted
    }
  }

  spec exact = seats
  prove every traveler in travelers {
    if exact.get(traveler.id) is some(place) { place == traveler.wanted }
  }

  // A button that's off the board needs the room more than one that can stay where it is.
  queue = travelers.sorted_by(each => (each.current is not none, each.id))
  prove every traveler in queue { travelers.has(traveler) }
  prove every traveler in travelers { queue.has(traveler) }
  prove every one in travelers {
    every other in travelers { one.id != other.id or one == other }
  }

  for done, traveler in queue {
    invariant are_apart(board, residents, taken, seats)
    invariant every id, place in exact { seats.get(id) == place }
    invariant every id, _ in seats {
      any owner in travelers { owner.id == id }
    }

    invariant every owner in travelers {
      if seats.get(owner.id) is some(place) { may_sit_on(place.page, owner, overflow) }
    }

    invariant every owner in travelers {
      if seats.has(owner.id) { is_best(board, taken, seats.get(owner.id), owner, overflow) }
    }

    invariant every earlier in queue[..done] {
      is_best(board, taken, seats.get(earlier.id), earlier, overflow)
    }

    if seats.has(traveler.id) { continue }
    var found = nearest_free(board, traveler.wanted.page, traveler, taken)
    if found is none and traveler.current is none {
      found = nearest_free(board, overflow, traveler, taken)
    }

    place = found else continue
    taken.add(place)
    seats[traveler.id] = place
  }

  seats
}

spec fn may_sit_on(page: PageId, traveler: Traveler, overflow: PageId) -> Bool {
  page == traveler.wanted.page or page == overflow and traveler.current is none
}

// Whether the traveler has no reason to prefer `cell` to the seat that it got, or to having none.
spec fn is_no_better(cell: Place, seat: Place?, traveler: Traveler, overflow: PageId) -> Bool {
  place = seat else return not may_sit_on(cell.page, traveler, overflow)
  if place == traveler.wanted { return true }
  if cell.page != place.page { return cell.page != traveler.wanted.page }
  distance(place, traveler.wanted) <= distance(cell, traveler.wanted)
}

spec fn is_best(
  board: Board,
  taken: Set<Place>,
  seat: Place?,
  traveler: Traveler,
  overflow: PageId,
) -> Bool {
  every cell: Place {
    if board.has_place(cell) and not taken.has(cell) {
      is_no_better(cell, seat, traveler, overflow)
    }
  }
}

// Whether each seat is a cell of its own, and `taken` is those and the residents' cells.
spec fn are_apart(
  board: Board,
  residents: Set<Place>,
  taken: Set<Place>,
  seats: Map<ButtonId, Place>,
) -> Bool {
  (every cell in residents { taken.has(cell) })
    and (every cell in taken {
      residents.has(cell) or any _, place in seats { place == cell }
    })
    and every id, place in seats {
      board.has_place(place)
        and taken.has(place)
        and not residents.has(place)
        and every other_id, other in seats { other_id == id or other != place }
    }
}

// Of cells that are equally near, it prefers the one that the button is in, and then reading order.
fn nearest_free(board: Board, page: PageId, traveler: Traveler, taken: Set<Place>) -> Place? {
  claim if result is some(place) {
    place.page == page and board.has_place(place) and not taken.has(place)
  }

  claim every cell: Place {
    if cell.page == page and board.has_place(cell) and not taken.has(cell) {
      result is some(place) and distance(place, traveler.wanted) <= distance(cell, traveler.wanted)
    }
  }

  grid = try board.pages.get(page)
  var best: Place? = none, least = Int.max_value()
  for row in 1..grid.rows + 1 {
    invariant every cell: Place {
      if cell.page == page and board.has_place(cell) and not taken.has(cell) and cell.row < row {
        best is not none and least <= distance(cell, traveler.wanted)
      }
    }

    for column in 1..grid.columns + 1 {
      invariant if best is some(place) {
        place.page == page
          and board.has_place(place)
          and not taken.has(place)
          and least == distance(place, traveler.wanted)
      } else {
        least == Int.max_value()
      }

      invariant every cell: Place {
        if cell.page == page
            and board.has_place(cell)
            and not taken.has(cell)
            and (cell.row < row or cell.row == row and cell.column < column) {
          best is not none and least <= distance(cell, traveler.wanted)
        }
      }

      place = Place { page, row, column }
      gap = (row - traveler.wanted.row).pow(2) + (column - traveler.wanted.column).pow(2)
      prove gap == distance(place, traveler.wanted)
      is_better = gap < least or (gap == least and place == traveler.current)
      if is_better and not taken.has(place) { (best, least) = (place, gap) }
    }
  }

  best
}
