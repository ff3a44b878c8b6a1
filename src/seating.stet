// Finds cells for the buttons that an undo brings back, without disturbing any other button.
import ./boards { Board, ButtonId, PageId, Place }

// A button that needs a cell. `current` is none if it isn't on the board now.
pub data Traveler { id: ButtonId, wanted: Place, current: Place? = none }

// The square of the distance between two cells, as if they were on one page.
pub spec fn distance(from: Place, to: Place) -> Int {
  (from.row - to.row) * (from.row - to.row) + (from.column - to.column) * (from.column - to.column)
}

// Whether a button that isn't traveling has this cell.
pub spec fn has_resident(board: Board, travelers: [Traveler], cell: Place) -> Bool {
  any id, button in board.buttons {
    button.place == cell and every traveler in travelers { traveler.id != id }
  }
}

// Whether this cell is left empty once the travelers have their seats.
pub spec fn is_left(
  board: Board,
  travelers: [Traveler],
  seats: Map<ButtonId, Place>,
  cell: Place,
) -> Bool {
  board.has_place(cell)
    and not has_resident(board, travelers, cell)
    and every _, place in seats { place != cell }
}

// Gives each traveler the cell that it wants, or else the nearest free one on that page. One that
// isn't on the board at all may go to `overflow` instead. A traveler that finds no room is left
// out.
pub fn seat(board: Board, travelers: [Traveler], overflow: PageId) -> Map<ButtonId, Place> {
  proved require every j in 0..travelers.size {
    every i in 0..j { travelers[i].id != travelers[j].id }
  }

  // No seat hides another button.
  claim every id, place in result {
    board.has_place(place)
      and not has_resident(board, travelers, place)
      and (any traveler in travelers { traveler.id == id })
      and every other_id, other in result { other_id == id or other != place }
  }

  // A traveler misses its cell only if that's gone, or is someone else's own.
  claim every traveler in travelers {
    not board.has_place(traveler.wanted)
      or has_resident(board, travelers, traveler.wanted)
      or any owner in travelers {
        owner.wanted == traveler.wanted and result.get(owner.id) == owner.wanted
      }
  }

  claim every traveler in travelers {
    every cell: Place {
      if is_left(board, travelers, result, cell) {
        is_no_better(cell, result.get(traveler.id), traveler, overflow)
      }
    }
  }

  claim every traveler in travelers {
    if result.get(traveler.id) is some(place) { may_sit_on(place.page, traveler, overflow) }
  }

  claim terminates

  leaving = Set.of(travelers.map(traveler => traveler.id))
  var taken = Set<Place>(), seats = Map<ButtonId, Place>()
  for id, button in board.buttons {
    if not leaving.has(id) { taken.add(button.place) }
  }

  prove every cell: Place { taken.has(cell) == has_resident(board, travelers, cell) }
  spec residents = taken

  // Nobody may settle for a cell that another traveler could have had exactly.
  for done, traveler in travelers {
    invariant are_apart(board, residents, taken, seats)
    invariant every id, place in seats {
      any owner in travelers[..done] { owner.id == id and owner.wanted == place }
    }

    invariant every earlier in travelers[..done] {
      not board.has_place(earlier.wanted) or taken.has(earlier.wanted)
    }

    if board.has_place(traveler.wanted) and taken.add(traveler.wanted) {
      seats[traveler.id] = traveler.wanted
    }
  }

  spec exact = seats
  prove every traveler in travelers {
    if exact.get(traveler.id) is some(place) { place == traveler.wanted }
  }

  // A button that's off the board needs the room more than one that can stay where it is.
  queue = travelers.sorted_by(each => (each.current is not none, each.id))
  prove every traveler in queue { travelers.has(traveler) }
  prove every traveler in travelers { queue.has(traveler) }
  prove every one in travelers {
    every other in travelers { one.id != other.id or one == other }
  }

  for done, traveler in queue {
    invariant are_apart(board, residents, taken, seats)
    invariant every id, place in exact { seats.get(id) == place }
    invariant every id, _ in seats {
      any owner in travelers { owner.id == id }
    }

    invariant every owner in travelers {
      if seats.get(owner.id) is some(place) { may_sit_on(place.page, owner, overflow) }
    }

    invariant every owner in travelers {
      if seats.has(owner.id) { is_best(board, taken, seats.get(owner.id), owner, overflow) }
    }

    invariant every earlier in queue[..done] {
      is_best(board, taken, seats.get(earlier.id), earlier, overflow)
    }

    if seats.has(traveler.id) { continue }
    var found = nearest_free(board, traveler.wanted.page, traveler, taken)
    if found is none and traveler.current is none {
      found = nearest_free(board, overflow, traveler, taken)
    }

    place = found else continue
    taken.add(place)
    seats[traveler.id] = place
  }

  seats
}

pub spec fn may_sit_on(page: PageId, traveler: Traveler, overflow: PageId) -> Bool {
  page == traveler.wanted.page or page == overflow and traveler.current is none
}

// Whether the traveler has no reason to prefer `cell` to the seat that it got, or to having none.
pub spec fn is_no_better(cell: Place, seat: Place?, traveler: Traveler, overflow: PageId) -> Bool {
  place = seat else return not may_sit_on(cell.page, traveler, overflow)
  if place == traveler.wanted { return true }
  if cell.page != place.page { return cell.page != traveler.wanted.page }
  distance(place, traveler.wanted) <= distance(cell, traveler.wanted)
}

spec fn is_best(
  board: Board,
  taken: Set<Place>,
  seat: Place?,
  traveler: Traveler,
  overflow: PageId,
) -> Bool {
  every cell: Place {
    if board.has_place(cell) and not taken.has(cell) {
      is_no_better(cell, seat, traveler, overflow)
    }
  }
}

// Whether each seat is a cell of its own, and `taken` is those and the residents' cells.
spec fn are_apart(
  board: Board,
  residents: Set<Place>,
  taken: Set<Place>,
  seats: Map<ButtonId, Place>,
) -> Bool {
  (every cell in residents { taken.has(cell) })
    and (every cell in taken {
      residents.has(cell) or any _, place in seats { place == cell }
    })
    and every id, place in seats {
      board.has_place(place)
        and taken.has(place)
        and not residents.has(place)
        and every other_id, other in seats { other_id == id or other != place }
    }
}

// Of cells that are equally near, it prefers the one that the button is in, and then reading order.
fn nearest_free(board: Board, page: PageId, traveler: Traveler, taken: Set<Place>) -> Place? {
  claim if result is some(place) {
    place.page == page and board.has_place(place) and not taken.has(place)
  }

  claim every cell: Place {
    if cell.page == page and board.has_place(cell) and not taken.has(cell) {
      result is some(place) and distance(place, traveler.wanted) <= distance(cell, traveler.wanted)
    }
  }

  grid = try board.pages.get(page)
  var best: Place? = none, least = Int.max_value()
  for row in 1..grid.rows + 1 {
    invariant every cell: Place {
      if cell.page == page and board.has_place(cell) and not taken.has(cell) and cell.row < row {
        best is not none and least <= distance(cell, traveler.wanted)
      }
    }

    for column in 1..grid.columns + 1 {
      invariant if best is some(place) {
        place.page == page
          and board.has_place(place)
          and not taken.has(place)
          and least == distance(place, traveler.wanted)
      } else {
        least == Int.max_value()
      }

      invariant every cell: Place {
        if cell.page == page
            and board.has_place(cell)
            and not taken.has(cell)
            and (cell.row < row or cell.row == row and cell.column < column) {
          best is not none and least <= distance(cell, traveler.wanted)
        }
      }

      place = Place { page, row, column }
      gap = (row - traveler.wanted.row).pow(2) + (column - traveler.wanted.column).pow(2)
      prove gap == distance(place, traveler.wanted)
      is_better = gap < least or (gap == least and place == traveler.current)
      if is_better and not taken.has(place) { (best, least) = (place, gap) }
    }
  }

  best
}
