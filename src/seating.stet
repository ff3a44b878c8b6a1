// Finds cells for the buttons that an undo brings back, without disturbing any other button.
import ./boards { Board, ButtonId, PageId, Place }

// A button that needs a cell. `current` is none if it isn't on the board now.
pub data Traveler { id: ButtonId, wanted: Place, current: Place? = none }

// Gives each traveler the cell that it wants, or else the nearest free one on that page. One that
// isn't on the board at all may go to `overflow` instead. A traveler that finds no room is left
// out.
pub fn seat(board: Board, travelers: [Traveler], overflow: PageId) -> Map<ButtonId, Place> {
  leaving = Set.of(travelers.map(traveler => traveler.id))
  var taken = Set<Place>(), seats = Map<ButtonId, Place>()
  for id, button in board.buttons {
    if not leaving.has(id) { taken.add(button.place) }
  }

  // Nobody may settle for a cell that another traveler could have had exactly.
  for traveler in travelers {
    if board.has_place(traveler.wanted) and taken.add(traveler.wanted) {
      seats[traveler.id] = traveler.wanted
    }
  }

  // A button that's off the board needs the room more than one that can stay where it is.
  for traveler in travelers.sorted_by(each => (each.current is not none, each.id)) {
    if seats.has(traveler.id) { continue }
    var found = nearest_free(board, traveler.wanted.page, traveler, taken)
    if found is none and traveler.current is none {
      found = nearest_free(board, overflow, traveler, taken)
    }

    place = found else continue
    taken.add(place)
    seats[traveler.id] = place
  }

  seats
}

// Of cells that are equally near, it prefers the one that the button is in, and then reading order.
fn nearest_free(board: Board, page: PageId, traveler: Traveler, taken: Set<Place>) -> Place? {
  grid = try board.pages.get(page)
  var best: Place? = none, least = Int.max_value()
  for row in 1..=grid.rows {
    for column in 1..=grid.columns {
      place = Place { page, row, column }
      distance = (row - traveler.wanted.row).pow(2) + (column - traveler.wanted.column).pow(2)
      is_better = distance < least or (distance == least and place == traveler.current)
      if is_better and not taken.has(place) { (best, least) = (place, distance) }
    }
  }

  best
}
