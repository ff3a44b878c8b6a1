import ./boards { home }
import ./samples { at, button, drinks, no, small_board, tea, yes }

const lost = ButtonId(8)
const also_lost = ButtonId(9)

fn with_full_drinks_page() -> Board {
  var board = small_board()
  for i, place in [at(2, 1, 2), at(2, 2, 1), at(2, 2, 2)] {
    board.buttons[ButtonId(5 + i)] = button("juice", place)
  }

  board
}

test "two travelers can take each other's cells" {
  travelers = [
    Traveler { id: yes, wanted: at(1, 1, 2), current: at(1, 1, 1) },
    Traveler { id: no, wanted: at(1, 1, 1), current: at(1, 1, 2) },
  ]

  expect seat(small_board(), travelers, home)
    == Map.of_pairs([(yes, at(1, 1, 2)), (no, at(1, 1, 1))])
}

test "a taken cell sends a traveler to the nearest one that nobody else wants" {
  displaced = Traveler { id: lost, wanted: at(1, 1, 3) }
  expect seat(small_board(), [displaced], home)[lost] == at(1, 2, 3)

  seats = seat(small_board(), [displaced, Traveler { id: also_lost, wanted: at(1, 2, 3) }], home)
  expect seats[also_lost] == at(1, 2, 3) and seats[lost] == at(1, 2, 2)
}

test "a button isn't moved to a cell that's no nearer than its own" {
  var board = small_board()
  board.buttons[yes].place = at(2, 2, 1)
  traveler = Traveler { id: yes, wanted: at(2, 1, 1), current: at(2, 2, 1) }
  expect seat(board, [traveler], home)[yes] == at(2, 2, 1)
}

test "only a button that's off the board overflows from a page that's full or gone" {
  wanted = each(at(2, 1, 1), at(7, 1, 1))
  travelers = [Traveler { id: yes, wanted, current: at(1, 1, 1) }]
  expect seat(with_full_drinks_page(), travelers, home).is_empty()
  expect seat(with_full_drinks_page(), [Traveler { id: lost, wanted }], home)[lost] == at(1, 2, 1)
  expect seat(with_full_drinks_page(), [Traveler { id: lost, wanted }], drinks).is_empty()
}
