import ./samples { at, button, drinks, drinks_door, no, small_board, tea, yes }

expect Board.new(1, 1).flaw() is none
expect small_board().flaw() is none
expect Board { pages: Map() }.flaw() == :no_home

test "a button has to be inside a page's grid" {
  var board = small_board()
  board.buttons[tea].place = each(at(2, 3, 1), at(2, 1, 3), at(9, 1, 1))
  expect board.flaw() == :off_the_page(tea)
}

test "two buttons can't share a cell" {
  var board = small_board()
  board.buttons[no].place = at(1, 1, 1)
  expect board.flaw() == :overlap(yes, no)
}

test "a button can't open a page that isn't there" {
  var board = small_board()
  board.buttons[yes].opens = PageId(9)
  expect board.flaw() == :dead_link(yes)
}

test "a page whose only door is on the page itself can't be reached" {
  var board = small_board()
  board.buttons[drinks_door].place = at(2, 2, 2)
  expect board.flaw() == :unreachable(drinks)
}

test "routes lead through other pages, and take the shortest way" {
  var board = small_board()
  hot = PageId(3)
  board.pages[hot] = Page { name: "Hot", rows: 1, columns: 1 }
  board.buttons[ButtonId(5)] = button("back", at(3, 1, 1), drinks)
  board.buttons[tea].opens = hot
  expect board.routes().keys() == [home, drinks, hot]
  expect board.routes()[drinks] == drinks_door and board.routes()[hot] == tea
}
