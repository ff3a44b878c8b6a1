// Boards for the other tests to start from.
import ./boards { Board, Button, ButtonId, Line, Page, PageId, Place, Words }

pub const drinks = PageId(2)
pub const yes = ButtonId(1)
pub const no = ButtonId(2)
pub const drinks_door = ButtonId(3)
pub const tea = ButtonId(4)

pub fn at(page: Int, row: Line, column: Line) -> Place { Place { page: PageId(page), row, column } }

pub fn button(label: Words, place: Place, opens: PageId? = none) -> Button {
  Button { place, label, opens }
}

// Home:  yes  no  Drinks        Drinks:  tea  .
//        .    .   .                      .    .
pub fn small_board() -> Board {
  var board = Board.new(2, 3)
  board.pages[drinks] = Page { name: "Drinks", rows: 2, columns: 2 }
  board.buttons[yes] = button("yes", at(1, 1, 1))
  board.buttons[no] = button("no", at(1, 1, 2))
  board.buttons[drinks_door] = button("Drinks", at(1, 1, 3), drinks)
  board.buttons[tea] = button("tea", at(2, 1, 1))
  board
}
