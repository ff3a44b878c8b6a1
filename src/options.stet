// The command line.
import cli
import ./boards { ButtonId, Line, PageId, Place, Words }
import ./choices { Item }
import ./histories { Target }
import ./wording

// Saves a phrase board, with a history from which one old mistake can be undone.
// Pages and buttons go by the numbers that `show` prints, and a cell is PAGE:ROW,COLUMN.
pub data Options {
  folder: cli.File,  // the board's folder
  command: Command,
}

pub type Command =
  | init(Grid)                                   // make a board with an empty home page
  | show                                         // draw every page
  | add(label: Words, cell: Cell, Look)          // add a button
  | move(button: Int, cell: Cell)                // move a button to a free cell
  | swap(button: Int, other: Int)                // exchange two buttons' cells
  | relabel(button: Int, label: Words)           // change a button's label
  | picture(button: Int, name: Words?)           // set a button's picture, or clear it
  | record(button: Int, file: cli.FileOrDash)    // give a button a copy of a sound file
  | silence(button: Int)                         // take away a button's recording
  | link(button: Int, page: Int?)                // have a button open a page, or nothing
  | hide(button: Int)                            // take a button off the screen, and keep its cell
  | unhide(button: Int)                          // put a hidden button back on the screen
  | remove(button: Int)                          // remove a button
  | add_page(name: Words, cell: Cell, PageGrid)  // add a page, and a button that opens it
  | rename_page(page: Int, name: Words)          // change a page's name
  | remove_page(page: Int)                       // remove a page and its buttons
  | history(Search)                              // list the episodes that can be undone
  // preview the undo of an episode, such as 7, an edit, such as 7.2, or a list, such as 7-9,2,5.3
  | undo(list: Edits, Undo)
  | tidy(Tidy)  // forget old episodes, and clear the recordings that only they needed
  | check       // read the journal and every recording, and report any damage
  | serve       // save the screen's edits, and tell it of others', in lines of JSON

pub data Grid { rows: Line = 4, columns: Line = 6 }

pub data PageGrid {
  rows: Line?,     // by default, as many as the home page has
  columns: Line?,  // likewise
}

pub data Look {
  picture: Words?,  // the name of a symbol for the screen to draw
}

pub data Search {
  about: Words?,  // list only the edits that mention this, or are to what was ever called so
  screen: Bool,   // list only the edits that were made on the screen
}

pub data Undo {
  confirm: Text?,        // make the repair, if it's still the one whose preview gave this code
  overflow: Int = 1,     // the page for buttons that have no room on their own
  screen: Bool,          // keep only the chosen edits that were made on the screen
  leave: List<Buttons>,  // repair as if the chosen edits hadn't touched these buttons, such as 3,8
}

pub data Tidy {
  keep_days: Days = 90,  // keep the episodes from this many days before the newest edit
}

type Days = Int where it >= 0, "can't be negative"

pub Undo is cli.Cli {
  confirm as "--confirm CODE", overflow as "--overflow PAGE", leave as "--leave BUTTONS"
}

pub Options is cli.Cli { folder as "FOLDER", command as "COMMAND" }

pub data Cell { place: Place }

pub Cell is Shown {
  fn text(self) -> Text { wording.address(@place) }
}

pub Cell is FromText {
  misfit = "must be PAGE:ROW,COLUMN, such as 1:2,3"

  fn read(text: Str) -> Cell? {
    (page, rest) = text.cut(':')
    (row, column) = (try rest).cut(',')
    place = Place {
      page: PageId(try page.to_int()),
      row: try Line.of(try row.to_int()),
      column: try Line.of(try (try column).to_int()),
    }

    Cell { place }
  }
}

pub data Edits { items: List<Item> }

pub Edits is Shown {
  fn text(self) -> Text {
    parts = @items.map(item => match item {
      :one(target) => target.number()
      :range(first, last) => "{first}-{last}"
    })

    parts.join(",")
  }
}

pub Edits is FromText {
  misfit = "must be numbers from the history, or ranges of episodes that go up, such as 7-9,2,5.3"

  fn read(text: Str) -> Edits? {
    // Only a single number may have a sign, since in a list that's half of a range.
    if read_target(text) is some(target) { return Edits { items: [:one(target)] } }
    var items = List<Item>()
    for word in text.split(',') { items.push(try read_item(word)) }
    Edits { items }
  }
}

fn read_item(text: Str) -> Item? {
  if text.has('+') { return none }
  (start, some(end)) = text.cut('-') else return :one(try read_target(text))
  (first, last) = (try start.to_int(), try end.bytes.parse_digits(10))
  if first <= last { :range(first, last) } else { none }
}

fn read_target(text: Str) -> Target? {
  (episode, rest) = text.cut('.')
  var target = Target { episode: try episode.to_int() }
  if rest is some(step) { target.step = try step.to_int() }
  target
}

pub data Buttons { ids: List<ButtonId> }

pub Buttons is Shown {
  fn text(self) -> Text { @ids.map(id => "{Int(id)}").join(",") }
}

pub Buttons is FromText {
  misfit = "must be the numbers of buttons, such as 3,8"

  fn read(text: Str) -> Buttons? {
    var ids = List<ButtonId>()
    for word in text.split(',') { ids.push(ButtonId(try word.bytes.parse_digits(10))) }
    Buttons { ids }
  }
}
