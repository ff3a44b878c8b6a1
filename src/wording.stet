// Says what's on a board, and what an edit does, in words for a helper.
import printf
import unicode
import ./boards { Board, Button, ButtonId, Flaw, Page, PageId, Place }
import ./deltas { Change, Delta }
import ./histories { History }
import ./requests { BadRequest }

// What was asked for isn't allowed, and nothing has changed.
pub data Refused { reason: Text }

// The latest name of every page and button in a history, even those that have been removed.
pub type Names { pages: Map<PageId, Text> = Map(), buttons: Map<ButtonId, Text> = Map() }

pub fn Names.of(history: History) -> Names {
  var names = Names {}
  for id, page in history.start.board.pages { names.pages[id] = page.name }
  for id, button in history.start.board.buttons { names.buttons[id] = button.label }
  for made in history.edits {
    for id, change in made.delta.pages {
      if change.after is some(page) { names.pages[id] = page.name }
    }

    for id, change in made.delta.buttons {
      if change.after is some(button) { names.buttons[id] = button.label }
    }
  }

  names
}

pub fn Names.page(self, id: PageId) -> Text { named("page {Int(id)}", @pages.get(id)) }
pub fn Names.button(self, id: ButtonId) -> Text { named("button {Int(id)}", @buttons.get(id)) }

pub fn Names.place(self, place: Place) -> Text {
  name = @pages.get(place.page) else return address(place)
  "{address(place)} ({printf.replace_control_chars(name)})"
}

// A cell as it's written on the command line.
pub fn address(place: Place) -> Text { "{Int(place.page)}:{place.row},{place.column}" }

fn named(thing: Str, name: Str?) -> Text {
  if name is some(known) { "{thing} {quoted(known)}" } else { thing }
}

pub fn quoted(text: Str) -> Text { "\"{printf.replace_control_chars(text)}\"" }

// One line for each thing that the delta does.
pub fn Names.describe(self, delta: Delta) -> List<Text> {
  var lines = delta.pages.filter_map((id, change) => describe_page(id, change))
  for id, change in delta.buttons { lines.append(@describe_button(id, change)) }
  lines
}

fn describe_page(id: PageId, change: Change<Page>) -> Text? {
  page = named("page {Int(id)}", (try (change.before else change.after)).name)
  after = change.after else return "remove {page}"
  if change.before is none { "add {page}" } else { "rename {page} to {quoted(after.name)}" }
}

fn Names.describe_button(self, id: ButtonId, change: Change<Button>) -> List<Text> {
  first = change.before else change.after else return []
  button = named("button {Int(id)}", first.label)
  after = change.after else return ["remove {button} from {@place(first.place)}"]
  before = change.before else {
    var line = "add {button} at {@place(after.place)}"
    if after.recording is not none { line += ", with its recording" }
    if after.opens is some(page) { line += ", to open {@page(page)}" }
    if after.hidden { line += ", hidden" }
    return [line]
  }

  var lines = List<Text>()
  if after.place != before.place {
    lines.push("move {button} from {@place(before.place)} to {@place(after.place)}")
  }

  if after.label != before.label { lines.push("relabel {button} as {quoted(after.label)}") }
  if after.picture != before.picture {
    picture = after.picture.map(name => "the picture {quoted(name)}")
    lines.push("give {button} {picture else "no picture"}")
  }

  if after.recording != before.recording {
    recording = after.recording.map(name => "the recording {name[..8]}")
    lines.push("give {button} {recording else "no recording"}")
  }

  if after.opens != before.opens {
    lines.push("have {button} open {after.opens.map(page => @page(page)) else "nothing"}")
  }

  if after.hidden != before.hidden {
    lines.push(if after.hidden { "hide {button}" } else { "unhide {button}" })
  }

  lines
}

pub fn Names.bad_request(self, problem: BadRequest) -> Text {
  match problem {
    :no_button(id) => "{@button(id)} isn't on the board"
    :no_page(id) => "{@page(id)} isn't on the board"
    :removes_home => "the home page can't be removed"
    :empty_sound => "the recording is empty"
  }
}

// Says why `board` was refused.
pub fn Names.flaw(self, flaw: Flaw, board: Board) -> Text {
  match flaw {
    :no_home => "there would be no home page"
    :off_the_page(id) => "there's no cell {@place(board.buttons[id].place)}"
    :overlap(first, _) => "two buttons would be at {@place(board.buttons[first].place)}"
    :dead_link(id) => "{@button(id)} would open a page that isn't on the board"
    :unreachable(id) => "{@page(id)} would have no way to it from the home page"
  }
}

// Draws each page as a grid.
pub fn draw(board: Board) -> Text {
  occupants = board.occupants()
  grids = board.pages.keys().sorted().map(id => {
    page = board.pages[id]
    var rows: List<List<Text>> = [[""] + List.filled_by(page.columns, i => "{i + 1}")]
    for row in 1..=page.rows {
      var cells: List<Text> = ["{row}"]
      for column in 1..=page.columns {
        occupant = occupants.get(Place { page: id, row, column })
        cells.push(occupant.map(button => cell(button, board.buttons[button])) else ".")
      }

      rows.push(cells)
    }

    "{named("Page {Int(id)}", page.name)}\n{unicode.format_table(rows, [:right])}"
  })

  grids.join("\n")
}

fn cell(id: ButtonId, button: Button) -> Text {
  var text = "{Int(id)} {button.label}"
  if button.picture is some(picture) { text += " ({picture})" }
  if button.recording is not none { text += " ♪" }
  if button.opens is some(page) { text += " →{Int(page)}" }
  if button.hidden { "({text})" } else { "[{text}]" }
}
