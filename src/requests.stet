// The edits that someone can ask for, and what each one does to a board.
import codec
import json { Json }
import sha256
import ./boards {
  Board, Button, ButtonId, Line, Page, PageId, Place, Recording, Words, home, is_same,
}

pub type Request =
  | add(Add)
  | move(Move)
  | swap(Swap)
  | relabel(Relabel)
  | picture(SetPicture)
  | record(Record)
  | link(Link)
  | hide(Hide)
  | unhide(Unhide)
  | remove(Remove)
  | add_page(AddPage)
  | rename_page(RenamePage)
  | remove_page(RemovePage)

pub Request is Json { tag = :member("do") }

pub data Add { label: Words, at: Place, picture: Words? = none }
pub data Move { button: ButtonId, to: Place }
pub data Swap { button: ButtonId, other: ButtonId }
pub data Relabel { button: ButtonId, label: Words }
pub data SetPicture { button: ButtonId, picture: Words? }
pub data Record { button: ButtonId, sound: List<u8>? }
pub data Link { button: ButtonId, opens: PageId? }
pub data Hide { button: ButtonId }
pub data Unhide { button: ButtonId }
pub data Remove { button: ButtonId }
pub data RenamePage { page: PageId, name: Words }
pub data RemovePage { page: PageId }

// A new page comes with a button at `door` that opens it, and has the home page's size by default.
pub data AddPage { name: Words, door: Place, rows: Line? = none, columns: Line? = none }

// The numbers that the next new page and button get.
pub data FreshIds { page: PageId = PageId(2), button: ButtonId = ButtonId(1) }

pub type BadRequest = no_button(ButtonId) | no_page(PageId) | removes_home | empty_sound

pub fn recording_name(sound: [u8]) -> Recording {
  Recording.of(codec.hex(sha256.sha256(sound))) else panic("a SHA-256 has 64 hex digits")
}

// Returns the board as it would be. That may have a flaw, which the history refuses.
pub fn Request.applied_to(self, take board: Board, fresh: FreshIds) -> Board {
  claim if self is :hide(asked) {
    if (old board).buttons.has(asked.button) {
      succeeds and only_sets_hidden(old board, result, asked.button, true)
    } else {
      fails
    }
  }

  claim if self is :unhide(asked) {
    if (old board).buttons.has(asked.button) {
      succeeds and only_sets_hidden(old board, result, asked.button, false)
    } else {
      fails
    }
  }

  match self {
    :add(Add { label, at, picture }) => board.buttons[fresh.button] = Button {
      place: at,
      label,
      picture,
    }
    :move(Move { button, to }) => change_button(edit board, button, found => found.place = to)
    :swap(Swap { button, other }) => {
      (first, second) = (place_of(board, button), place_of(board, other))
      board.buttons[button].place = second
      board.buttons[other].place = first
    }
    :relabel(Relabel { button, label }) =>
      change_button(edit board, button, found => found.label = label)
    :picture(SetPicture { button, picture }) =>
      change_button(edit board, button, found => found.picture = picture)
    :record(Record { button, sound }) => {
      if sound?.size == 0 { fail BadRequest.empty_sound }
      recording = sound.map(bytes => recording_name(bytes))
      change_button(edit board, button, found => found.recording = recording)
    }
    :link(Link { button, opens }) => change_button(edit board, button, found => found.opens = opens)
    :hide(Hide { button }) => change_button(edit board, button, found => found.hidden = true)
    :unhide(Unhide { button }) => change_button(edit board, button, found => found.hidden = false)
    :remove(Remove { button }) => if board.buttons.swap_remove(button) is none {
      fail BadRequest.no_button(button)
    }
    :add_page(AddPage { name, door, rows, columns }) => {
      usual = board.pages[home]
      page = Page { name, rows: rows else usual.rows, columns: columns else usual.columns }
      board.pages[fresh.page] = page
      board.buttons[fresh.button] = Button { place: door, label: name, opens: fresh.page }
    }
    :rename_page(RenamePage { page, name }) => {
      edit found = board.pages.get(page) else fail BadRequest.no_page(page)
      found.name = name
    }
    :remove_page(RemovePage { page }) => remove_page(edit board, page)
  }

  board
}

// Whether `now` is `was` with this button hidden or not, and no other change to it or anything
// else.
pub spec fn only_sets_hidden(was: Board, now: Board, id: ButtonId, hidden: Bool) -> Bool {
  button = was.buttons.get(id) else return false
  identical(now.pages, was.pages)
    and now.buttons.get(id) == Button { ..button, hidden }
    and every other: ButtonId {
      other == id or now.buttons.get(other) == was.buttons.get(other)
    }
}

pub proof fn unhiding_undoes_hiding(board: Board, button: ButtonId, fresh: FreshIds) {
  require board.buttons.get(button)?.hidden == false
  claim is_same(
    Request.unhide(Unhide { button })
      .applied_to(Request.hide(Hide { button }).applied_to(board, fresh), fresh),
    board,
  )
}

fn place_of(board: Board, id: ButtonId) -> Place {
  board.buttons.get(id)?.place else fail BadRequest.no_button(id)
}

fn change_button(edit board: Board, id: ButtonId, change: fn(edit Button)) {
  edit button = board.buttons.get(id) else fail BadRequest.no_button(id)
  change(edit button)
}

// The buttons that open the page go with it, except those that also speak a recording.
fn remove_page(edit board: Board, page: PageId) {
  if page == home { fail BadRequest.removes_home }
  if board.pages.swap_remove(page) is none { fail BadRequest.no_page(page) }

  board.buttons.retain((_, button) => {
    button.place.page != page and (button.opens != page or button.recording is not none)
  })

  for _, edit button in board.buttons {
    if button.opens == page { button.opens = none }
  }
}
