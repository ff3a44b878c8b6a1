// A phrase board, and what makes one fit to use.
part proofs/boards

import json { Json }

// Numbers are never used twice, so an old edit can't be taken to mean a newer page or button.
pub type PageId = distinct Int
pub type ButtonId = distinct Int

pub const home = PageId(1)

// The number of a row or a column, or how many of them a page has.
pub type Line = Int where 1 <= it <= 99
pub type Words = Text where not it.is_blank(), "can't be blank"

// The SHA-256 of a recording's sound in hex, which is also the name of its file.
pub type Recording = Text where it.size == 64 and it.bytes.all(c => c is '0'..='9' | 'a'..='f')

pub data Place { page: PageId, row: Line, column: Line }
pub data Page { name: Words, rows: Line, columns: Line }

pub data Button {
  place: Place,
  label: Words,
  picture: Words? = none,  // The name of a symbol that the screen draws.
  recording: Recording? = none,
  opens: PageId? = none,
  hidden: Bool = false,  // The screen draws its cell as empty, and touching it does nothing.
}

pub data Board { pages: Map<PageId, Page>, buttons: Map<ButtonId, Button> = Map() }

pub PageId is Json
pub ButtonId is Json
pub Place is Json
pub Page is Json
pub Board is Json

// A visible button is written as it was before any could be hidden. A repair's code depends on
// that.
pub Button is Json { omits_defaults = true }

// The page that touching this button opens. A hidden one keeps its link, but is no way to that
// page.
pub fn Button.leads_to(self) -> PageId? {
  if @hidden { none } else { @opens }
}

pub type Flaw =
  | no_home
  | off_the_page(ButtonId)
  | overlap(ButtonId, ButtonId)
  | dead_link(ButtonId)
  | unreachable(PageId)

pub fn Board.new(rows: Line, columns: Line) -> Board {
  Board { pages: Map.of_pairs([(home, Page { name: "Home", rows, columns })]) }
}

// Whether two boards have the same pages and the same buttons.
pub spec fn is_same(one: Board, other: Board) -> Bool {
  (every id: PageId { one.pages.get(id) == other.pages.get(id) })
    and every id: ButtonId { one.buttons.get(id) == other.buttons.get(id) }
}

pub fn Board.has_place(self, place: Place) -> Bool {
  @pages.get(place.page) is some(page) and place.row <= page.rows and place.column <= page.columns
}

pub fn Board.occupants(self) -> Map<Place, ButtonId> {
  claim every _, button in @buttons { result.has(button.place) }

  var occupants = Map<Place, ButtonId>()
  for id, button in @buttons { occupants[button.place] = id }
  occupants
}

// Whether someone who starts on the home page can get to `page` with at most this many taps.
pub spec fn can_reach(board: Board, page: PageId, taps: Int) -> Bool {
  if page == home { return true }
  taps > 0 and any _, button in board.buttons {
    not button.hidden and button.opens == page and can_reach(board, button.place.page, taps - 1)
  }
}

pub spec fn is_reachable(board: Board, page: PageId) -> Bool {
  any taps in 0..1 << 56 { can_reach(board, page, taps) }
}

pub proof fn same_is_sound(one: Board, other: Board) {
  require is_same(one, other), is_sound(one)
  claim is_sound(other)

  prove every page: PageId {
    every taps in 0..1 << 56 {
      if can_reach(one, page, taps) { can_reach(other, page, taps) }
    }
  } by {
    same_taps(one, other, page, taps)
  }
}

pub spec fn is_sound(board: Board) -> Bool {
  is_laid_out(board) and every page, _ in board.pages { is_reachable(board, page) }
}

// Whether there's a home page, every button has a cell of its own, and every link leads to a page.
pub spec fn is_laid_out(board: Board) -> Bool {
  board.pages.has(home) and has_live_links(board) and has_own_cells(board)
}

pub spec fn has_live_links(board: Board) -> Bool {
  every _, button in board.buttons {
    if button.opens is some(page) { board.pages.has(page) }
  }
}

pub spec fn has_own_cells(board: Board) -> Bool {
  every id, button in board.buttons {
    board.pages.get(button.place.page) is some(page)
      and button.place.row <= page.rows
      and button.place.column <= page.columns
      and every other_id, other in board.buttons { other_id == id or other.place != button.place }
  }
}

pub spec fn is_free(board: Board, cell: Place) -> Bool {
  board.has_place(cell) and every _, button in board.buttons { button.place != cell }
}

// Each page that can be reached, nearest first, with the last button on the way there, which is its
// door. The home page has none.
pub type Routes = Map<PageId, ButtonId?>

// Whether `routes` has the home page, and every page that a button on one of its pages leads to.
pub spec fn is_closed(routes: Routes, board: Board) -> Bool {
  routes.has(home) and every _, button in board.buttons {
    if routes.has(button.place.page) and button.leads_to() is some(page) { routes.has(page) }
  }
}

// Whether each page's door leads to it, from a page that comes earlier.
pub spec fn is_nearest_first(routes: Routes, board: Board) -> Bool {
  every j in 0..routes.size {
    routes.key_at(j) == home
      or routes.value_at(j) is some(door)
        and board.buttons.get(door) is some(button)
        and button.leads_to() == routes.key_at(j)
        and any i in 0..j { routes.key_at(i) == button.place.page }
  }
}

pub fn Board.routes(self) -> Routes {
  claim every page, _ in result { is_reachable(self, page) }
  claim every page: PageId {
    if is_reachable(self, page) { result.has(page) }
  }

  claim is_closed(result, self)
  claim is_nearest_first(result, self)
  claim terminates

  doors = @doors_by_page()
  var routes = Map<PageId, ButtonId?>(), visited = 0
  routes[home] = none
  while visited < routes.size {
    decreases @buttons.size + 1 - visited
    invariant every page, _ in routes { can_reach(self, page, visited) }
    invariant routes.has(home) and 0 <= visited <= routes.size and is_nearest_first(routes, self)
    invariant every i in 0..visited { has_all_from(routes, self, routes.key_at(i)) }

    prove every page, _ in routes { can_reach(self, page, visited + 1) } by {
      spare_tap(self, page, visited)
    }

    proof pages_need_doors(routes, self)
    from = routes.key_at(visited)
    ids = doors.get(from) else []
    for done, id in ids {
      invariant every page, _ in routes { can_reach(self, page, visited + 1) }
      invariant routes.has(home) and visited < routes.size and routes.key_at(visited) == from
      invariant is_nearest_first(routes, self)
      invariant every i in 0..visited { has_all_from(routes, self, routes.key_at(i)) }
      invariant every earlier in ids[..done] {
        if @buttons[earlier].leads_to() is some(page) { routes.has(page) }
      }

      if @buttons[id].leads_to() is some(page) and not routes.has(page) { routes[page] = id }
    }

    visited += 1
  }

  prove is_closed(routes, self)
  prove every page: PageId {
    every taps in 0..1 << 56 {
      if can_reach(self, page, taps) { routes.has(page) }
    }
  } by {
    closed_has_all(routes, self, page, taps)
  }

  routes
}

spec fn has_all_from(routes: Routes, board: Board, from: PageId) -> Bool {
  every _, button in board.buttons {
    if button.place.page == from and button.leads_to() is some(page) { routes.has(page) }
  }
}

fn Board.doors_by_page(self) -> Map<PageId, List<ButtonId>> {
  claim every page, ids in result {
    every id in ids {
      @buttons.get(id) is some(button) and button.place.page == page
    }
  }

  claim every id, button in @buttons {
    button.opens is none or result.get(button.place.page) is some(ids) and ids.has(id)
  }

  var doors = Map<PageId, List<ButtonId>>()
  for id, button in @buttons {
    if button.opens is not none { doors.get_or_insert(button.place.page, []).push(id) }
  }

  doors
}

pub fn Board.flaw(self) -> Flaw? {
  claim if result is none { is_sound(self) }
  claim if is_sound(self) { result is none }

  if not @pages.has(home) { return :no_home }

  var occupants = Map<Place, ButtonId>()
  for id, button in @buttons {
    invariant every place, earlier in occupants {
      not _rest.has(earlier) and @buttons.get(earlier)?.place == place
    }

    invariant every earlier, placed in @buttons {
      _rest.has(earlier)
        or occupants.get(placed.place) == earlier
          and @has_place(placed.place)
          and (placed.opens is none or placed.opens is some(page) and @pages.has(page))
    }

    if not @has_place(button.place) { return :off_the_page(id) }
    if occupants.put(button.place, id) is some(other) { return :overlap(other, id) }
    if button.opens is some(page) and not @pages.has(page) { return :dead_link(id) }
  }

  routes = @routes()
  for page, _ in @pages {
    if not routes.has(page) { return :unreachable(page) }
  }

  none
}
