// Facts about which pages can be reached.
part of boards

proof fn spare_tap(board: Board, page: PageId, taps: Int) {
  claim if can_reach(board, page, taps) { can_reach(board, page, taps + 1) }
  decreases taps

  if taps > 0 {
    prove every _, button in board.buttons {
      if can_reach(board, button.place.page, taps - 1) { can_reach(board, button.place.page, taps) }
    } by {
      spare_tap(board, button.place.page, taps - 1)
    }
  }
}

proof fn same_taps(one: Board, other: Board, page: PageId, taps: Int) {
  require is_same(one, other)
  claim if can_reach(one, page, taps) { can_reach(other, page, taps) }
  decreases taps

  if taps > 0 {
    prove every id, button in one.buttons {
      if can_reach(one, button.place.page, taps - 1) {
        other.buttons.get(id) == button and can_reach(other, button.place.page, taps - 1)
      }
    } by {
      same_taps(one, other, button.place.page, taps - 1)
    }
  }
}

proof fn pages_need_doors(routes: Routes, board: Board) {
  require is_nearest_first(routes, board)
  claim routes.size <= board.buttons.size + 1

  opened = [some(home)] + board.buttons.entry_list().map(entry => entry.value.opens)
  pigeonhole(routes.entry_list(), entry => some(entry.key), opened)
}

proof fn closed_has_all(routes: Routes, board: Board, page: PageId, taps: Int) {
  require is_closed(routes, board)
  claim if can_reach(board, page, taps) { routes.has(page) }
  decreases taps

  if taps > 0 {
    prove every _, button in board.buttons {
      if can_reach(board, button.place.page, taps - 1) { routes.has(button.place.page) }
    } by {
      closed_has_all(routes, board, button.place.page, taps - 1)
    }
  }
}
