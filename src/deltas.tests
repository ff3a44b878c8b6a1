import ./samples { at, button, drinks, no, small_board, tea, yes }

type Touch = move_yes | rename_page | drop_tea | add_milk | put_all_back

fn touched(take board: Board, touch: Touch) -> Board {
  match touch {
    :move_yes => board.buttons[yes].place.row = 3 - board.buttons[yes].place.row
    :rename_page => board.pages[drinks].name = "Cups"
    :drop_tea => _ = board.buttons.swap_remove(tea)
    :add_milk => board.buttons[ButtonId(5)] = button("milk", at(2, 2, 2))
    :put_all_back => return small_board()
  }

  board
}

test "deltas replay each step, and add up to the difference between the two ends" (
  touches: List<Touch>,
) {
  var board = small_board(), net = Delta {}
  for touch in touches {
    next = touched(board, touch)
    delta = Delta.between(board, next)
    expect delta.fits(board) and delta.is_empty() == (board == next)
    delta.apply_to(edit board)
    expect board == next
    net.extend(delta)
  }

  expect net == Delta.between(small_board(), board)
}

test "a delta holds only what changed, and doesn't fit a board where that's different" {
  moved = touched(small_board(), :move_yes)
  delta = Delta.between(small_board(), moved)
  expect delta.buttons.has(yes) and not delta.buttons.has(no) and delta.pages.is_empty()
  expect not delta.fits(moved)
}
