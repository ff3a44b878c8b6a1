import ./samples {
  at, button, drinks, drinks_door, hide, link, move, no, record, relabel, small_board, story, tea,
  unhide, yes,
}

const fresh = FreshIds { page: PageId(7), button: ButtonId(8) }

fn applied(request: Request) -> Board { request.applied_to(small_board(), fresh) }

test "a swap exchanges two buttons' cells, even across pages" {
  board = applied(:swap(Swap { button: yes, other: tea }))
  expect board.buttons[yes].place == at(2, 1, 1) and board.buttons[tea].place == at(1, 1, 1)
  expect applied(:swap(Swap { button: yes, other: yes })) == small_board()
}

test "a new page comes with a button that opens it" {
  board = applied(:add_page(AddPage { name: "Family", door: at(1, 2, 1), rows: 5 }))
  expect board.pages[PageId(7)] == Page { name: "Family", rows: 5, columns: 3 }
  expect board.buttons[ButtonId(8)] == button("Family", at(1, 2, 1), PageId(7))
}

test "a recording is named by its sound" {
  board = applied(:record(Record { button: tea, sound: copy "abc".bytes }))
  expect board.buttons[tea].recording
    == "ba7816bf8f01cfea414140de5dae2223b00361a396177a9cb410ff61f20015ad"
}

test "removing a page removes its buttons and its silent doors, and a door that speaks stays" {
  var board = applied(:record(Record { button: no, sound: [1] }))
  board.buttons[no].opens = drinks
  board = Request.remove_page(RemovePage { page: drinks }).applied_to(board, fresh)
  expect not board.buttons.has(tea) and not board.buttons.has(drinks_door)
  expect board.buttons[no].opens is none and board.flaw() is none
}

test "a hidden button is edited like any other, and stays hidden" {
  request = each(
    move(no, at(2, 2, 2)),
    :swap(Swap { button: tea, other: no }),
    relabel(no, "never"),
    :picture(SetPicture { button: no, picture: "cross" }),
    record(no, "never"),
    link(no, none),
    samples.remove_page(drinks),
  )

  setup = [record(no, "no"), link(no, drinks)]
  var expected = story(setup, [request]).board
  expect story(setup, [hide(no), request, unhide(no)]).board == expected
  expected.buttons[no].hidden = true
  expect story(setup, [hide(no), request]).board == expected
}

test "requests that name nothing, or make no sense, are refused" {
  missing = ButtonId(9)
  expect applied(:move(Move { button: missing, to: at(1, 2, 1) })) fails :no_button(_)
  expect applied(:swap(Swap { button: yes, other: missing })) fails :no_button(_)
  expect applied(:remove(Remove { button: missing })) fails :no_button(_)
  expect applied(each(hide(missing), unhide(missing))) fails :no_button(_)
  expect applied(:rename_page(RenamePage { page: PageId(9), name: "x" })) fails :no_page(_)
  expect applied(:remove_page(RemovePage { page: PageId(9) })) fails :no_page(_)
  expect applied(:remove_page(RemovePage { page: home })) fails :removes_home
  expect applied(:record(Record { button: tea, sound: some([]) })) fails :empty_sound
}
