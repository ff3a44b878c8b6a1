import ./boards { home }
import ./histories { Target }
import ./requests { RenamePage, Request, Swap }
import ./samples {
  add, add_page, at, button, drinks, drinks_door, link, move, no, record, relabel, remove,
  remove_page, small_board, story, tea, yes,
}

const fifth = ButtonId(5)
const sixth = ButtonId(6)
const third_page = PageId(3)

fn undone(mistake: [Request], later: [Request], overflow: PageId = home) -> Board {
  history = story(mistake, later)
  span = history.find(Target { episode: 1 }) else panic("the mistake changed something")
  board = repair(history.board, history.net_change(span), overflow, history.fresh.button)
  expect board.flaw() is none
  board
}

test "a moved button goes back, and keeps the label and the recording that it got since" {
  later = [relabel(tea, "chai"), record(tea, "chai, please")]
  expect undone([move(tea, at(1, 2, 2))], later) == story([], later).board
}

test "a swap is swapped back" {
  expect undone([:swap(Swap { button: yes, other: tea })], []) == small_board()
}

test "what has been changed again since stays as it is" {
  mistake = [move(tea, at(2, 2, 2)), relabel(tea, "tee"), relabel(yes, "yez")]
  board = undone(mistake, [move(tea, at(2, 1, 2)), remove(yes)])
  expect board.buttons[tea] == button("tea", at(2, 1, 2)) and not board.buttons.has(yes)
}

test "a button whose cell has been taken comes back beside it" {
  board = undone([each(remove(tea), move(tea, at(1, 2, 2)))], [add("milk", at(2, 1, 1))])
  expect board.buttons[fifth].place == at(2, 1, 1) and board.buttons[tea].place == at(2, 1, 2)
}

test "a moved button stays where it is if its old page has gone" {
  board = undone([move(tea, at(1, 2, 2))], [remove_page(drinks)])
  expect board.buttons[tea].place == at(1, 2, 2)
}

test "a removed button comes back to the overflow page if its own has gone" {
  expect undone([remove(tea)], [remove_page(drinks)]).buttons[tea].place == at(1, 2, 1)
}

test "with no room for a removed button, nothing is undone" {
  later = [at(1, 1, 1), at(1, 2, 1), at(1, 2, 2), at(1, 2, 3)].map(place => add("new", place))
  expect undone([remove(yes)], later) fails NoRoom { button: Button { label: "yes", .. } }
  expect undone([remove(yes)], later, overflow: drinks).buttons[yes].place == at(2, 1, 2)
}

test "a removed page comes back with its buttons and its door" {
  expect undone([remove_page(drinks)], []) == small_board()
}

test "a restored button doesn't open a page that has gone" {
  board = undone([link(yes, drinks), remove(drinks_door)], [remove_page(drinks)])
  expect board.buttons[drinks_door] == button("Drinks", at(1, 1, 3))
}

test "a restored page gets a new door if its old one has been removed since" {
  // A door that speaks outlives its page.
  mistake = [record(drinks_door, "I'm thirsty"), remove_page(drinks)]
  board = undone(mistake, [remove(drinks_door)])
  expect board.buttons[fifth] == button("Drinks", at(1, 1, 3), drinks) and board.buttons.has(tea)
}

test "an added page goes, unless later work depends on it" {
  mistake = [add_page("Pain", at(1, 2, 1))]
  expect undone(mistake, []) == small_board()

  later = each(
    add("head", at(3, 1, 1)),
    link(no, third_page),
    relabel(fifth, "Ouch"),
    :rename_page(RenamePage { page: third_page, name: "Ouch" }),
  )
  expect undone(mistake, [later]).pages.has(third_page)
}

test "every door on the way to later work stays" {
  mistake = [add_page("Pain", at(1, 2, 1)), add_page("Head", at(3, 1, 1)), add("oops", at(3, 2, 2))]
  board = undone(mistake, [add("eyes", at(4, 1, 1))])
  expect board.buttons.has(fifth)
    and board.buttons.has(sixth)
    and not board.buttons.has(ButtonId(7))
}

test "a link that has become the only way to a page stays, and the rest is undone" {
  board = undone([link(yes, drinks), relabel(yes, "yez")], [remove(drinks_door)])
  expect board.buttons[yes] == button("yes", at(1, 1, 1), drinks)
}

test "a door doesn't go back behind itself" {
  later = [move(fifth, at(1, 2, 1)), move(drinks_door, at(3, 1, 1))]
  history = story([add_page("Pain", at(2, 2, 2))], later)
  expect repair(history.board, history.edits[1].delta, home, sixth) == history.board
}
