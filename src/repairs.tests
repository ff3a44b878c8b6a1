import ./boards { Button, Page, home }
import ./histories { History, Span, Target }
import ./previews { Preview }
import ./requests { AddPage, RenamePage, Request, Swap }
import ./samples {
  add, add_page, at, boards_of, button, drinks, drinks_door, fifth, hide, link, move, no, only,
  perform, record, relabel, remove, remove_page, repaired, sixth, small_board, story, tea,
  third_page, unhide, yes,
}
import ./stories { history_of_lost_pages, random_history }

fn undone(mistake: [Request], later: [Request], overflow: PageId = home) -> Board {
  history = story(mistake, later)
  span = history.find(Target { episode: 1 }) else panic("the mistake changed something")
  board = repaired(history, [span], overflow: overflow)
  expect board.flaw() is none
  board
}

test "a moved button goes back, and keeps the label and the recording that it got since" {
  later = [relabel(tea, "chai"), record(tea, "chai, please")]
  expect undone([move(tea, at(1, 2, 2))], later) == story([], later).board
}

test "being hidden goes back or stays by itself, like any other part of a button" {
  other = each(move(tea, at(1, 2, 2)), relabel(tea, "chai"), record(tea, "chai, please"))
  expect undone([hide(tea)], [other]) == story([], [other]).board
  expect undone([other], [hide(tea)]) == story([], [hide(tea)]).board
}

test "a swap is swapped back" {
  expect undone([:swap(Swap { button: yes, other: tea })], []) == small_board()
}

test "what has been changed again since stays as it is" {
  mistake = [move(tea, at(2, 2, 2)), relabel(tea, "tee"), relabel(yes, "yez")]
  board = undone(mistake, [move(tea, at(2, 1, 2)), remove(yes)])
  expect board.buttons[tea] == button("tea", at(2, 1, 2)) and not board.buttons.has(yes)
}

test "a button whose cell has been taken comes back beside it" {
  board = undone([each(remove(tea), move(tea, at(1, 2, 2)))], [add("milk", at(2, 1, 1))])
  expect board.buttons[fifth].place == at(2, 1, 1) and board.buttons[tea].place == at(2, 1, 2)
}

test "a moved button stays where it is if its old page has gone" {
  board = undone([move(tea, at(1, 2, 2))], [remove_page(drinks)])
  expect board.buttons[tea].place == at(1, 2, 2)
}

test "a removed button comes back to the overflow page if its own has gone" {
  expect undone([remove(tea)], [remove_page(drinks)]).buttons[tea].place == at(1, 2, 1)
}

test "with no room for a removed button, nothing is undone" {
  later = [at(1, 1, 1), at(1, 2, 1), at(1, 2, 2), at(1, 2, 3)].map(place => add("new", place))
  expect undone([remove(yes)], later) fails NoRoom { button: Button { label: "yes", .. } }
  expect undone([remove(yes)], later, overflow: drinks).buttons[yes].place == at(2, 1, 2)
}

test "a removed page comes back with its buttons and its door" {
  expect undone([remove_page(drinks)], []) == small_board()
}

test "a restored button doesn't open a page that has gone" {
  board = undone([link(yes, drinks), remove(drinks_door)], [remove_page(drinks)])
  expect board.buttons[drinks_door] == button("Drinks", at(1, 1, 3))
}

test "a restored page gets a new door if its old one has been removed since" {
  // A door that speaks outlives its page.
  mistake = [record(drinks_door, "I'm thirsty"), remove_page(drinks)]
  board = undone(mistake, [remove(drinks_door)])
  expect board.buttons[fifth] == button("Drinks", at(1, 1, 3), drinks) and board.buttons.has(tea)
}

test "a restored page that another one leads to needs no door, and no room for one" {
  // The Tea page is opened from Drinks, and from the home page by a door that speaks.
  setup = [
    add_page("Tea", at(1, 2, 1)),
    link(tea, third_page),
    record(fifth, "tea, please"),
    record(drinks_door, "I'm thirsty"),
  ]

  var history = story(setup, [remove_page(third_page)])
  perform(edit history, remove_page(drinks), after: 1s)
  for id in [fifth, drinks_door] { perform(edit history, remove(id)) }
  for column in 1..=each(2, 3) { perform(edit history, add("new", at(1, 2, column))) }

  board = repaired(history, [history.episodes()[1]])
  new_doors =
    board.buttons.filter_map((id, door) => if id >= history.fresh.button { door } else { none })
  expect new_doors == [button("Drinks", at(1, 1, 3), drinks)]
}

test "a restored page needs no door if a link to it turns out to be free to go back" {
  setup = [add_page("Tea", at(1, 2, 1)), record(fifth, "tea, please"), link(yes, third_page)]
  var history = story(setup, [link(yes, drinks)])
  for request in [remove_page(third_page), add_page("Pain", at(1, 2, 2))] {
    perform(edit history, request, after: 1s)
  }

  for request in [remove(fifth), move(drinks_door, at(4, 1, 1))] { perform(edit history, request) }
  board = repaired(history, [history.episodes()[1]])
  expect board.buttons[yes].opens == third_page and not board.buttons.has(history.fresh.button)
}

test "an added page goes, unless later work depends on it" {
  mistake = [add_page("Pain", at(1, 2, 1))]
  expect undone(mistake, []) == small_board()

  later = each(
    add("head", at(3, 1, 1)),
    link(no, third_page),
    relabel(fifth, "Ouch"),
    :rename_page(RenamePage { page: third_page, name: "Ouch" }),
  )
  expect undone(mistake, [later]).pages.has(third_page)
}

test "every door on the way to later work stays" {
  mistake = [add_page("Pain", at(1, 2, 1)), add_page("Head", at(3, 1, 1)), add("oops", at(3, 2, 2))]
  board = undone(mistake, [add("eyes", at(4, 1, 1))])
  expect board.buttons.has(fifth)
    and board.buttons.has(sixth)
    and not board.buttons.has(ButtonId(7))
}

test "a link that has become the only way to a page stays, and the rest is undone" {
  board = undone([link(yes, drinks), relabel(yes, "yez")], [remove(drinks_door)])
  expect board.buttons[yes] == button("yes", at(1, 1, 1), drinks)
}

test "a link doesn't stay if a door that has to stay leads to its page too" {
  mistake = [link(yes, drinks), add_page("Pain", at(1, 2, 1))]
  board = undone(mistake, [move(drinks_door, at(3, 1, 1))])
  expect board.buttons[yes].opens is none and board.buttons[fifth].opens == third_page
}

test "a door doesn't go back behind itself" {
  later = [move(fifth, at(1, 2, 1)), move(drinks_door, at(3, 1, 1))]
  history = story([add_page("Pain", at(2, 2, 2))], later)
  expect repaired(history, [history.episodes()[1]]) == history.board
}

test "an unhidden door stays visible just if it has become the only way to its page" {
  loss = each(hide(drinks_door), remove(drinks_door), relabel(no, "nein"))
  var history = story([link(yes, drinks), hide(yes)], [unhide(yes)])
  perform(edit history, relabel(yes, "yez"), after: 1s)
  perform(edit history, loss)
  board = Preview.of(history, only(2), home).repaired
  expect board.flaw() is none and board.buttons[yes].label == "yes"
  expect board.buttons[yes].hidden == (loss is :relabel(_))
}

test "a link stays if the page's other door has been hidden since" {
  expect undone([link(yes, drinks)], [hide(drinks_door)]).buttons[yes].opens == drinks
}

test "a restored page whose door comes back hidden gets a new one, where the visible one was" {
  setup = [link(no, drinks), record(no, "I'm thirsty"), hide(drinks_door)]
  history = story(setup, [remove_page(drinks), remove(no)])
  board = Preview.of(history, only(2), home).repaired
  expect board.buttons[drinks_door].hidden and board.buttons[drinks_door].opens == drinks
  expect board.buttons[fifth] == button("Drinks", at(1, 1, 2), drinks)
}

test "a restored page whose door has been hidden since gets a new one, and the old stays hidden" {
  history = story([record(drinks_door, "I'm thirsty")], [remove_page(drinks), hide(drinks_door)])
  board = Preview.of(history, only(2), home).repaired
  expect board.buttons[drinks_door].hidden and board.buttons[drinks_door].opens == drinks
  expect board.buttons[fifth] == button("Drinks", at(1, 2, 3), drinks)
}

fn add_roomy_page(door: Place) -> Request {
  :add_page(AddPage { name: "page", door, rows: 3, columns: 3 })
}

// If held doors were loosened in the order in which they were pinned, page 3 would stay instead.
test "the order in which held doors are loosened decides which added page goes" {
  doors = [at(2, 2, 2), at(3, 3, 3), at(2, 2, 1), at(4, 1, 1), at(5, 2, 3), at(5, 2, 2)]
  later = [
    move(fifth, at(1, 2, 2)),
    add("word", at(6, 1, 3)),
    add("word", at(2, 2, 2)),
    move(ButtonId(7), at(3, 3, 1)),
    move(ButtonId(9), at(2, 1, 2)),
    move(sixth, at(7, 3, 2)),
    add("word", at(2, 2, 1)),
    move(ButtonId(8), at(7, 2, 1)),
    move(fifth, at(4, 1, 1)),
  ]

  history = story(doors.map(door => add_roomy_page(door)), later)
  slips = [(0, 5), (6, 7), (9, 12), (13, 15)].map(((first, end)) => Span { first, end })
  pages = repaired(history, slips).pages
  expect pages.has(PageId(7)) and not pages.has(third_page)
}

// What the board would be if the episode had never happened. It's none if a later edit no longer
// fits without it, or if the result isn't fit to use.
fn replayed_without(history: History, span: Span) -> Board? {
  var board = copy history.start.board
  for position, change in history.edits {
    if span.first <= position < span.end { continue }
    if not change.delta.fits(board) { return none }
    change.delta.apply_to(edit board)
  }

  if board.flaw() is none { board } else { none }
}

// Undoes each episode of a random history in turn.
fn check_every_undo(history: History) {
  for span in history.episodes() {
    expected = replayed_without(history, span)
    board = repaired(history, [span]) catch _ {
      expect expected is none
      continue
    }

    expect board.flaw() is none
    if expected is some(model) { expect board == model }

    edits = history.edits[span.first..span.end]
    for id, was in history.board.buttons {
      changes = edits.filter_map(made => made.delta.buttons.get(id))
      if changes.is_empty() { expect board.buttons.get(id) == was }
      if changes.all(change => change.before?.place == change.after?.place) {
        expect board.buttons.get(id)?.place == was.place
      }
    }
  }
}

test "any undo leaves a sound board, and where it can, the one that would have been" (seed: u32) {
  hiding = each(false, true)
  check_every_undo(random_history(seed, hiding))
}

test "undos in 5,000 fixed histories leave sound boards, and where they can, the exact ones" {
  set_time_limit(120s)
  hiding = each(false, true)
  for seed in 0..5000 { check_every_undo(random_history(u32(seed), hiding)) }
}

test "with a roomy overflow page, an undo brings back all that has stayed away" (seed: u32) {
  var history = random_history(seed, hiding: each(false, true))
  (episodes, spare) = (history.episodes(), history.fresh.page)
  var roomy = copy history.board
  roomy.pages[spare] = Page { name: "Spare", rows: 20, columns: 20 }

  // The way to it is from a new row of the home page.
  roomy.pages[home].rows = 3
  roomy.buttons[ButtonId(0)] = button("Spare", at(1, 3, 1), spare)
  history.replay([history.edit_to(roomy, :helper, Moment.epoch()) else panic("it changes")])

  boards = boards_of(history)
  for span in episodes {
    (made, since) = (history.net_change(span), boards[span.end..])
    board = repaired(history, [span], overflow: spare)
    expect board.flaw() is none
    for id, change in made.buttons {
      if change.after is not none { continue }
      has_stayed_away = since.all(later => not later.buttons.has(id))
      expect board.buttons.has(id) == (has_stayed_away or roomy.buttons.has(id))
    }

    for id, change in made.pages {
      if change.after is not none { continue }
      has_stayed_away = since.all(later => not later.pages.has(id))
      expect board.pages.has(id) == (has_stayed_away or roomy.pages.has(id))
    }
  }
}

// Returns how many doors the undos of its episodes added.
fn check_new_doors(history: History) -> Int {
  var count = 0
  for span in history.episodes() {
    board = repaired(history, [span]) catch _ { continue }

    for door in board.buttons.keys().filter(id => id >= history.fresh.button) {
      var without = copy board
      without.buttons.swap_remove(door)
      expect without.flaw() is some(:unreachable(_))
      count += 1
    }
  }

  count
}

test "an undo adds a door only if a page would be cut off without it" (seed: u32) {
  hiding = each(false, true)
  for history in [random_history(seed, hiding), history_of_lost_pages(seed, hiding)] {
    _ = check_new_doors(history)
  }
}

test "undos in 5,000 fixed histories that lose pages add only doors that are needed" {
  set_time_limit(120s)
  hiding = each(false, true)
  histories = List.filled_by(5000, seed => history_of_lost_pages(u32(seed), hiding))
  expect histories.sum(history => check_new_doors(history)) >= 1000
}
