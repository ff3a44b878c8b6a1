import ./boards { PageId }
import ./requests { RenamePage, Request, Swap }
import ./samples {
  add, add_page, at, button, drinks, drinks_door, fifth, hide, link, move, no, perform, record,
  relabel, remove, remove_page, repaired, small_board, story, tea, unhide, yes,
}
import ./stories { random_history, random_slips }

// What the first versions would have reversed. They brought back even what had been back since, and
// kept no more of a mistake than this.
pub fn first_versions_mistake(history: History, span: Span) -> Mistake {
  made = history.net_change(span)
  standing = still_standing(made, span.end, history.board, history.board, Removals {})
  doors = made.buttons.filter_map((_, change) => Door {
    page: try change.before?.opens,
    place: try change.before?.place,
  })

  Mistake { pages: standing.pages, buttons: standing.buttons, old_doors: doors }
}

// The board after these edits, with the first, the third and so on undone as slips.
fn without_odd_edits(edits: [Request]) -> Board {
  spans = List.filled_by(edits.size.ceil_div(2), i => Span { first: 2 * i, end: 2 * i + 1 })
  repaired(story([], edits), spans)
}

test "a cell that a button only passed through doesn't matter" {
  (other, milk) = (relabel(yes, "ja"), add("milk", at(2, 1, 2)))
  edits = [move(tea, at(2, 1, 2)), other, move(tea, at(2, 2, 2)), milk]
  expect without_odd_edits(edits) == story([], [other, milk]).board
}

test "a button that slipped, was recorded anew and was removed returns with that recording" {
  anew = record(tea, "tea, please")
  expect without_odd_edits([move(tea, at(2, 2, 2)), anew, remove(tea)]) == story([], [anew]).board
}

test "a button that's hidden or unhidden between two slips stays so" {
  slipped = move(tea, at(2, 2, 2))
  expect without_odd_edits([slipped, hide(tea), remove(tea)]) == story([], [hide(tea)]).board
  expect without_odd_edits([hide(tea), unhide(tea), hide(tea)]) == small_board()
}

test "a deliberate move between two slips stands" {
  edits = [move(tea, at(2, 1, 2)), move(tea, at(2, 2, 1)), move(tea, at(2, 2, 2))]
  expect without_odd_edits(edits).buttons[tea].place == at(2, 2, 1)
}

test "a lack of room halfway doesn't matter" {
  filling = [at(1, 2, 1), at(1, 2, 2), at(1, 2, 3)].map(place => add("new", place))
  history = story([], [add("zz", at(1, 2, 1)), relabel(no, "nein"), remove(fifth)] + filling)
  expect repaired(history, [Span { first: 0, end: 1 }, Span { first: 2, end: 3 }]) == history.board
}

test "of two buttons that left a cell, the one that was put there between the slips gets it" {
  (first, second) = each((yes, no), (no, yes))
  cell = small_board().buttons[first].place
  slip = each(move(second, at(2, 2, 2)), remove(second))
  board = without_odd_edits([move(first, at(2, 2, 1)), move(second, cell), slip])
  expect board.buttons[second].place == cell
  expect board.buttons[first].place == small_board().buttons[second].place
}

test "a button that a slip put back yields its cell to one that had it since, if it can move" {
  swap = Request.swap(Swap { button: tea, other: fifth })
  edits = [move(tea, at(1, 2, 2)), add("milk", at(2, 1, 1)), swap]
  board = without_odd_edits(edits)
  expect board.buttons[fifth].place == at(2, 1, 1) and board.buttons[tea].place == at(2, 1, 2)

  filling = [at(2, 1, 2), at(2, 2, 1), at(2, 2, 2)].map(place => add("new", place))
  history = story([], edits + filling)
  expect repaired(history, [Span { first: 0, end: 1 }, Span { first: 2, end: 3 }]) == history.board
}

const pain = PageId(3)

test "an added page that's in use stays with its door, as they were before the newer slips" {
  work = [add_page("Pain", at(1, 2, 1)), add("head", at(3, 1, 1))]
  slip = each(
    move(fifth, at(1, 2, 3)),
    record(fifth, "crackle"),
    :rename_page(RenamePage { page: pain, name: "zz" }),
  )
  expect without_odd_edits(work + [slip]) == story([], work).board
}

test "a door that has to stay goes back from another page, or beside its cell if that's taken" {
  edits = [add_page("Pain", at(1, 2, 1)), add("head", at(3, 1, 1)), move(fifth, at(2, 2, 2))]
  expect without_odd_edits(edits).buttons[fifth].place == at(1, 2, 1)
  expect without_odd_edits(edits + [add("milk", at(1, 2, 1))]).buttons[fifth].place == at(1, 2, 2)

  var linked = story([], [add_page("Pain", at(1, 2, 1)), link(yes, pain)])
  perform(edit linked, move(yes, at(2, 2, 2)), after: 1s)
  perform(edit linked, remove(fifth))
  expect repaired(linked, [Span { first: 1, end: 3 }]).buttons[yes]
    == button("yes", at(1, 1, 1), pain)
}

test "a door that has to stay doesn't go back to a page that's behind it, or goes with the slips" {
  (slip, work, drag) =
    (add_page("Pain", at(2, 2, 2)), add("head", at(3, 1, 1)), move(fifth, at(1, 2, 1)))
  board = without_odd_edits([slip, work, drag, move(drinks_door, at(3, 2, 2))])
  expect board.buttons[fifth].place == at(1, 2, 1)

  slips = [add_page("Pain", at(1, 2, 1)), add_page("Head", at(3, 1, 1))]
  history = story(slips, [add("eyes", at(4, 1, 1)), move(ButtonId(6), at(1, 2, 3))])
  without_pain = repaired(history, [Span { first: 0, end: 2 }, Span { first: 3, end: 4 }])
  expect without_pain.buttons[ButtonId(6)].place == at(1, 2, 3) and not without_pain.pages.has(pain)
}

test "the cell that a kept door leaves when it goes back is room for a removed button" {
  var history = story([add_page("Food", at(1, 2, 1))], [add_page("Pain", at(3, 1, 1))])
  full = [at(1, 2, 2), at(1, 2, 3), at(2, 1, 2), at(2, 2, 1), at(2, 2, 2), at(4, 1, 1)]
  for place in full { perform(edit history, add("word", place)) }
  for request in [remove(tea), move(ButtonId(6), at(2, 1, 1))] { perform(edit history, request) }
  board = repaired(history, [Span { first: 1, end: 2 }, Span { first: 8, end: 10 }])
  expect board.buttons[tea].place == at(2, 1, 1) and board.buttons[ButtonId(6)].place == at(3, 1, 1)
}

test "a page that one slip added and another removed comes back if work between them uses it" {
  (slip, removal) = (add_page("Pain", at(1, 2, 1)), remove_page(pain))
  board = without_odd_edits([slip, add("head", at(3, 1, 1)), removal])
  expect board.buttons[ButtonId(6)] == button("head", at(3, 1, 1))
  expect board.buttons[ButtonId(7)] == button("Pain", at(1, 2, 1), pain)

  other = relabel(no, "nein")
  expect without_odd_edits([slip, other, removal]) == story([], [other]).board
}

test "a page that comes back for work between slips keeps its way through another added page" {
  inner = PageId(4)
  slip = [add_page("Pain", at(1, 2, 1)), add_page("Head", at(3, 2, 2))]
  var history = story(slip, [add("eyes", at(4, 1, 1))])
  for page in [inner, pain][..each(1, 2)] { perform(edit history, remove_page(page)) }
  board = repaired(history, [Span { first: 0, end: 2 }, Span { first: 3, end: history.edits.size }])
  expect board.buttons.values().has(button("Pain", at(1, 2, 1), pain))
  expect board.buttons.values().has(button("Head", at(3, 2, 2), inner))
}

test "a new door goes where an old one was before it slipped, unless it was moved on purpose" {
  (between, expected) =
    each((relabel(no, "nein"), at(1, 1, 3)), (move(drinks_door, at(1, 2, 1)), at(1, 2, 1)))
  edits = [move(drinks_door, at(1, 2, 3)), between, remove_page(drinks), remove(drinks_door)]
  history = story([record(drinks_door, "I'm thirsty")], edits)
  board = repaired(history, [Span { first: 1, end: 2 }, Span { first: 3, end: 4 }])
  expect board.buttons[fifth] == button("Drinks", expected, drinks)
}

// What the board would be if the slips had never happened. It's none if another edit has touched
// what they changed, or if the result isn't fit to use.
fn without_untouched_slips(history: History, spans: [Span]) -> Board? {
  var board = copy history.start.board, pages = Set<PageId>(), buttons = Set<ButtonId>()
  for position, change in history.edits {
    if spans.any(span => span.first <= position < span.end) {
      pages.extend(change.delta.pages.keys())
      buttons.extend(change.delta.buttons.keys())
      continue
    }

    if change.delta.pages.any((id, _) => pages.has(id))
        or change.delta.buttons.any((id, _) => buttons.has(id)) {
      return none
    }

    change.delta.apply_to(edit board)
  }

  if board.flaw() is none { board } else { none }
}

test "if no other edit touched the slips' work or is in the way, it's as if they never happened" {
  set_time_limit(120s)
  hiding = each(false, true)
  var compared = 0
  for seed in 0..10000 {
    history = random_history(u32(seed), hiding)
    for spans in random_slips(history, u32(seed)) {
      expected = without_untouched_slips(history, spans) else continue
      expect repaired(history, spans) == expected
      if spans.size > 1 { compared += 1 }
    }
  }

  expect compared >= 1000
}

test "a button that's left keeps its cell, and a door that's left away is replaced" {
  swap = story([:swap(Swap { button: yes, other: tea })], [])
  whole = [Span { first: 0, end: 1 }]
  board = repaired(swap, whole, leave: Set.of([tea]))
  expect board.buttons[tea].place == at(1, 1, 1) and board.buttons[yes].place == at(1, 2, 1)

  restored = repaired(story([remove_page(drinks)], []), whole, leave: Set.of([drinks_door]))
  expect restored.buttons[fifth] == button("Drinks", at(1, 2, 1), drinks)
  expect restored.buttons.has(tea) and not restored.buttons.has(drinks_door)
}
