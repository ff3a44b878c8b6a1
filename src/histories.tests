import ./samples {
  add, at, drinks_door, move, no, perform, relabel, remove, small_history, tea, yes,
}

fn episode_numbers(history: History) -> List<Int> { history.edits.map(change => change.episode) }

test "edits are one episode until there's a pause of two minutes" {
  var history = small_history()
  perform(edit history, relabel(yes, "a"))
  perform(edit history, relabel(yes, "b"), after: 119s)
  perform(edit history, relabel(yes, "c"), after: 119s)
  perform(edit history, relabel(yes, "d"), after: 120s)
  expect episode_numbers(history) == [1, 1, 1, 2]
  expect history.episodes() == [Span { first: 0, end: 3 }, Span { first: 3, end: 4 }]
}

test "another author, an undo or a clock that went back starts an episode" {
  var history = small_history()
  (first, second) = (Target { episode: 1 }, Target { episode: 2 })
  undo = each(Author.undo(first), Author.undo_list([first, second]))
  perform(edit history, relabel(yes, "a"))
  perform(edit history, relabel(yes, "b"), after: -1s)
  perform(edit history, relabel(yes, "c"), after: 0s, by: :helper)
  perform(edit history, relabel(yes, "d"), after: 0s, by: undo)
  perform(edit history, relabel(yes, "e"), after: 0s, by: undo)
  expect episode_numbers(history) == [1, 2, 3, 4, 5]
}

test "an edit that changes nothing isn't kept" {
  var history = small_history()
  perform(edit history, relabel(yes, "yes"))
  expect history.edits.is_empty()
}

test "an edit that would spoil the board is refused, and leaves no trace" {
  var history = small_history()
  expect perform(edit history, move(yes, at(1, 1, 2))) fails Flaw.overlap(_, _)
  expect perform(edit history, remove(drinks_door)) fails Flaw.unreachable(_)
  expect history.edits.is_empty() and history.board == small_history().board
}

test "an edit can't be replayed twice, or after a missing episode" {
  var history = small_history(), other = small_history()
  for id in [yes, no] { perform(edit history, relabel(id, "x")) }
  expect other.replay([history.edits[0], history.edits[0]]) fails Misfit { position: 1 }
  expect other.replay([history.edits[1]]) fails Misfit { position: 0 }
}

test "a history isn't forgotten up to a board that couldn't be read back" {
  var history = small_history(), spoiled = copy history.board
  spoiled.buttons.swap_remove(drinks_door)
  deltas = [Delta.between(history.board, spoiled), Delta.between(spoiled, history.board)]
  history.replay(List.filled_by(2, i => Edit {
    episode: i + 1,
    at: Moment.epoch(),
    by: :helper,
    delta: deltas[i],
  }))

  expect history.forget(1) fails Flaw.unreachable(_)
  expect history.edits.size == 2 and history.start == small_history().start
}

test "new numbers are above those on the starting board, whatever the journal says" {
  history = History.new(Start { ..small_history().start, fresh: FreshIds {} })
  expect history.fresh == small_history().fresh
}

test "a removed button's number isn't used again" {
  var history = small_history()
  perform(edit history, add("milk", at(2, 2, 2)))
  perform(edit history, remove(ButtonId(5)))
  perform(edit history, add("juice", at(2, 2, 2)))
  expect history.board.buttons[ButtonId(6)].label == "juice"
}

test "a target is an episode, or one of its edits" {
  var history = small_history()
  perform(edit history, relabel(yes, "a"))
  perform(edit history, relabel(no, "b"))
  perform(edit history, remove(tea), after: 1s)
  expect history.find(Target { episode: 2 }) == Span { first: 1, end: 3 }
  expect history.find(Target { episode: 2, step: 2 }) == Span { first: 2, end: 3 }
  expect history.find(Target { episode: 2, step: each(0, 3) }) is none
  expect history.find(Target { episode: each(0, 3) }) is none
  expect history.net_change(Span { first: 1, end: 3 }).buttons.keys() == [no, tea]
}
