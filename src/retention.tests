import ./boards { home }
import ./histories
import ./repairs
import ./samples { perform, relabel, small_history, yes }
import ./stories { random_history }

fn day(number: Int) -> Moment { Moment.epoch() + 24h * number }

// One edit on each of these days.
fn edited_on(days: [Int]) -> History {
  var history = small_history(), previous = 0
  for index, number in days {
    perform(edit history, relabel(yes, "{index}"), after: 24h * (number - previous)) catch _ {
      panic("any label is allowed")
    }

    previous = number
  }

  history
}

fn expired(days: [Int], today: Int) -> Int { expired_edits(edited_on(days), day(today), 24h * 90) }

test "an episode expires once it's 90 days older than the newest edit" {
  expect expired([], 500) == 0
  expect expired([10, 11, 100], 100) == 1
  expect expired([10, 11, 100], 50_000) == 1
  expect expired_edits(edited_on([10, 11]), day(11), 0s) == 2
}

test "a burst expires whole, by its last edit" {
  var history = edited_on([10])
  perform(edit history, relabel(yes, "a"), after: 1s)
  perform(edit history, relabel(yes, "b"), after: 24h * 90 - 1s)
  expect expired_edits(history, day(200), 24h * 90) == 0
  expect expired_edits(history, day(200), 24h * 89) == 2
}

test "a clock that was wrong neither ages an episode nor keeps it forever" {
  expect expired([100, 1, 200], 200) == 1
  expect expired([100, 1, 101, 200], 200) == 3
  expect expired([150, 9000, 200], 200) == 0
  expect expired([100, 9000, 101, 200], 200) == 3
  expect expired([100, 200], 1) == 0
}

test "a board that was made while the clock was ahead can still forget" {
  history = edited_on([10, 100])
  var early = History.new(histories.Start { ..history.start, at: day(9000) })
  early.replay(history.edits)
  expect expired_edits(early, day(100), 24h * 90) == 1
}

test "forgetting twice forgets no more than once" (days: List<u8>, today: u8) {
  var history = edited_on(days.map(number => Int(number)))
  history.forget(expired_edits(history, day(today), 24h * 90))
  expect expired_edits(history, day(today), 24h * 90) == 0
}

test "after forgetting, the rest replays, and each undo has its recordings" (seed: u32, days: u8) {
  var history = random_history(seed)
  (board, fresh) = (history.board, history.fresh)
  history.forget(expired_edits(history, day(9000), 24h * (days % 20)))
  var replayed = History.new(history.start)
  replayed.replay(history.edits)
  expect replayed.board == board and replayed.fresh == fresh

  needed = needed_recordings(history)
  for span in history.episodes() {
    repaired = repairs.repair(board, history.net_change(span), home, fresh.button) catch _ {
      continue
    }

    expect repaired.buttons.values()
      .filter_map(button => button.recording)
      .all(name => needed.has(name))
  }
}
