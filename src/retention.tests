import random
import ./histories
import ./samples { perform, relabel, repaired, small_history, yes }
import ./stories { random_history }

fn day(number: Int) -> Moment { Moment.epoch() + 24h * number }

// One edit on each of these days.
fn edited_on(days: [Int]) -> History {
  var history = small_history(), previous = 0
  for index, number in days {
    perform(edit history, relabel(yes, "{index}"), after: 24h * (number - previous)) catch _ {
      panic("any label is allowed")
    }

    previous = number
  }

  history
}

fn expired(days: [Int], today: Int) -> Int { expired_edits(edited_on(days), day(today), 24h * 90) }

test "an episode expires once it's 90 days older than the newest edit" {
  expect expired([], 500) == 0
  expect expired([10, 11, 40, 70, 100], 100) == 1
  expect expired([10, 11, 40, 70, 100], 50_000) == 1
  expect expired([10, 11, 100], 100) == 0
  expect expired_edits(edited_on([10, 11]), day(11), 0s) == 2
}

test "a burst expires whole, by its last edit" {
  var history = edited_on([10])
  perform(edit history, relabel(yes, "a"), after: 1s)
  perform(edit history, relabel(yes, "b"), after: 24h * 30 - 1s)
  expect expired_edits(history, day(200), 24h * 30) == 0
  expect expired_edits(history, day(200), 24h * 29) == 2
}

test "a clock that was wrong neither ages an episode nor keeps it forever" {
  expect expired([100, 1, 140, 170, 200], 200) == 1
  expect expired([100, 1, 101, 140, 170, 200], 200) == 3
  expect expired([150, 9000, 170, 185, 200], 200) == 0
  expect expired([100, 9000, 101, 140, 170, 200], 200) == 3
  expect expired([100, 140, 170, 200], 1) == 0
}

test "a board that was made while the clock was ahead can still forget" {
  history = edited_on([10, 40, 70, 100])
  var early = History.new(histories.Start { ..history.start, at: day(9000) })
  early.replay(history.edits)
  expect expired_edits(early, day(100), 24h * 90) == 1
}

// Edits that are up to 255 days apart, in either direction, or that are in one burst.
fn edited_by_any_clock(seed: u32) -> History {
  var rng = random.new(seed), history = small_history()
  for index in 0..rng.below(20) {
    pause = match rng.below(6) {
      0 | 1 => 1m
      2 | 3 => 24h * rng.below(35)
      4 => 24h * rng.below(256)
      else => -24h * rng.below(256)
    }

    perform(edit history, relabel(yes, "{index}"), after: pause) catch _ {
      panic("any label is allowed")
    }
  }

  history
}

// A plain model, from README.md and NOTES.md. It's none for an edit whose date isn't believed.
fn age_of(history: History, position: Int, now: Moment) -> Duration? {
  dates = [history.start.at] + history.edits.map(change => change.at)
  believed = List.filled_by(dates.size, i => i).filter(i => {
    dates[i] <= now and dates[..i].all(earlier => earlier <= dates[i] or earlier > now)
  })

  from = believed[try believed.find(position + 1)..]
  var age = 0s
  for i in 1..from.size { age += min(dates[from[i]] - dates[from[i - 1]], 30 * 24h) }
  age
}

// What expired when every pause counted in full.
fn expired_by_calendar(history: History, now: Moment, keep: Duration) -> Int {
  newest = history.edits.map(change => change.at).filter(at => at <= now).max() else return 0
  var count = 0, latest = history.start.at
  for span in history.episodes() {
    ended = history.edits[span.end - 1].at
    if not latest <= ended <= now { continue }
    if newest - ended < keep { break }
    (count, latest) = (span.end, ended)
  }

  count
}

test "whatever the clock does, a pause counts as 30 days at most, and nothing goes sooner" {
  for seed in 0..3000 {
    history = edited_by_any_clock(u32(seed))
    for now in [day(100), day(9000), max(day(0), (history.edits.last()?.at else day(0)) - 30s)] {
      for keep in [0s, 1m, 30 * 24h, 30 * 24h + 1m, 90 * 24h] {
        old_enough = history.episodes().filter(span => {
          age_of(history, span.end - 1, now) is some(age) and age >= keep
        })

        count = expired_edits(history, now, keep)
        expect count == (old_enough.last()?.end else 0)
        expect count <= expired_by_calendar(history, now, keep)
      }
    }
  }
}

test "forgetting twice forgets no more than once" (days: List<u8>, today: u8) {
  var history = edited_on(days.map(number => Int(number)))
  history.forget(expired_edits(history, day(today), 24h * 90))
  expect expired_edits(history, day(today), 24h * 90) == 0
}

test "after forgetting, the rest replays, and each undo has its recordings" (seed: u32, days: u8) {
  var history = random_history(seed)
  (board, fresh) = (history.board, history.fresh)
  history.forget(expired_edits(history, day(9000), 24h * (days % 20)))
  var replayed = History.new(history.start)
  replayed.replay(history.edits)
  expect replayed.board == board and replayed.fresh == fresh

  needed = needed_recordings(history)
  for span in history.episodes() {
    undone = repaired(history, [span]) catch _ { continue }
    expect undone.buttons.values()
      .filter_map(button => button.recording)
      .all(name => needed.has(name))
  }
}
