// Decides which episodes can be forgotten, and which recordings are still needed.
import ./boards { Board, ButtonId }
import ./deltas { Delta }
import ./histories { Edit, History }

// A longer pause can't be told from a clock that has jumped ahead, so it counts as this much.
const longest_pause = 30 * 24h

// Returns how many of the oldest edits can be forgotten. It's always whole episodes.
//
// Age is counted back from the newest edit, and not from `now`, so a board that's left alone loses
// nothing more. An episode whose date isn't believed waits until a later one is old enough.
pub fn expired_edits(history: History, now: Moment, keep: Duration) -> Size {
  claim result <= history.edits.size
  claim if 0 < result < history.edits.size {
    history.edits[result - 1].episode != history.edits[result].episode
  }

  // The last one to go is at least `keep` old.
  claim if result > 0 { now - history.edits[result - 1].at >= keep }

  // Whatever the clock does, each edit that's kept has added at most 30 days to that age.
  claim if result > 0 {
    keep.micros() <= (history.edits.size - result) * (30 * 24h).micros()
  }

  is_believed = believed_dates(history, now)
  var age = 0s, next: Moment? = none
  for position, made in reverse history.edits {
    invariant if next is some(later) {
      age <= now - later
        and age.micros() <= (history.edits.size - position - 1) * longest_pause.micros()
    } else {
      age == 0s
    }

    if not is_believed[position] { continue }
    if next is some(later) { age += min(later - made.at, longest_pause) }
    next = made.at
    ends_episode = history.edits.get(position + 1)?.episode != made.episode
    if ends_episode and age >= keep { return position + 1 }
  }

  0
}

// Whether each edit's date is believed. A tablet's clock can be wrong, so it isn't if it's in the
// future, or before one that it follows.
fn believed_dates(history: History, now: Moment) -> List<Bool> {
  claim result.size == history.edits.size
  claim every i in 0..result.size {
    if result[i] { history.edits[i].at <= now }
  }

  var latest = if history.start.at <= now { history.start.at } else { Moment.epoch() }
  var is_believed = List<Bool>()
  for made in history.edits {
    is_in_order = latest <= made.at <= now
    if is_in_order { latest = made.at }
    is_believed.push(is_in_order)
  }

  is_believed
}

// Whether the board has this recording, or a retained edit has it on either side.
pub spec fn refers_to(history: History, name: Str) -> Bool {
  plays(history.board, name) or any made in history.edits { mentions(made.delta, name) }
}

spec fn plays(board: Board, name: Str) -> Bool {
  any _, button in board.buttons { button.recording == name }
}

pub spec fn mentions(delta: Delta, name: Str) -> Bool {
  any _, change in delta.buttons {
    change.before?.recording == name or change.after?.recording == name
  }
}

// That covers each recording that the board has had at any time in the retained history.
pub proof fn covers_every_board(history: History, position: Int, id: ButtonId) {
  require 0 <= position <= history.edits.size
  claim if history.boards[position].buttons.get(id)?.recording is some(name) {
    refers_to(history, name)
  }

  decreases history.edits.size - position

  if position < history.edits.size { covers_every_board(history, position + 1, id) }
}

pub fn needed_recordings(history: History) -> Set<Text> {
  claim every name: Text { result.has(name) == refers_to(history, name) }

  var needed = played_recordings(history.board)
  needed.add_all(recordings_in(history.edits))
  needed
}

pub fn recordings_in(edits: [Edit]) -> Set<Text> {
  claim every name: Text {
    result.has(name) == any made in edits { mentions(made.delta, name) }
  }

  var names = Set<Text>()
  for done, made in edits {
    invariant every name: Text {
      names.has(name) == any earlier in edits[..done] { mentions(earlier.delta, name) }
    }

    names.add_all(mentioned_recordings(made.delta))
  }

  names
}

fn played_recordings(board: Board) -> Set<Text> {
  claim every name: Text { result.has(name) == plays(board, name) }

  var names = Set<Text>()
  for _, button in board.buttons {
    if button.recording is some(name) { names.add(name) }
  }

  names
}

fn mentioned_recordings(delta: Delta) -> Set<Text> {
  claim every name: Text { result.has(name) == mentions(delta, name) }

  var names = Set<Text>()
  for _, change in delta.buttons {
    if change.before?.recording is some(name) { names.add(name) }
    if change.after?.recording is some(name) { names.add(name) }
  }

  names
}
