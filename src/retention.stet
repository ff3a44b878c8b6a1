// Decides which episodes can be forgotten, and which recordings are still needed.
import ./boards { Button }
import ./histories { History }

// Returns how many of the oldest edits can be forgotten. It's always whole episodes.
//
// Age is counted back from the newest edit, and not from `now`, so a board that's left alone loses
// nothing more. A tablet's clock can be wrong, so an episode that's dated in the future, or before
// the one it follows, waits until a later one with a believable date is old enough.
pub fn expired_edits(history: History, now: Moment, keep: Duration) -> Size {
  newest = history.edits.map(change => change.at).filter(at => at <= now).max() else return 0
  var count = 0, latest = if history.start.at <= now { history.start.at } else { Moment.epoch() }
  for span in history.episodes() {
    ended = history.edits[span.end - 1].at
    if not latest <= ended <= now { continue }
    if newest - ended < keep { break }
    (count, latest) = (span.end, ended)
  }

  count
}

// Whether the board has this recording, or a retained edit has it on either side.
pub spec fn refers_to(history: History, name: Str) -> Bool {
  (any _, button in history.board.buttons { button.recording == name })
    or any made in history.edits {
      any _, change in made.delta.buttons {
        change.before?.recording == name or change.after?.recording == name
      }
    }
}

pub fn needed_recordings(history: History) -> Set<Text> {
  var needed = Set<Text>()
  for _, button in history.board.buttons { note(edit needed, button) }
  for made in history.edits {
    for _, change in made.delta.buttons {
      note(edit needed, change.before)
      note(edit needed, change.after)
    }
  }

  needed
}

fn note(edit needed: Set<Text>, button: Button?) {
  if button?.recording is some(name) { needed.add(name) }
}
