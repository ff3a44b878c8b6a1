// When pages and buttons were last removed. One that has been back since a slip removed it may have
// been worked on meanwhile, so only the undo of its latest removal brings it back.
import ./boards { ButtonId, PageId }
import ./deltas { Change }
import ./histories { History }

// The position of the latest edit that removed each.
pub data Removals { pages: Map<PageId, Size> = Map(), buttons: Map<ButtonId, Size> = Map() }

pub fn Removals.of(history: History) -> Removals {
  claim result.are_latest(history, history.edits.size)

  var found = Removals {}
  for position, made in history.edits {
    invariant found.are_latest(history, position)

    follow(edit found.pages, made.delta.pages, position)
    follow(edit found.buttons, made.delta.buttons, position)
  }

  found
}

// Whether these are the latest removals among the first `end` edits.
pub spec fn Removals.are_latest(self, history: History, end: Int) -> Bool {
  boards = history.boards
  (every id, position in @pages { position < end and boards[position].pages.has(id) })
    and (every id, position in @buttons { position < end and boards[position].buttons.has(id) })
    and every i in 0..end {
      (every id, _ in boards[i].pages {
        boards[end].pages.has(id) or @pages.get(id) is some(position) and position >= i
      })
        and every id, _ in boards[i].buttons {
          boards[end].buttons.has(id) or @buttons.get(id) is some(position) and position >= i
        }
    }
}

fn follow<K: Key + Plain, V>(edit latest: Map<K, Size>, made: Map<K, Change<V>>, position: Size) {
  claim every id: K {
    latest.get(id)
      == if made.get(id) is some(change) and change.before is not none and change.after is none {
        some(position)
      } else {
        (old latest).get(id)
      }
  }

  for id, change in made {
    if change.before is not none and change.after is none { latest[id] = position }
  }
}

// Whether a page or a button is on today's board, or was on any since the edits before `end`.
pub fn has_been_back<K: Key + Plain, V>(
  id: K,
  end: Size,
  today: Map<K, V>,
  latest: Map<K, Size>,
) -> Bool {
  today.has(id) or latest.get(id) is some(position) and position >= end
}
