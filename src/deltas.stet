// The difference between two boards. It holds both sides, so it can be replayed or reversed.
import json { Json }
import ./boards { Board, Button, ButtonId, Page, PageId, is_same }

// `before` is none for something that was added, and `after` for something that was removed.
pub data Change<T> { before: T? = none, after: T? = none }

pub data Delta {
  pages: Map<PageId, Change<Page>> = Map(),
  buttons: Map<ButtonId, Change<Button>> = Map(),
}

pub Change<T: Json> is Json
pub Delta is Json

// Whether `delta` starts from `was`, and turns it into `now`.
pub spec fn leads(delta: Delta, was: Board, now: Board) -> Bool {
  (every id: PageId {
    is_step(delta.pages.get(id), was.pages.get(id), now.pages.get(id))
  })
    and every id: ButtonId {
      is_step(delta.buttons.get(id), was.buttons.get(id), now.buttons.get(id))
    }
}

pub spec fn is_step<T: Equal>(change: Change<T>?, was: T?, now: T?) -> Bool {
  if change is some(made) { made.before == was and made.after == now } else { now == was }
}

// Whether `delta` has each thing that differs between the two boards, and nothing else.
pub spec fn is_difference(delta: Delta, was: Board, now: Board) -> Bool {
  leads(delta, was, now) and has_only_changes(delta)
}

spec fn has_only_changes(delta: Delta) -> Bool {
  (every _, change in delta.pages { change.before != change.after })
    and every _, change in delta.buttons { change.before != change.after }
}

pub fn Delta.between(was: Board, now: Board) -> Delta {
  claim is_difference(result, was, now)
  claim result.is_empty() == is_same(was, now)

  Delta { pages: differences(was.pages, now.pages), buttons: differences(was.buttons, now.buttons) }
}

pub fn Delta.is_empty(self) -> Bool { @pages.is_empty() and @buttons.is_empty() }

// Whether this starts from what's on the board.
pub fn Delta.fits(self, board: Board) -> Bool {
  @pages.all((id, change) => board.pages.get(id) == change.before)
    and @buttons.all((id, change) => board.buttons.get(id) == change.before)
}

pub fn Delta.apply_to(self, edit board: Board) {
  claim if @fits(old board) { leads(self, old board, board) }
  claim every was: Board {
    every now: Board {
      if leads(self, was, now) and is_same(old board, was) { is_same(board, now) }
    }
  }

  apply(@pages, edit board.pages)
  apply(@buttons, edit board.buttons)
}

// The opposite of `apply_to`.
pub fn Delta.revert_on(self, edit board: Board) {
  revert(@pages, edit board.pages)
  revert(@buttons, edit board.buttons)
}

// Makes this the net effect of itself and then `next`.
pub fn Delta.extend(edit self, next: Delta) {
  claim every id, change in @buttons {
    (old @buttons).get(id) is some(first) and first.before == change.before
      or next.buttons.get(id) is some(second) and second.before == change.before
  }

  claim if has_only_changes(old self) { has_only_changes(self) }
  claim every first: Board {
    every middle: Board {
      every last: Board {
        if leads(old self, first, middle) and leads(next, middle, last) { leads(self, first, last) }
      }
    }
  }

  combine(edit @pages, next.pages)
  combine(edit @buttons, next.buttons)
}

// In order of their numbers, so that the same change is always written the same way.
fn differences<K: Key + Ordered + Plain, V: Equal + Copy + Owned>(
  was: Map<K, V>,
  now: Map<K, V>,
) -> Map<K, Change<V>> {
  claim every id: K { result.has(id) == (was.get(id) != now.get(id)) }
  claim every id, change in result { change.before == was.get(id) and change.after == now.get(id) }

  var ids = was.filter_map((id, before) => if now.get(id) == before { none } else { id })
  ids.append(now.filter_map((id, _) => if was.has(id) { none } else { id }))
  Map.of(ids.sorted(), id => (id, Change { before: was.get(id), after: now.get(id) }))
}

fn apply<K: Key + Plain, V: Copy + Owned>(changes: Map<K, Change<V>>, edit things: Map<K, V>) {
  claim every id: K {
    things.get(id)
      == if changes.get(id) is some(change) { change.after } else { (old things).get(id) }
  }

  for id, change in changes {
    if change.after is some(after) { things[id] = after } else { things.swap_remove(id) }
  }
}

fn revert<K: Key + Plain, V: Copy + Owned>(changes: Map<K, Change<V>>, edit things: Map<K, V>) {
  claim every id: K {
    things.get(id)
      == if changes.get(id) is some(change) { change.before } else { (old things).get(id) }
  }

  for id, change in changes {
    if change.before is some(before) { things[id] = before } else { things.swap_remove(id) }
  }
}

spec fn is_sum<T: Equal>(sum: Change<T>?, first: Change<T>?, second: Change<T>?) -> Bool {
  next = second else return sum == first
  before = if first is some(earlier) { earlier.before } else { next.before }
  if before == next.after { return sum is none }
  sum is some(change) and change.before == before and change.after == next.after
}

fn combine<K: Key + Plain, V: Equal + Copy + Owned>(
  edit net: Map<K, Change<V>>,
  next: Map<K, Change<V>>,
) {
  claim every id: K { is_sum(net.get(id), (old net).get(id), next.get(id)) }

  for id, change in next {
    edit total = net.get_or_insert(id, change)
    total.after = change.after
    if total.before == total.after { net.swap_remove(id) }
  }
}
