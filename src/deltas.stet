// The difference between two boards. It holds both sides, so it can be replayed or reversed.
import json { Json }
import ./boards { Board, Button, ButtonId, Page, PageId }

// `before` is none for something that was added, and `after` for something that was removed.
pub data Change<T> { before: T? = none, after: T? = none }

pub data Delta {
  pages: Map<PageId, Change<Page>> = Map(),
  buttons: Map<ButtonId, Change<Button>> = Map(),
}

pub Change<T: Json> is Json
pub Delta is Json

pub fn Delta.between(was: Board, now: Board) -> Delta {
  Delta { pages: differences(was.pages, now.pages), buttons: differences(was.buttons, now.buttons) }
}

pub fn Delta.is_empty(self) -> Bool { @pages.is_empty() and @buttons.is_empty() }

// Whether this starts from what's on the board.
pub fn Delta.fits(self, board: Board) -> Bool {
  @pages.all((id, change) => board.pages.get(id) == change.before)
    and @buttons.all((id, change) => board.buttons.get(id) == change.before)
}

pub fn Delta.apply_to(self, edit board: Board) {
  apply(@pages, edit board.pages)
  apply(@buttons, edit board.buttons)
}

// Makes this the net effect of itself and then `next`.
pub fn Delta.extend(edit self, next: Delta) {
  claim every id, change in @buttons {
    (old @buttons).get(id) is some(first) and first.before == change.before
      or next.buttons.get(id) is some(second) and second.before == change.before
  }

  combine(edit @pages, next.pages)
  combine(edit @buttons, next.buttons)
}

// In order of their numbers, so that the same change is always written the same way.
fn differences<K: Key + Ordered + Plain, V: Equal + Copy + Owned>(
  was: Map<K, V>,
  now: Map<K, V>,
) -> Map<K, Change<V>> {
  var ids = was.filter_map((id, before) => if now.get(id) == before { none } else { id })
  ids.append(now.filter_map((id, _) => if was.has(id) { none } else { id }))
  Map.of(ids.sorted(), id => (id, Change { before: was.get(id), after: now.get(id) }))
}

fn apply<K: Key + Plain, V: Copy + Owned>(changes: Map<K, Change<V>>, edit things: Map<K, V>) {
  for id, change in changes {
    if change.after is some(after) { things[id] = after } else { things.swap_remove(id) }
  }
}

fn combine<K: Key + Plain, V: Equal + Copy + Owned>(
  edit net: Map<K, Change<V>>,
  next: Map<K, Change<V>>,
) {
  for id, change in next {
    edit total = net.get_or_insert(id, change)
    total.after = change.after
    if total.before == total.after { net.swap_remove(id) }
  }
}
