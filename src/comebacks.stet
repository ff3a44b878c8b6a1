// The pages and buttons that a mistake removed, which came back and are now gone again. They may
// have been worked on meanwhile, so only the undo of their latest removal brings them back.
import ./boards { ButtonId, PageId }
import ./deltas { Change, Delta }
import ./histories { History, Target }
import ./rules { is_left, removes }

// Each has the edit that last removed it.
pub data Comebacks { pages: Map<PageId, Target> = Map(), buttons: Map<ButtonId, Target> = Map() }

// The edits since the mistake begin at `first`.
pub fn Comebacks.of(history: History, mistake: Delta, first: Size) -> Comebacks {
  require first <= history.edits.size
  claim result.are_all(history, mistake, first, history.edits.size)

  var found = Comebacks {}
  for position in first..history.edits.size {
    invariant found.are_all(history, mistake, first, position)

    (later, target) = (history.edits[position].delta, history.target_at(position))
    follow(edit found.pages, mistake.pages, later.pages, target)
    follow(edit found.buttons, mistake.buttons, later.buttons, target)
  }

  found
}

// Whether these are the comebacks among the edits at `first..end`, and there are no others.
pub spec fn Comebacks.are_all(
  self,
  history: History,
  mistake: Delta,
  first: Int,
  end: Int,
) -> Bool {
  (every id: PageId {
    @pages.has(id)
      == (removes(mistake.pages.get(id))
        and not history.boards[end].pages.has(id)
        and any i in first..end { history.boards[i].pages.has(id) })
  })
    and every id: ButtonId {
      @buttons.has(id)
        == (removes(mistake.buttons.get(id))
          and not history.boards[end].buttons.has(id)
          and any i in first..end { history.boards[i].buttons.has(id) })
    }
}

fn follow<K: Key + Plain, V>(
  edit gone: Map<K, Target>,
  mistake: Map<K, Change<V>>,
  later: Map<K, Change<V>>,
  by: Target,
) {
  claim every id: K {
    gone.has(id)
      == if later.get(id) is some(change) {
        change.after is none
          and ((old gone).has(id) or change.before is not none and removes(mistake.get(id)))
      } else {
        (old gone).has(id)
      }
  }

  for id, change in later {
    if change.after is not none {
      gone.swap_remove(id)
    } else if change.before is not none and mistake.get(id) is some(slip) and slip.after is none {
      gone[id] = by
    }
  }
}

// Returns the mistake as if it had left these alone. They stay in it as changes of nothing, since a
// restored page's new door goes where an old one was.
pub fn Comebacks.left_to_undo(self, take mistake: Delta) -> Delta {
  claim every id: PageId {
    is_left(result.pages.get(id), (old mistake).pages.get(id), @pages.has(id))
  }

  claim every id: ButtonId {
    is_left(result.buttons.get(id), (old mistake).buttons.get(id), @buttons.has(id))
  }

  for id, edit change in mistake.pages {
    if @pages.has(id) { change.after = change.before }
  }

  for id, edit change in mistake.buttons {
    if @buttons.has(id) { change.after = change.before }
  }

  mistake
}
