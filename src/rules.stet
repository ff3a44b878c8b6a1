// What an undo must do, and must not do. The claims on a repair and a preview are in these terms.
import ./boards { Board, Button, ButtonId, Page, PageId }
import ./deltas { Change, Delta }

// Whether the mistake added, removed or moved this button.
pub spec fn was_displaced(mistake: Delta, id: ButtonId) -> Bool {
  mistake.buttons.get(id) is some(change) and change.before?.place != change.after?.place
}

// Whether turning `current` into `repaired` takes away nothing but what the mistake did.
pub spec fn spares_button(current: Button, change: Change<Button>?, repaired: Button?) -> Bool {
  if repaired == current { return true }
  some(Change { before: earlier, after: some(after) }) = change else return false
  before = earlier else return repaired is none and current == after
  now = repaired else return false
  (now.place == current.place or current.place == after.place and after.place != before.place)
    and (now.label == current.label or current.label == after.label and now.label == before.label)
    and (now.picture == current.picture
      or current.picture == after.picture and now.picture == before.picture)
    and (now.recording == current.recording
      or current.recording == after.recording and now.recording == before.recording)
    and (now.opens == current.opens or current.opens == after.opens and now.opens == before.opens)
}

pub spec fn spares_buttons(board: Board, mistake: Delta, repaired: Map<ButtonId, Button>) -> Bool {
  every id, current in board.buttons {
    spares_button(current, mistake.buttons.get(id), repaired.get(id))
  }
}

pub spec fn spares_pages(board: Board, mistake: Delta, repaired: Map<PageId, Page>) -> Bool {
  every id, current in board.pages {
    repaired.get(id) == current
      or mistake.pages.get(id) is some(change)
        and change.after == current
        and repaired.get(id) == change.before
  }
}

// The same, told by the boards from just before and just after the mistake.
pub spec fn keeps_later_work(before: Board, after: Board, today: Board, repaired: Board) -> Bool {
  (every id, current in today.buttons {
    change = Change { before: before.buttons.get(id), after: after.buttons.get(id) }
    spares_button(current, change, repaired.buttons.get(id))
  })
    and every id, current in today.pages {
      repaired.pages.get(id) == current
        or after.pages.get(id) == current and repaired.pages.get(id) == before.pages.get(id)
    }
}

// Whether each recording is one that its button has now, or had just before the mistake.
pub spec fn has_known_recordings(
  board: Board,
  mistake: Delta,
  repaired: Map<ButtonId, Button>,
) -> Bool {
  every id, button in repaired {
    button.recording is none
      or button.recording == board.buttons.get(id)?.recording
      or button.recording == mistake.buttons.get(id)?.before?.recording
  }
}
