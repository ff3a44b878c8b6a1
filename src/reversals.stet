// Reverses slips by value, newest first, and adds up what that changes as one mistake. Cells, pages
// and doors are left to the repair, so the board needn't be fit to use along the way.
import ./boards { Board, Button, ButtonId, PageId }
import ./comebacks { Removals, has_been_back }
import ./deltas { Change, Delta, is_difference, is_step }
import ./histories { History, Span }
import ./mistakes { Door, Mistake }
import ./rules { button_without, is_mistake, page_without, parts_back }

// Chosen edits with no other edit between them.
pub data Slip {
  span: Span,
  made: Delta,
  standing: Delta,  // What's left of that to reverse, once the newer slips are reversed.
}

pub data Reversal {
  slips: List<Slip>,  // Oldest first.
  removals: Removals,
  wished: Board,     // Today's board with the slips reversed.
  mistake: Mistake,  // From that board to today's.
}

// Whether these spans are in the history, oldest first, with an edit between each and the next.
pub spec fn are_slips(spans: [Span], history: History) -> Bool {
  (every span in spans { span.first < span.end <= history.edits.size })
    and every j in 0..spans.size {
      every i in 0..j { spans[i].end < spans[j].first }
    }
}

pub spec fn Reversal.is_within(self, history: History) -> Bool {
  (every slip in @slips { slip.span.first <= history.edits.size })
    and (every _, position in @removals.pages { position < history.edits.size })
    and every _, position in @removals.buttons { position < history.edits.size }
}

// It's as if the slips hadn't touched the buttons in `leave`.
pub fn Reversal.of(history: History, spans: [Span], leave: Set<ButtonId> = Set()) -> Reversal {
  proved require are_slips(spans, history)
  claim is_mistake(result.mistake, history.boards, spans, leave)
  claim result.mistake.ends_at(history.board)
  claim every id, _ in result.mistake.buttons { id < history.fresh.button }
  claim result.is_within(history)

  removals = Removals.of(history)
  var wished = copy history.board, mistake = Mistake {}, slips = List<Slip>()
  for at, span in reverse spans {
    invariant is_mistake(mistake, history.boards, spans[at..], leave)
    invariant every id: PageId {
      wished.pages.get(id) == page_without(history.boards, spans[at..], id)
    }

    invariant every id: ButtonId {
      leave.has(id) or wished.buttons.get(id) == button_without(history.boards, spans[at..], id)
    }

    invariant every id, _ in mistake.buttons { id < history.fresh.button }
    invariant every slip in slips { slip.span.first <= history.edits.size }

    var made = history.net_change(span)
    made.buttons.retain((id, _) => not leave.has(id))
    standing = still_standing(made, span.end, wished, history.board, removals)
    prove spans[at..][1..] == spans[at + 1..] and spans[at..].first() == span
    prove every id: PageId {
      is_step(
        standing.pages.get(id),
        page_without(history.boards, spans[at..], id),
        wished.pages.get(id),
      )
    }

    prove every id: ButtonId {
      if leave.has(id) {
        not standing.buttons.has(id)
      } else {
        is_step(
          standing.buttons.get(id),
          button_without(history.boards, spans[at..], id),
          wished.buttons.get(id),
        )
      }
    }

    standing.revert_on(edit wished)
    add_older(edit mistake, standing, span.first)
    slips.push(Slip { span, made, standing })
  }

  slips.reverse()
  mistake.old_doors = old_doors(slips)
  Reversal { slips, removals, wished, mistake }
}

// Returns what of a slip is as it left it on `board`. The edits since it begin at `end`.
fn still_standing(made: Delta, end: Size, board: Board, today: Board, removals: Removals) -> Delta {
  claim every id: PageId {
    result.pages.get(id)
      == if made.pages.get(id) is some(change)
          and board.pages.get(id) == change.after
          and not (change.after is none and has_been_back(id, end, today.pages, removals.pages)) {
            some(change)
          } else {
            none
          }
  }

  claim every id: ButtonId {
    if made.buttons.get(id) is some(change)
        and not (change.after is none and has_been_back(id, end, today.buttons, removals.buttons)) {
      is_step(
        result.buttons.get(id),
        parts_back(change.before, change.after, board.buttons.get(id)),
        board.buttons.get(id),
      )
    } else {
      not result.buttons.has(id)
    }
  }

  var standing = Delta {}
  for id, change in made.pages {
    if change.after is none and has_been_back(id, end, today.pages, removals.pages) { continue }
    if board.pages.get(id) == change.after { standing.pages[id] = change }
  }

  for id, change in made.buttons {
    if change.after is none and has_been_back(id, end, today.buttons, removals.buttons) { continue }
    current = board.buttons.get(id)
    earlier = with_standing_parts_back(change, current)
    if earlier != current {
      standing.buttons[id] = Change { before: earlier, after: current }
    }
  }

  standing
}

// Puts back each part that's still as `change` left it.
fn with_standing_parts_back(change: Change<Button>, current: Button?) -> Button? {
  claim result == parts_back(change.before, change.after, current)

  if current == change.after { return change.before }
  (some(before), some(after)) = (change.before, change.after) else return current
  var button = try current
  if button.place == after.place { button.place = before.place }
  if button.label == after.label { button.label = before.label }
  if button.picture == after.picture { button.picture = before.picture }
  if button.recording == after.recording { button.recording = before.recording }
  if button.opens == after.opens { button.opens = before.opens }
  if button.hidden == after.hidden { button.hidden = before.hidden }
  button
}

// Extends the mistake back over one more slip, which begins at `position`.
fn add_older(edit mistake: Mistake, standing: Delta, position: Size) {
  claim every id: PageId {
    older = standing.pages.get(id)
    is_joined(mistake.pages.get(id), older, (old mistake).pages.get(id))
      and mistake.as_added.pages.get(id)
        == (added_by(older) else (old mistake).as_added.pages.get(id))
  }

  claim every id: ButtonId {
    older = standing.buttons.get(id)
    is_joined(mistake.buttons.get(id), older, (old mistake).buttons.get(id))
      and mistake.as_added.buttons.get(id)
        == (added_by(older) else (old mistake).as_added.buttons.get(id))
      and mistake.left_at.has(id)
        == ((old mistake).left_at.has(id)
          or older?.before is some(before) and before.place != older?.after?.place)
  }

  for id, change in standing.pages {
    mistake.pages.get_or_insert(id, change).before = change.before
    if change is Change { before: none, after: some(page) } { mistake.as_added.pages[id] = page }
  }

  for id, change in standing.buttons {
    mistake.buttons.get_or_insert(id, change).before = change.before
    if change is Change { before: none, after: some(button) } {
      mistake.as_added.buttons[id] = button
    }

    if change.before is some(before) and before.place != change.after?.place {
      mistake.left_at[id] = position
    }
  }
}

spec fn is_joined<T: Equal>(joined: Change<T>?, older: Change<T>?, newer: Change<T>?) -> Bool {
  first = older else return joined == newer
  joined is some(change)
    and change.before == first.before
    and change.after == (newer else first).after
}

spec fn added_by<T: Equal>(change: Change<T>?) -> T? {
  if change?.before is none { change?.after } else { none }
}

// The doors that the slips changed, newest first, each in the cell that it had before they moved
// it.
fn old_doors(slips: [Slip]) -> List<Door> {
  var by_button = Map<ButtonId, List<Door>>()
  for slip in reverse slips {
    for id, change in slip.made.buttons {
      before = change.before else continue
      if edit by_button.get(id) is some(doors) {
        for edit door in doors {
          if door.place == change.after?.place { door.place = before.place }
        }
      }

      page = before.leads_to() else continue
      by_button.get_or_insert(id, []).push_unique(Door { page, place: before.place })
    }
  }

  by_button.values().flat_map(doors => copy doors)
}
