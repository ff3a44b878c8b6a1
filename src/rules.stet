// What an undo must do, and must not do. The claims on a repair and a preview are in these terms.
import ./boards { Board, Button, ButtonId, Page, PageId, Place, home, is_free }
import ./deltas { Change, Delta, is_step }
import ./histories { Span }
import ./mistakes { Mistake }
import ./seating { distance }

// Whether the mistake added, removed or moved this button, even if one slip undid another.
pub spec fn was_displaced(mistake: Mistake, id: ButtonId) -> Bool {
  mistake.buttons.get(id) is some(change)
    and (change.before?.place != change.after?.place or mistake.left_at.has(id))
}

// Whether turning `current` into `repaired` takes away nothing but what the mistake did.
pub spec fn spares_button(
  current: Button,
  mistake: Mistake,
  id: ButtonId,
  repaired: Button?,
) -> Bool {
  if repaired == current { return true }
  some(Change { before: earlier, after: some(after) }) = mistake.buttons.get(id) else return false
  if earlier is none and current != after { return false }
  now = repaired else return earlier is none
  before = mistake.old_button(id) else return false
  (now.place == current.place or current.place == after.place and was_displaced(mistake, id))
    and (now.label == current.label or current.label == after.label and now.label == before.label)
    and (now.picture == current.picture
      or current.picture == after.picture and now.picture == before.picture)
    and (now.recording == current.recording
      or current.recording == after.recording and now.recording == before.recording)
    and (now.opens == current.opens or current.opens == after.opens and now.opens == before.opens)
    and (now.hidden == current.hidden
      or current.hidden == after.hidden and now.hidden == before.hidden)
}

pub spec fn spares_buttons(
  board: Board,
  mistake: Mistake,
  repaired: Map<ButtonId, Button>,
) -> Bool {
  every id, current in board.buttons { spares_button(current, mistake, id, repaired.get(id)) }
}

pub spec fn spares_pages(board: Board, mistake: Mistake, repaired: Map<PageId, Page>) -> Bool {
  every id, current in board.pages {
    repaired.get(id) == current
      or mistake.pages.get(id) is some(change)
        and change.after == current
        and (repaired.get(id) == change.before or repaired.get(id) == mistake.old_page(id))
  }
}

// Whether each recording is one that its button has now, or had just before the mistake.
pub spec fn has_known_recordings(
  board: Board,
  mistake: Mistake,
  repaired: Map<ButtonId, Button>,
) -> Bool {
  every id, button in repaired {
    button.recording is none
      or button.recording == board.buttons.get(id)?.recording
      or button.recording == mistake.old_button(id)?.recording
  }
}

// Whether a button that wanted a cell has it, or else that's taken or gone. It then stays in its
// `current` cell, or has the nearest free one, and goes to `overflow` only from a page with none.
pub spec fn is_best_cell(
  repaired: Board,
  place: Place,
  wanted: Place,
  current: Place?,
  overflow: PageId,
) -> Bool {
  if place == wanted { return true }
  if is_free(repaired, wanted) { return false }
  if place == current { return true }
  (place.page == wanted.page or place.page == overflow and current is none) and every cell: Place {
    if is_free(repaired, cell) {
      if cell.page == place.page {
        distance(place, wanted) <= distance(cell, wanted)
      } else {
        cell.page != wanted.page
      }
    }
  }
}

// Whether a visible button is still visible, and opens the same page.
pub spec fn is_same_door(current: Button?, repaired: Button?) -> Bool {
  current?.opens is not none
    and current?.hidden == false
    and repaired?.hidden == false
    and repaired?.opens == current?.opens
}

// Whether each part of `change` that still stands is reversed. Only a door may be let off.
pub spec fn reverses_button(
  current: Button?,
  change: Change<Button>,
  as_added: Button?,
  now: Button?,
  repaired: Board,
  overflow: PageId,
) -> Bool {
  (after, is_door) = (change.after, is_same_door(current, now))
  before = change.before
    else return current != after
      or now is none
      or is_door
        and (now?.place.page == current?.place.page or now?.place.page == as_added?.place.page)

  if (current is none) != (after is none) { return true }
  button = now else return false
  is_link_dead = before.opens is some(page) and not repaired.pages.has(page)
  (current?.label != after?.label or button.label == before.label)
    and (current?.picture != after?.picture or button.picture == before.picture)
    and (current?.recording != after?.recording or button.recording == before.recording)
    and (current?.hidden != after?.hidden or button.hidden == before.hidden or is_door)
    and (current?.opens != after?.opens
      or button.opens == before.opens
      or is_link_dead and button.opens == current?.opens
      or is_door)
    and (current?.place != after?.place
      or is_best_cell(repaired, button.place, before.place, current?.place, overflow)
      or is_door and button.place == current?.place and button.place.page != before.place.page)
}

pub spec fn reverses_buttons(
  board: Board,
  mistake: Mistake,
  repaired: Board,
  overflow: PageId,
) -> Bool {
  every id, change in mistake.buttons {
    reverses_button(
      board.buttons.get(id),
      change,
      mistake.as_added.buttons.get(id),
      repaired.buttons.get(id),
      repaired,
      overflow,
    )
  }
}

// No edit resizes a page, so only a journal that was written by hand can have such a change.
pub spec fn is_resize(change: Change<Page>) -> Bool {
  change.before is some(before)
    and change.after is some(after)
    and (before.rows != after.rows or before.columns != after.columns)
}

// Whether each page that's as the mistake left it goes back, except an added one that's in use.
pub spec fn reverses_pages(board: Board, mistake: Mistake, repaired: Board) -> Bool {
  every id, change in mistake.pages {
    board.pages.get(id) != change.after
      or repaired.pages.get(id) == change.before
      or change.before is none and is_in_use(repaired, id)
      or is_resize(change)
  }
}

pub spec fn is_in_use(board: Board, page: PageId) -> Bool {
  page == home
    or any _, button in board.buttons { button.place.page == page or button.opens == page }
}

// Whether the mistake removed this page, and it hasn't been brought back since.
pub spec fn is_lost_page(board: Board, mistake: Mistake, id: PageId) -> Bool {
  not board.pages.has(id)
    and mistake.pages.get(id) is some(change)
    and mistake.old_page(id) is not none
    and change.after is none
}

// Whether an undo would have to bring back a button or a page.
pub spec fn has_losses(board: Board, mistake: Mistake) -> Bool {
  (any id, change in mistake.buttons {
    change.before is not none and change.after is none and not board.buttons.has(id)
  }) or any id, _ in mistake.pages { is_lost_page(board, mistake, id) }
}

// Whether all that's added is what the mistake removed, and new doors to those pages. So what was
// removed on purpose since doesn't come back.
pub spec fn adds_only_lost_things(board: Board, mistake: Mistake, repaired: Board) -> Bool {
  (every id, _ in repaired.pages { board.pages.has(id) or is_lost_page(board, mistake, id) })
    and every id, button in repaired.buttons {
      board.buttons.has(id)
        or if mistake.buttons.get(id) is some(change) {
          change.after is none
        } else {
          button.opens is some(page) and is_lost_page(board, mistake, page)
        }
    }
}

// What a page is once these slips are reversed, newest first. `boards` is the board before each
// edit in the history, and then today's.
pub spec fn page_without(boards: [Board], slips: [Span], id: PageId) -> Page? {
  claim if page_on(boards, boards.size - 1, id) is none and not adds_page(boards, slips, id) {
    (result is not none) == any slip in slips { loses_page(boards, slip, id) }
  }

  decreases slips.size

  slip = slips.first() else return page_on(boards, boards.size - 1, id)
  current = page_without(boards, slips[1..], id)
  (before, after) = (page_on(boards, slip.first, id), page_on(boards, slip.end, id))
  has_been_back = after is none and any i in slip.end..boards.size { boards[i].pages.has(id) }
  if current == after and not has_been_back { before } else { current }
}

// The same for a button, which goes back part by part.
pub spec fn button_without(boards: [Board], slips: [Span], id: ButtonId) -> Button? {
  claim result == button_on(boards, boards.size - 1, id) or touches(boards, slips, id)
  claim result?.place == button_on(boards, boards.size - 1, id)?.place
    or displaces(boards, slips, id)
  claim has_had_recording(boards, id, result)
  claim if button_on(boards, boards.size - 1, id) is none and not adds_button(boards, slips, id) {
    (result is not none) == any slip in slips { loses_button(boards, slip, id) }
  }

  decreases slips.size

  slip = slips.first() else return button_on(boards, boards.size - 1, id)
  current = button_without(boards, slips[1..], id)
  (before, after) = (button_on(boards, slip.first, id), button_on(boards, slip.end, id))
  has_been_back = after is none and any i in slip.end..boards.size { boards[i].buttons.has(id) }
  if has_been_back { current } else { parts_back(before, after, current) }
}

// What a page is just before the reversal of a slip takes it away, if one does.
pub spec fn page_as_added(boards: [Board], slips: [Span], id: PageId) -> Page? {
  claim result is none or adds_page(boards, slips, id)
  decreases slips.size

  if slips.is_empty() { return none }
  current = page_without(boards, slips[1..], id)
  if current is not none and page_without(boards, slips, id) is none { return current }
  page_as_added(boards, slips[1..], id)
}

pub spec fn button_as_added(boards: [Board], slips: [Span], id: ButtonId) -> Button? {
  claim result is none or touches(boards, slips, id) and displaces(boards, slips, id)
  claim has_had_recording(boards, id, result)
  decreases slips.size

  if slips.is_empty() { return none }
  current = button_without(boards, slips[1..], id)
  if current is not none and button_without(boards, slips, id) is none { return current }
  button_as_added(boards, slips[1..], id)
}

// Whether the reversal of some slip puts this button in a cell.
pub spec fn moves_back(boards: [Board], slips: [Span], id: ButtonId) -> Bool {
  claim if result { touches(boards, slips, id) and displaces(boards, slips, id) }
  decreases slips.size

  if slips.is_empty() { return false }
  place = button_without(boards, slips, id)?.place
  place is not none and place != button_without(boards, slips[1..], id)?.place
    or moves_back(boards, slips[1..], id)
}

pub spec fn page_on(boards: [Board], position: Int, id: PageId) -> Page? {
  if 0 <= position < boards.size { boards[position].pages.get(id) } else { none }
}

pub spec fn button_on(boards: [Board], position: Int, id: ButtonId) -> Button? {
  if 0 <= position < boards.size { boards[position].buttons.get(id) } else { none }
}

// Each part that's as a slip left it goes back. What it added or removed is a single part.
pub spec fn parts_back(before: Button?, after: Button?, current: Button?) -> Button? {
  opaque

  claim if before == after { result == current }

  (some(was), some(left), some(now)) = (before, after, current)
    else return if current == after { before } else { current }
  Button {
    place: if now.place == left.place { was.place } else { now.place },
    label: if now.label == left.label { was.label } else { now.label },
    picture: if now.picture == left.picture { was.picture } else { now.picture },
    recording: if now.recording == left.recording { was.recording } else { now.recording },
    opens: if now.opens == left.opens { was.opens } else { now.opens },
    hidden: if now.hidden == left.hidden { was.hidden } else { now.hidden },
  }
}

// Whether `mistake` leads to today's board from the one with these slips reversed, except for the
// buttons in `leave`.
pub spec fn is_mistake(
  mistake: Mistake,
  boards: [Board],
  slips: [Span],
  leave: Set<ButtonId>,
) -> Bool {
  (every id: PageId { has_page_right(mistake, boards, slips, id) }) and every id: ButtonId {
    if leave.has(id) {
      not mistake.buttons.has(id)
    } else {
      has_button_right(mistake, boards, slips, id)
    }
  }
}

pub spec fn has_page_right(mistake: Mistake, boards: [Board], slips: [Span], id: PageId) -> Bool {
  today = page_on(boards, boards.size - 1, id)
  is_step(mistake.pages.get(id), page_without(boards, slips, id), today)
    and mistake.as_added.pages.get(id) == page_as_added(boards, slips, id)
}

pub spec fn has_button_right(
  mistake: Mistake,
  boards: [Board],
  slips: [Span],
  id: ButtonId,
) -> Bool {
  today = button_on(boards, boards.size - 1, id)
  is_step(mistake.buttons.get(id), button_without(boards, slips, id), today)
    and mistake.as_added.buttons.get(id) == button_as_added(boards, slips, id)
    and mistake.left_at.has(id) == moves_back(boards, slips, id)
}

pub spec fn touches(boards: [Board], slips: [Span], id: ButtonId) -> Bool {
  any slip in slips {
    button_on(boards, slip.first, id) != button_on(boards, slip.end, id)
  }
}

// Whether a slip added, removed or moved this button.
pub spec fn displaces(boards: [Board], slips: [Span], id: ButtonId) -> Bool {
  any slip in slips {
    button_on(boards, slip.first, id)?.place != button_on(boards, slip.end, id)?.place
  }
}

pub spec fn has_had_recording(boards: [Board], id: ButtonId, button: Button?) -> Bool {
  button?.recording is none
    or any i in 0..boards.size { button_on(boards, i, id)?.recording == button?.recording }
}

pub spec fn adds_page(boards: [Board], slips: [Span], id: PageId) -> Bool {
  any slip in slips {
    page_on(boards, slip.first, id) is none and page_on(boards, slip.end, id) is not none
  }
}

pub spec fn adds_button(boards: [Board], slips: [Span], id: ButtonId) -> Bool {
  any slip in slips {
    button_on(boards, slip.first, id) is none and button_on(boards, slip.end, id) is not none
  }
}

// Whether this slip removed the page, and it has been gone ever since.
pub spec fn loses_page(boards: [Board], slip: Span, id: PageId) -> Bool {
  page_on(boards, slip.first, id) is not none
    and every i in slip.end..boards.size { not boards[i].pages.has(id) }
}

pub spec fn loses_button(boards: [Board], slip: Span, id: ButtonId) -> Bool {
  button_on(boards, slip.first, id) is not none
    and every i in slip.end..boards.size { not boards[i].buttons.has(id) }
}

// Whether each thing that's gone today, and that no slip added, comes back just if a slip removed
// it and it has been gone ever since. Numbers from `fresh` on are for new doors.
pub spec fn restores_what_stayed_away(
  boards: [Board],
  slips: [Span],
  leave: Set<ButtonId>,
  fresh: ButtonId,
  repaired: Board,
) -> Bool {
  today = boards.size - 1
  (every id: PageId {
    if page_on(boards, today, id) is none and not adds_page(boards, slips, id) {
      repaired.pages.has(id) == any slip in slips { loses_page(boards, slip, id) }
    }
  })
    and every id: ButtonId {
      if button_on(boards, today, id) is none
          and not adds_button(boards, slips, id)
          and id < fresh {
        repaired.buttons.has(id)
          == (not leave.has(id) and any slip in slips { loses_button(boards, slip, id) })
      }
    }
}

// Whether `repaired` reverses all of the mistake that it can, and changes nothing else.
pub spec fn is_undo(board: Board, mistake: Mistake, repaired: Board, overflow: PageId) -> Bool {
  spares_buttons(board, mistake, repaired.buttons)
    and spares_pages(board, mistake, repaired.pages)
    and has_known_recordings(board, mistake, repaired.buttons)
    and reverses_buttons(board, mistake, repaired, overflow)
    and reverses_pages(board, mistake, repaired)
    and adds_only_lost_things(board, mistake, repaired)
}

pub proof fn undo_restores_what_stayed_away(
  boards: [Board],
  slips: [Span],
  leave: Set<ButtonId>,
  fresh: ButtonId,
  mistake: Mistake,
  repaired: Board,
  overflow: PageId,
) {
  require boards.size > 0, is_mistake(mistake, boards, slips, leave)
  require is_undo(boards[boards.size - 1], mistake, repaired, overflow)
  require every id, _ in repaired.buttons {
    boards[boards.size - 1].buttons.has(id) or mistake.buttons.has(id) or id >= fresh
  }

  claim restores_what_stayed_away(boards, slips, leave, fresh, repaired)

  today = boards[boards.size - 1]
  prove every id: PageId {
    if not today.pages.has(id) and not adds_page(boards, slips, id) {
      repaired.pages.has(id) == (page_without(boards, slips, id) is not none)
    }
  }

  prove every id: ButtonId {
    if not today.buttons.has(id) and id < fresh and not leave.has(id) {
      repaired.buttons.has(id) == (button_without(boards, slips, id) is not none)
    }
  }
}

// Whether all that the mistake changed is still as it left it, and `plain` is the board with just
// that reversed.
pub spec fn is_plain_reversal(board: Board, mistake: Mistake, plain: Board) -> Bool {
  deltas.leads(Delta { pages: mistake.pages, buttons: mistake.buttons }, plain, board)
    and every _, change in mistake.pages { not is_resize(change) }
}
