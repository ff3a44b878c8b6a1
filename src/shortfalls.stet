// What of a mistake a repair doesn't simply reverse, and why. Nothing here affects the repair.
import ./boards { Board, Button, ButtonId, Page, PageId, Place }
import ./deltas { Change }
import ./histories { History, Span, Target }
import ./repairs
import ./reversals { Reversal }
import ./rules { reverses_button, reverses_buttons }
import ./seating { NoRoom }

// A part of the mistake that the repair doesn't simply reverse.
pub type Shortfall =
  | button_changed(ButtonId)
  | cell_taken(ButtonId, Place, by: ButtonId)
  | page_gone(ButtonId, PageId)
  | needed_door(ButtonId, to: PageId)
  | page_changed(PageId)
  | page_in_use(PageId)
  | page_left_alone(PageId)
  | button_removed_again(ButtonId, by: Target)
  | page_removed_again(PageId, by: Target)

pub fn needed_doors(found: [Shortfall]) -> Set<ButtonId> {
  Set.of(found.filter_map(each => if each is :needed_door(id, _) { id } else { none }))
}

// Whether each button that's said to be needed as the way to a page does lead there.
pub spec fn names_real_doors(found: [Shortfall], repaired: Board) -> Bool {
  every shortfall in found {
    if shortfall is :needed_door(id, page) { repaired.buttons.get(id)?.leads_to() == page }
  }
}

// Pages come first. Unless `by_number`, things are in the order of the slips' own lines.
pub fn find(
  history: History,
  reversal: Reversal,
  repaired: Board,
  by_number: Bool = false,
  pages_left_alone: Set<PageId> = Set(),
) -> List<Shortfall> {
  proved require any overflow: PageId {
    reverses_buttons(history.board, reversal.mistake, repaired, overflow)
  }

  proved require reversal.is_within(history), reversal.mistake.ends_at(history.board)
  claim names_real_doors(result, repaired)
  claim never panics

  var originals = Originals.of(history.board, reversal)
  if by_number {
    originals.pages = in_order(originals.pages)
    originals.buttons = in_order(originals.buttons)
  }

  var found = List<Shortfall>()
  for id, original in originals.pages {
    if repaired.pages.get(id) == original { continue }
    found.push(
      if reversal.wished.pages.get(id) == original {
        why_page_stays(id, pages_left_alone)
      } else {
        why_page_differs(id, originals, reversal, history)
      }
    )
  }

  occupants = repaired.occupants()
  for id, original in originals.buttons {
    if reversal.wished.buttons.get(id) != original {
      found.push(why_button_differs(id, originals, reversal, history))
    }

    change = reversal.mistake.buttons.get(id) else continue
    found.append(parts_held_back(id, change, repaired, occupants))
  }

  found
}

// For a page that isn't its original even with every slip reversed, because of a later edit.
fn why_page_differs(
  id: PageId,
  originals: Originals,
  reversal: Reversal,
  history: History,
) -> Shortfall {
  proved require reversal.is_within(history)

  stays_away = originals.removed_pages.has(id) and not reversal.wished.pages.has(id)
  if stays_away and reversal.removals.pages.get(id) is some(position) {
    return :page_removed_again(id, by: history.target_at(position))
  }

  :page_changed(id)
}

fn why_button_differs(
  id: ButtonId,
  originals: Originals,
  reversal: Reversal,
  history: History,
) -> Shortfall {
  proved require reversal.is_within(history)

  stays_away = originals.removed_buttons.has(id) and not reversal.wished.buttons.has(id)
  if stays_away and reversal.removals.buttons.get(id) is some(position) {
    return :button_removed_again(id, by: history.target_at(position))
  }

  :button_changed(id)
}

// What of a button's change no later edit has touched, but the repair couldn't reverse.
fn parts_held_back(
  id: ButtonId,
  change: Change<Button>,
  repaired: Board,
  occupants: Map<Place, ButtonId>,
) -> List<Shortfall> {
  proved require every _, button in repaired.buttons { occupants.has(button.place) }
  proved require any overflow: PageId {
    any as_added: Button? {
      reverses_button(change.after, change, as_added, repaired.buttons.get(id), repaired, overflow)
    }
  }

  claim names_real_doors(result, repaired)

  button = repaired.buttons.get(id) else return []
  before = change.before else return [needed_door(id, button)]
  var found = List<Shortfall>()
  if button.place != before.place {
    found.push(obstacle_at(before.place, id, repaired, occupants) else needed_door(id, button))
  }

  if button.opens != before.opens {
    if before.opens is some(page) and not repaired.pages.has(page) {
      found.push_unique(:page_gone(id, page))
    } else {
      found.push_unique(needed_door(id, button))
    }
  }

  if button.hidden != before.hidden { found.push_unique(needed_door(id, button)) }
  found
}

// Why a button can't have its old cell. It's none for a door that couldn't go back there even if
// that were free.
fn obstacle_at(
  cell: Place,
  id: ButtonId,
  repaired: Board,
  occupants: Map<Place, ButtonId>,
) -> Shortfall? {
  require repaired.buttons.has(id)

  if not repaired.has_place(cell) { return :page_gone(id, cell.page) }
  occupant = try occupants.get(cell)
  if would_cut_off(repaired, id, cell) { none } else { :cell_taken(id, cell, by: occupant) }
}

// Whether moving this button would leave a page with no way to it.
fn would_cut_off(board: Board, id: ButtonId, to: Place) -> Bool {
  require board.buttons.has(id)
  claim if result { board.buttons[id].leads_to() is not none }

  button = board.buttons[id]
  if button.leads_to() is none or button.place.page == to.page { return false }
  var moved = copy board
  moved.buttons[id].place = to
  moved.routes().size < moved.pages.size
}

fn needed_door(id: ButtonId, button: Button) -> Shortfall {
  proved require button.leads_to() is not none

  :needed_door(id, to: button.opens else panic("only a door is kept for no other reason"))
}

// A page that the slips added may stay for later work, or just for buttons that `--leave` names.
fn why_page_stays(id: PageId, pages_left_alone: Set<PageId>) -> Shortfall {
  if pages_left_alone.has(id) { :page_left_alone(id) } else { :page_in_use(id) }
}

// The pages that stay just for the buttons in `leave`: those that nothing else uses, and those that
// would go if no button were left. `wished` is the board with every slip reversed.
pub fn pages_kept_for(
  leave: Set<ButtonId>,
  history: History,
  slips: [Span],
  wished: Board,
  repaired: Board,
  overflow: PageId,
) -> Set<PageId> {
  proved require reversals.are_slips(slips, history), history.board.pages.has(overflow)
  claim terminates
  claim never panics except [repairs.number_after]

  if leave.is_empty() or repaired.pages.all((page, _) => wished.pages.has(page)) { return Set() }
  var pages = pages_used_only_by(leave, wished, repaired)

  // A button can keep a page without using it, as when it has the cell that one there would go back
  // to.
  whole = Reversal.of(history, slips).mistake
  unasked = repairs.repair(history.board, whole, overflow, history.fresh.button) catch NoRoom(_) {
    return pages
  }

  pages.extend(repaired.pages.keys().filter(page => not unasked.pages.has(page)))
  pages
}

// The pages that the slips added, and that no button uses but those in `leave`, and doors that stay
// as the way to them.
fn pages_used_only_by(leave: Set<ButtonId>, wished: Board, repaired: Board) -> Set<PageId> {
  var pages = Set.of(repaired.pages.keys().filter(page => not wished.pages.has(page)))

  // Once a page is found to be in use, so is the one that its door is on.
  for _ in 0..repaired.pages.size {
    count = pages.size
    for id, button in repaired.buttons {
      if leave.has(id) { continue }
      wish = wished.buttons.get(id)
      is_way = button.leads_to() is some(page) and pages.has(page)
      if not is_way or wish?.place.page == button.place.page {
        pages.swap_remove(button.place.page)
      }

      if button.opens is some(page) and (not is_way or wish?.opens == page) {
        pages.swap_remove(page)
      }
    }

    if pages.size == count { break }
  }

  pages
}

// Each thing that the slips changed, as it would be if all of those changes could go back.
type Originals {
  pages: Map<PageId, Page?> = Map(),
  buttons: Map<ButtonId, Button?> = Map(),
  removed_pages: Set<PageId> = Set(),  // A slip removed these.
  removed_buttons: Set<ButtonId> = Set(),
}

fn Originals.of(today: Board, reversal: Reversal) -> Originals {
  var originals = Originals {}
  for slip in reverse reversal.slips {
    for id, change in slip.made.pages {
      originals.pages[id] = change.before
      if change.after is none { originals.removed_pages.add(id) }
    }

    for id, change in slip.made.buttons {
      edit original = originals.buttons.get_or_insert(id, today.buttons.get(id))
      original = with_all_parts_back(change, original)
      if change.after is none { originals.removed_buttons.add(id) }
    }
  }

  originals
}

fn in_order<K: Key + Ordered + Plain, V: Copy + Owned>(things: Map<K, V>) -> Map<K, V> {
  Map.of(things.keys().sorted(), id => (id, things[id]))
}

// Puts back each part that `change` set, even if it has been changed again since.
fn with_all_parts_back(change: Change<Button>, current: Button?) -> Button? {
  (some(before), some(after), some(now)) =
    (change.before, change.after, current) else return change.before
  Button {
    place: if before.place == after.place { now.place } else { before.place },
    label: if before.label == after.label { now.label } else { before.label },
    picture: if before.picture == after.picture { now.picture } else { before.picture },
    recording: if before.recording == after.recording { now.recording } else { before.recording },
    opens: if before.opens == after.opens { now.opens } else { before.opens },
    hidden: if before.hidden == after.hidden { now.hidden } else { before.hidden },
  }
}
