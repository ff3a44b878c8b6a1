// What of a mistake a repair doesn't simply reverse, and why. Nothing here affects the repair.
import ./boards { Board, Button, ButtonId, Page, PageId, Place }
import ./deltas { Change }
import ./histories { History, Target }
import ./reversals { Reversal }
import ./rules { reverses_buttons }

// A part of the mistake that the repair doesn't simply reverse.
pub type Shortfall =
  | button_changed(ButtonId)
  | cell_taken(ButtonId, Place, by: ButtonId)
  | page_gone(ButtonId, PageId)
  | needed_door(ButtonId, to: PageId)
  | page_changed(PageId)
  | page_in_use(PageId)
  | page_left_alone(PageId)
  | button_removed_again(ButtonId, by: Target)
  | page_removed_again(PageId, by: Target)

pub fn needed_doors(found: [Shortfall]) -> Set<ButtonId> {
  Set.of(found.filter_map(each => if each is :needed_door(id, _) { id } else { none }))
}

// Whether each button that's said to be needed as the way to a page does lead there.
pub spec fn names_real_doors(found: [Shortfall], repaired: Board) -> Bool {
  every shortfall in found {
    if shortfall is :needed_door(id, page) { repaired.buttons.get(id)?.leads_to() == page }
  }
}

// The pages that the slips added, and that no button uses but those in `leave`, and doors that stay
// as the way to them. `wished` is the board with every slip reversed.
pub fn pages_used_only_by(leave: Set<ButtonId>, wished: Board, repaired: Board) -> Set<PageId> {
  var pages = Set.of(repaired.pages.keys().filter(page => not wished.pages.has(page)))

  // Once a page is found to be in use, so is the one that its door is on.
  for _ in 0..repaired.pages.size {
    count = pages.size
    for id, button in repaired.buttons {
      if leave.has(id) { continue }
      wish = wished.buttons.get(id)
      is_way = button.leads_to() is some(page) and pages.has(page)
      if not is_way or wish?.place.page == button.place.page {
        pages.swap_remove(button.place.page)
      }

      if button.opens is some(page) and (not is_way or wish?.opens == page) {
        pages.swap_remove(page)
      }
    }

    if pages.size == count { break }
  }

  pages
}

// Pages come first. Unless `by_number`, things are in the order of the slips' own lines.
pub fn find(
  history: History,
  reversal: Reversal,
  repaired: Board,
  by_number: Bool = false,
  pages_left_alone: Set<PageId> = Set(),
) -> List<Shortfall> {
  proved require any overflow: PageId {
    reverses_buttons(history.board, reversal.mistake, repaired, overflow)
  }

  proved require reversal.is_within(history)
  claim names_real_doors(result, repaired)
  claim never panics

  (today, wished, removals) = (history.board, reversal.wished, reversal.removals)
  var originals = Originals.of(today, reversal)
  if by_number {
    originals.pages = in_order(originals.pages)
    originals.buttons = in_order(originals.buttons)
  }

  var found = List<Shortfall>()
  for id, original in originals.pages {
    if repaired.pages.get(id) == original { continue }
    found.push(
      if wished.pages.get(id) == original {
        if pages_left_alone.has(id) { :page_left_alone(id) } else { :page_in_use(id) }
      } else if not wished.pages.has(id)
          and originals.removed_pages.has(id)
          and removals.pages.get(id) is some(position) {
        :page_removed_again(id, by: history.target_at(position))
      } else {
        :page_changed(id)
      }
    )
  }

  occupants = repaired.occupants()
  for id, original in originals.buttons {
    if wished.buttons.get(id) != original {
      found.push(
        if not wished.buttons.has(id)
            and originals.removed_buttons.has(id)
            and removals.buttons.get(id) is some(position) {
          :button_removed_again(id, by: history.target_at(position))
        } else {
          :button_changed(id)
        }
      )
    }

    current = today.buttons.get(id)
    change = reversal.mistake.buttons.get(id) else continue
    button = repaired.buttons.get(id) else continue
    before = change.before else {
      if current == change.after { found.push(needed_door(id, button)) }
      continue
    }

    // The repair tries to reverse only what still stands as the mistake left it.
    if current?.place == change.after?.place and button.place != before.place {
      found.push(
        if not repaired.has_place(before.place) {
          :page_gone(id, before.place.page)
        } else if occupants.get(before.place) is some(occupant)
            and not would_cut_off(repaired, id, before.place) {
          :cell_taken(id, before.place, by: occupant)
        } else {
          needed_door(id, button)
        }
      )
    }

    is_link_standing =
      (current is none) == (change.after is none) and current?.opens == change.after?.opens
    if is_link_standing and button.opens != before.opens {
      found.push(
        if before.opens is some(page) and not repaired.pages.has(page) {
          :page_gone(id, page)
        } else {
          needed_door(id, button)
        }
      )
    }

    if current?.hidden == change.after?.hidden and button.hidden != before.hidden {
      found.push_unique(needed_door(id, button))
    }
  }

  found.dedup()
  found
}

// Whether moving this button would leave a page with no way to it.
fn would_cut_off(board: Board, id: ButtonId, to: Place) -> Bool {
  require board.buttons.has(id)
  claim if result { board.buttons[id].leads_to() is not none }

  button = board.buttons[id]
  if button.leads_to() is none or button.place.page == to.page { return false }
  var moved = copy board
  moved.buttons[id].place = to
  moved.routes().size < moved.pages.size
}

fn needed_door(id: ButtonId, button: Button) -> Shortfall {
  proved require button.leads_to() is not none

  :needed_door(id, to: button.opens else panic("only a door is kept for no other reason"))
}

// Each thing that the slips changed, as it would be if all of those changes could go back.
type Originals {
  pages: Map<PageId, Page?> = Map(),
  buttons: Map<ButtonId, Button?> = Map(),
  removed_pages: Set<PageId> = Set(),  // A slip removed these.
  removed_buttons: Set<ButtonId> = Set(),
}

fn Originals.of(today: Board, reversal: Reversal) -> Originals {
  var originals = Originals {}
  for slip in reverse reversal.slips {
    for id, change in slip.made.pages {
      originals.pages[id] = change.before
      if change.after is none { originals.removed_pages.add(id) }
    }

    for id, change in slip.made.buttons {
      edit original = originals.buttons.get_or_insert(id, today.buttons.get(id))
      original = with_all_parts_back(change, original)
      if change.after is none { originals.removed_buttons.add(id) }
    }
  }

  originals
}

fn in_order<K: Key + Ordered + Plain, V: Copy + Owned>(things: Map<K, V>) -> Map<K, V> {
  Map.of(things.keys().sorted(), id => (id, things[id]))
}

// Puts back each part that `change` set, even if it has been changed again since.
fn with_all_parts_back(change: Change<Button>, current: Button?) -> Button? {
  (some(before), some(after), some(now)) =
    (change.before, change.after, current) else return change.before
  Button {
    place: if before.place == after.place { now.place } else { before.place },
    label: if before.label == after.label { now.label } else { before.label },
    picture: if before.picture == after.picture { now.picture } else { before.picture },
    recording: if before.recording == after.recording { now.recording } else { before.recording },
    opens: if before.opens == after.opens { now.opens } else { before.opens },
    hidden: if before.hidden == after.hidden { now.hidden } else { before.hidden },
  }
}
