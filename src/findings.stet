// What a helper should know before an undo: which later edits are involved, and where the repair
// falls short. Nothing here affects the repair itself.
import ./boards { Board, Button, ButtonId, Page, PageId, Place }
import ./deltas { Change, Delta }
import ./histories { History, Target }
import ./reversals { Reversal }
import ./rules { reverses_buttons }

pub table Relation | heading: Str {
  overridden       | "Later edits that the repair overrides"
  occupies         | "Later edits that now occupy its space, and are kept"
  depends          | "Later edits that depend on it, and are kept"
}

// A later edit, with its position in the history.
pub data Involved { target: Target, position: Size, relation: Relation }

// A part of the mistake that the repair doesn't simply reverse.
pub type Shortfall =
  | button_changed(ButtonId)
  | cell_taken(ButtonId, Place, by: ButtonId)
  | page_gone(ButtonId, PageId)
  | needed_door(ButtonId, to: PageId)
  | page_changed(PageId)
  | page_in_use(PageId)
  | page_left_alone(PageId)
  | button_removed_again(ButtonId, by: Target)
  | page_removed_again(PageId, by: Target)

// What the slips so far left behind for later edits to run into.
type Footprint {
  pages: Set<PageId> = Set(),  // They changed these.
  buttons: Set<ButtonId> = Set(),
  vacated: Map<Place, List<ButtonId>> = Map(),  // Each cell that they emptied, and who was there.
  moved_to: Map<ButtonId, Place> = Map(),  // Where they last put each button that they displaced.
  added_pages: Set<PageId> = Set(),
  needed_pages: Set<PageId> = Set(),  // Their buttons were on these, or opened them.
  doors: Set<ButtonId> = Set(),       // The doors that they made, and that have to stay.
  behind_doors: Set<PageId> = Set(),  // These can be reached only through those.
}

// Each edit that isn't chosen is compared with the slips before it.
pub fn involved_edits(
  history: History,
  reversal: Reversal,
  repaired: Board,
  found: [Shortfall],
) -> List<Involved> {
  proved require reversal.is_within(history)
  claim every later in result { later.position < history.edits.size }
  claim every later in result {
    any slip in reversal.slips { slip.span.end <= later.position }
  }

  claim never panics

  // For the edits after each slip, `halfway` is today's board with the newer slips reversed.
  var halfway = copy reversal.wished, footprint = Footprint {}, involved = List<Involved>()
  doors = needed_doors(found)
  for index, slip in reversal.slips {
    footprint.add(slip.made, reversal.wished)
    footprint.add_doors(slip.made, doors, repaired)
    slip.standing.apply_to(edit halfway)
    for position in slip.span.end..(reversal.slips.get(index + 1)?.span.first
        else history.edits.size) {
      later = history.edits[position].delta
      relation = footprint.relation_to(later, history.board, halfway, repaired) else continue
      involved.push(Involved { target: history.target_at(position), position, relation })
    }
  }

  involved
}

fn Footprint.relation_to(
  self,
  later: Delta,
  today: Board,
  halfway: Board,
  repaired: Board,
) -> Relation? {
  if @overrides(later, today, halfway, repaired) { return :overridden }
  if @is_occupied_by(later, today, halfway, repaired) { return :occupies }
  if @overlaps(later) or @is_built_on_by(later) or closes_a_door(later, @behind_doors) {
    return :depends
  }

  none
}

// An undo compares values, so it also reverses what later edits changed and then changed back.
fn Footprint.overrides(self, later: Delta, today: Board, halfway: Board, repaired: Board) -> Bool {
  later.pages.any((id, change) => {
    @pages.has(id)
      and repaired.pages.get(id) != today.pages.get(id)
      and overrides_page(change, halfway.pages.get(id), repaired.pages.get(id))
  })
    or later.buttons.any((id, change) => {
      @buttons.has(id)
        and repaired.buttons.get(id) != today.buttons.get(id)
        and overrides_button(change, halfway.buttons.get(id), repaired.buttons.get(id))
    })
}

fn overrides_page(later: Change<Page>, halfway: Page?, repaired: Page?) -> Bool {
  (some(after), some(current)) = (later.after, halfway) else return false
  now = repaired else return true
  later.before is some(before) and overrides(before, after, current, now)
}

fn overrides_button(later: Change<Button>, halfway: Button?, repaired: Button?) -> Bool {
  (some(after), some(current)) = (later.after, halfway) else return false
  now = repaired else return true
  before = later.before else return false
  overrides(before.place, after.place, current.place, now.place)
    or overrides(before.label, after.label, current.label, now.label)
    or overrides(before.picture, after.picture, current.picture, now.picture)
    or overrides(before.recording, after.recording, current.recording, now.recording)
    or overrides(before.opens, after.opens, current.opens, now.opens)
    or overrides(before.hidden, after.hidden, current.hidden, now.hidden)
}

// Whether an edit set this value, and the repair sets it to another.
fn overrides<T: Equal>(before: T, after: T, current: T, repaired: T) -> Bool {
  after != before and repaired != current and repaired != after
}

// Takes in what the next slip made. `wished` is the board with every slip reversed.
fn Footprint.add(edit self, made: Delta, wished: Board) {
  for id, change in made.pages {
    @pages.add(id)
    if change.before is none { @added_pages.add(id) }
  }

  for id, change in made.buttons {
    @buttons.add(id)
    (from, to) = (change.before?.place, change.after?.place)
    if from is some(cell) and to != cell {
      is_passed_through = @moved_to.get(id) == cell and wished.buttons.get(id)?.place != cell
      if not is_passed_through { @vacated.get_or_insert(cell, []).push_unique(id) }
    }

    if to is some(cell) and from != cell { @moved_to[id] = cell }
    if change.before is some(before) {
      @needed_pages.add(before.place.page)
      if before.opens is some(page) { @needed_pages.add(page) }
    }
  }
}

fn Footprint.add_doors(edit self, made: Delta, needed: Set<ButtonId>, repaired: Board) {
  known = @doors.size
  for id, change in made.buttons {
    if needed.has(id) and changes_the_way(change) { @doors.add(id) }
  }

  if @doors.size > known { @behind_doors = pages_behind(@doors, repaired) }
}

// Whether a button now opens another page, does so from another, or has been hidden or unhidden.
fn changes_the_way(change: Change<Button>) -> Bool {
  change.before?.opens != change.after?.opens
    or change.before?.hidden != change.after?.hidden
    or change.before?.place.page != change.after?.place.page
}

// Whether `later` put another button in a vacated cell, and that button is there today, or goes
// back there from a newer slip.
fn Footprint.is_occupied_by(
  self,
  later: Delta,
  today: Board,
  halfway: Board,
  repaired: Board,
) -> Bool {
  later.buttons.any((id, change) => {
    place = change.after?.place else return false
    owners = @vacated.get(place) else return false
    owners.any(owner => owner != id)
      and change.before?.place != place
      and halfway.buttons.get(id)?.place == place
      and (today.buttons.get(id)?.place == place or repaired.buttons.get(id)?.place == place)
  })
}

fn Footprint.overlaps(self, later: Delta) -> Bool {
  later.pages.any((id, _) => @pages.has(id)) or later.buttons.any((id, _) => @buttons.has(id))
}

fn Footprint.is_built_on_by(self, later: Delta) -> Bool {
  later.pages.any((id, change) => change.after is none and @needed_pages.has(id))
    or later.buttons.any((_, change) => {
      after = change.after else return false
      @added_pages.has(after.place.page) or after.opens is some(page) and @added_pages.has(page)
    })
}

fn closes_a_door(later: Delta, to: Set<PageId>) -> Bool {
  later.buttons.any((_, change) => {
    change.before?.leads_to() is some(page) and to.has(page) and changes_the_way(change)
  })
}

fn needed_doors(found: [Shortfall]) -> Set<ButtonId> {
  Set.of(found.filter_map(each => if each is :needed_door(id, _) { id } else { none }))
}

// The pages that can be reached only through these doors.
fn pages_behind(doors: Set<ButtonId>, repaired: Board) -> Set<PageId> {
  var closed = copy repaired
  for id, edit button in closed.buttons {
    if doors.has(id) { button.opens = none }
  }

  reached = closed.routes()
  Set.of(repaired.pages.keys().filter(page => not reached.has(page)))
}

// Whether each button that's said to be needed as the way to a page does lead there.
pub spec fn names_real_doors(found: [Shortfall], repaired: Board) -> Bool {
  every shortfall in found {
    if shortfall is :needed_door(id, page) { repaired.buttons.get(id)?.leads_to() == page }
  }
}

// The pages that the slips added, and that no button uses but those in `leave`, and doors that stay
// as the way to them. `wished` is the board with every slip reversed.
pub fn pages_used_only_by(leave: Set<ButtonId>, wished: Board, repaired: Board) -> Set<PageId> {
  var pages = Set.of(repaired.pages.keys().filter(page => not wished.pages.has(page)))

  // Once a page is found to be in use, so is the one that its door is on.
  for _ in 0..repaired.pages.size {
    count = pages.size
    for id, button in repaired.buttons {
      if leave.has(id) { continue }
      wish = wished.buttons.get(id)
      is_way = button.leads_to() is some(page) and pages.has(page)
      if not is_way or wish?.place.page == button.place.page {
        pages.swap_remove(button.place.page)
      }

      if button.opens is some(page) and (not is_way or wish?.opens == page) {
        pages.swap_remove(page)
      }
    }

    if pages.size == count { break }
  }

  pages
}

// Pages come first. Unless `by_number`, things are in the order of the slips' own lines.
pub fn shortfalls(
  history: History,
  reversal: Reversal,
  repaired: Board,
  by_number: Bool = false,
  pages_left_alone: Set<PageId> = Set(),
) -> List<Shortfall> {
  proved require any overflow: PageId {
    reverses_buttons(history.board, reversal.mistake, repaired, overflow)
  }

  proved require reversal.is_within(history)
  claim names_real_doors(result, repaired)
  claim never panics

  (today, wished, removals) = (history.board, reversal.wished, reversal.removals)
  var originals = Originals.of(today, reversal)
  if by_number {
    originals.pages = in_order(originals.pages)
    originals.buttons = in_order(originals.buttons)
  }

  var found = List<Shortfall>()
  for id, original in originals.pages {
    if repaired.pages.get(id) == original { continue }
    found.push(
      if wished.pages.get(id) == original {
        if pages_left_alone.has(id) { :page_left_alone(id) } else { :page_in_use(id) }
      } else if not wished.pages.has(id)
          and originals.removed_pages.has(id)
          and removals.pages.get(id) is some(position) {
        :page_removed_again(id, by: history.target_at(position))
      } else {
        :page_changed(id)
      }
    )
  }

  occupants = repaired.occupants()
  for id, original in originals.buttons {
    if wished.buttons.get(id) != original {
      found.push(
        if not wished.buttons.has(id)
            and originals.removed_buttons.has(id)
            and removals.buttons.get(id) is some(position) {
          :button_removed_again(id, by: history.target_at(position))
        } else {
          :button_changed(id)
        }
      )
    }

    current = today.buttons.get(id)
    change = reversal.mistake.buttons.get(id) else continue
    button = repaired.buttons.get(id) else continue
    before = change.before else {
      if current == change.after { found.push(needed_door(id, button)) }
      continue
    }

    // The repair tries to reverse only what still stands as the mistake left it.
    if current?.place == change.after?.place and button.place != before.place {
      found.push(
        if not repaired.has_place(before.place) {
          :page_gone(id, before.place.page)
        } else if occupants.get(before.place) is some(occupant)
            and not would_cut_off(repaired, id, before.place) {
          :cell_taken(id, before.place, by: occupant)
        } else {
          needed_door(id, button)
        }
      )
    }

    is_link_standing =
      (current is none) == (change.after is none) and current?.opens == change.after?.opens
    if is_link_standing and button.opens != before.opens {
      found.push(
        if before.opens is some(page) and not repaired.pages.has(page) {
          :page_gone(id, page)
        } else {
          needed_door(id, button)
        }
      )
    }

    if current?.hidden == change.after?.hidden and button.hidden != before.hidden {
      found.push_unique(needed_door(id, button))
    }
  }

  found.dedup()
  found
}

// Whether moving this button would leave a page with no way to it.
fn would_cut_off(board: Board, id: ButtonId, to: Place) -> Bool {
  require board.buttons.has(id)
  claim if result { board.buttons[id].leads_to() is not none }

  button = board.buttons[id]
  if button.leads_to() is none or button.place.page == to.page { return false }
  var moved = copy board
  moved.buttons[id].place = to
  moved.routes().size < moved.pages.size
}

fn needed_door(id: ButtonId, button: Button) -> Shortfall {
  proved require button.leads_to() is not none

  :needed_door(id, to: button.opens else panic("only a door is kept for no other reason"))
}

// Each thing that the slips changed, as it would be if all of those changes could go back.
type Originals {
  pages: Map<PageId, Page?> = Map(),
  buttons: Map<ButtonId, Button?> = Map(),
  removed_pages: Set<PageId> = Set(),  // A slip removed these.
  removed_buttons: Set<ButtonId> = Set(),
}

fn Originals.of(today: Board, reversal: Reversal) -> Originals {
  var originals = Originals {}
  for slip in reverse reversal.slips {
    for id, change in slip.made.pages {
      originals.pages[id] = change.before
      if change.after is none { originals.removed_pages.add(id) }
    }

    for id, change in slip.made.buttons {
      edit original = originals.buttons.get_or_insert(id, today.buttons.get(id))
      original = with_all_parts_back(change, original)
      if change.after is none { originals.removed_buttons.add(id) }
    }
  }

  originals
}

fn in_order<K: Key + Ordered + Plain, V: Copy + Owned>(things: Map<K, V>) -> Map<K, V> {
  Map.of(things.keys().sorted(), id => (id, things[id]))
}

// Puts back each part that `change` set, even if it has been changed again since.
fn with_all_parts_back(change: Change<Button>, current: Button?) -> Button? {
  (some(before), some(after), some(now)) =
    (change.before, change.after, current) else return change.before
  Button {
    place: if before.place == after.place { now.place } else { before.place },
    label: if before.label == after.label { now.label } else { before.label },
    picture: if before.picture == after.picture { now.picture } else { before.picture },
    recording: if before.recording == after.recording { now.recording } else { before.recording },
    opens: if before.opens == after.opens { now.opens } else { before.opens },
    hidden: if before.hidden == after.hidden { now.hidden } else { before.hidden },
  }
}
