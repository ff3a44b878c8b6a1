// Which of the edits since a mistake bear on its undo, and how. Nothing here affects the repair.
import ./boards { Board, Button, ButtonId, Page, PageId, Place }
import ./deltas { Change, Delta }
import ./histories { History, Target }
import ./reversals { Reversal }

pub table Relation | heading: Str {
  overridden       | "Later edits that the repair overrides"
  occupies         | "Later edits that now occupy its space, and are kept"
  depends          | "Later edits that depend on it, and are kept"
}

// A later edit, with its position in the history.
pub data Involved { target: Target, position: Size, relation: Relation }

// What the slips so far left behind for later edits to run into.
type Footprint {
  pages: Set<PageId> = Set(),  // They changed these.
  buttons: Set<ButtonId> = Set(),
  vacated: Map<Place, List<ButtonId>> = Map(),  // Each cell that they emptied, and who was there.
  moved_to: Map<ButtonId, Place> = Map(),  // Where they last put each button that they displaced.
  added_pages: Set<PageId> = Set(),
  needed_pages: Set<PageId> = Set(),  // Their buttons were on these, or opened them.
  doors: Set<ButtonId> = Set(),       // The doors that they made, and that have to stay.
  behind_doors: Set<PageId> = Set(),  // These can be reached only through those.
}

// Each edit that isn't chosen is compared with the slips before it. `needed_doors` are those that
// the repair has to keep.
pub fn involved_edits(
  history: History,
  reversal: Reversal,
  repaired: Board,
  needed_doors: Set<ButtonId>,
) -> List<Involved> {
  proved require reversal.is_within(history)
  claim every later in result { later.position < history.edits.size }
  claim every later in result {
    any slip in reversal.slips { slip.span.end <= later.position }
  }

  claim never panics

  // For the edits after each slip, `halfway` is today's board with the newer slips reversed.
  var halfway = copy reversal.wished, footprint = Footprint {}, involved = List<Involved>()
  for index, slip in reversal.slips {
    footprint.add(slip.made, reversal.wished)
    footprint.add_doors(slip.made, needed_doors, repaired)
    slip.standing.apply_to(edit halfway)
    for position in slip.span.end..(reversal.slips.get(index + 1)?.span.first
        else history.edits.size) {
      later = history.edits[position].delta
      relation = footprint.relation_to(later, history.board, halfway, repaired) else continue
      involved.push(Involved { target: history.target_at(position), position, relation })
    }
  }

  involved
}

// The edits that have taken the slips' space, for an undo that's refused for want of room. There's
// no repair then, so the board stays as it is today, and no edit is overridden.
pub fn occupying_edits(history: History, reversal: Reversal) -> List<Target> {
  proved require reversal.is_within(history)

  involved = involved_edits(history, reversal, repaired: history.board, needed_doors: Set())
  involved.filter(later => later.relation is :occupies).map(later => later.target)
}

fn Footprint.relation_to(
  self,
  later: Delta,
  today: Board,
  halfway: Board,
  repaired: Board,
) -> Relation? {
  if @overrides(later, today, halfway, repaired) { return :overridden }
  if @is_occupied_by(later, today, halfway, repaired) { return :occupies }
  if @overlaps(later) or @is_built_on_by(later) or closes_a_door(later, @behind_doors) {
    return :depends
  }

  none
}

// An undo compares values, so it also reverses what later edits changed and then changed back.
fn Footprint.overrides(self, later: Delta, today: Board, halfway: Board, repaired: Board) -> Bool {
  later.pages.any((id, change) => {
    @pages.has(id)
      and repaired.pages.get(id) != today.pages.get(id)
      and overrides_page(change, halfway.pages.get(id), repaired.pages.get(id))
  })
    or later.buttons.any((id, change) => {
      @buttons.has(id)
        and repaired.buttons.get(id) != today.buttons.get(id)
        and overrides_button(change, halfway.buttons.get(id), repaired.buttons.get(id))
    })
}

fn overrides_page(later: Change<Page>, halfway: Page?, repaired: Page?) -> Bool {
  (some(after), some(current)) = (later.after, halfway) else return false
  now = repaired else return true
  later.before is some(before) and overrides(before, after, current, now)
}

fn overrides_button(later: Change<Button>, halfway: Button?, repaired: Button?) -> Bool {
  (some(after), some(current)) = (later.after, halfway) else return false
  now = repaired else return true
  before = later.before else return false
  overrides(before.place, after.place, current.place, now.place)
    or overrides(before.label, after.label, current.label, now.label)
    or overrides(before.picture, after.picture, current.picture, now.picture)
    or overrides(before.recording, after.recording, current.recording, now.recording)
    or overrides(before.opens, after.opens, current.opens, now.opens)
    or overrides(before.hidden, after.hidden, current.hidden, now.hidden)
}

// Whether an edit set this value, and the repair sets it to another.
fn overrides<T: Equal>(before: T, after: T, current: T, repaired: T) -> Bool {
  after != before and repaired != current and repaired != after
}

// Takes in what the next slip made. `wished` is the board with every slip reversed.
fn Footprint.add(edit self, made: Delta, wished: Board) {
  for id, change in made.pages {
    @pages.add(id)
    if change.before is none { @added_pages.add(id) }
  }

  for id, change in made.buttons {
    @buttons.add(id)
    (from, to) = (change.before?.place, change.after?.place)
    if from is some(cell) and to != cell {
      is_passed_through = @moved_to.get(id) == cell and wished.buttons.get(id)?.place != cell
      if not is_passed_through { @vacated.get_or_insert(cell, []).push_unique(id) }
    }

    if to is some(cell) and from != cell { @moved_to[id] = cell }
    if change.before is some(before) {
      @needed_pages.add(before.place.page)
      if before.opens is some(page) { @needed_pages.add(page) }
    }
  }
}

fn Footprint.add_doors(edit self, made: Delta, needed: Set<ButtonId>, repaired: Board) {
  known = @doors.size
  for id, change in made.buttons {
    if needed.has(id) and changes_the_way(change) { @doors.add(id) }
  }

  if @doors.size > known { @behind_doors = pages_behind(@doors, repaired) }
}

// Whether a button now opens another page, does so from another, or has been hidden or unhidden.
fn changes_the_way(change: Change<Button>) -> Bool {
  change.before?.opens != change.after?.opens
    or change.before?.hidden != change.after?.hidden
    or change.before?.place.page != change.after?.place.page
}

// Whether `later` put another button in a vacated cell, and that button is there today, or goes
// back there from a newer slip.
fn Footprint.is_occupied_by(
  self,
  later: Delta,
  today: Board,
  halfway: Board,
  repaired: Board,
) -> Bool {
  later.buttons.any((id, change) => {
    place = change.after?.place else return false
    owners = @vacated.get(place) else return false
    owners.any(owner => owner != id)
      and change.before?.place != place
      and halfway.buttons.get(id)?.place == place
      and (today.buttons.get(id)?.place == place or repaired.buttons.get(id)?.place == place)
  })
}

fn Footprint.overlaps(self, later: Delta) -> Bool {
  later.pages.any((id, _) => @pages.has(id)) or later.buttons.any((id, _) => @buttons.has(id))
}

fn Footprint.is_built_on_by(self, later: Delta) -> Bool {
  later.pages.any((id, change) => change.after is none and @needed_pages.has(id))
    or later.buttons.any((_, change) => {
      after = change.after else return false
      @added_pages.has(after.place.page) or after.opens is some(page) and @added_pages.has(page)
    })
}

fn closes_a_door(later: Delta, to: Set<PageId>) -> Bool {
  later.buttons.any((_, change) => {
    change.before?.leads_to() is some(page) and to.has(page) and changes_the_way(change)
  })
}

// The pages that can be reached only through these doors.
fn pages_behind(doors: Set<ButtonId>, repaired: Board) -> Set<PageId> {
  var closed = copy repaired
  for id, edit button in closed.buttons {
    if doors.has(id) { button.opens = none }
  }

  reached = closed.routes()
  Set.of(repaired.pages.keys().filter(page => not reached.has(page)))
}
