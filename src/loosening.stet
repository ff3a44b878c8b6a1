// Takes back the pins that a repair turns out not to need. A door that was pinned or added may be
// spare, if a later pin has opened another way to its page. One that is needed may still be free to
// go back to its old page.
import ./boards { Board, ButtonId, PageId, is_laid_out, is_sound }
import ./drafts { adds_only_pinned_doors, are_valid, drafted }
import ./mistakes { Mistake }
import ./pins { Pins }
import ./rules { is_undo }
import ./seating { NoRoom }

// The best draft so far, and the pins that gave it.
type Search {
  board: read Board,
  mistake: read Mistake,
  overflow: PageId,
  draft: Board,
  pins: Pins,
  untried: Set<ButtonId>,  // The held doors that may still have other doors held for their sake.
  first_pins: ProofOnly<Pins>,  // No draft adds a door that these didn't.
}
  claim is_laid_out(@board), @mistake.ends_at(@board), are_valid(@pins, @board, @mistake)
  claim is_sound(@draft), is_undo(@board, @mistake, @draft, @overflow)
  claim adds_only_pinned_doors(@draft, @first_pins, @board, @mistake)
  claim every id, _ in @pins.new_doors { @first_pins.new_doors.has(id) }

// Why the search ends.
spec fn Search.is_further_on_than(self, earlier: Search) -> Bool {
  @untried.size < earlier.untried.size
    or @untried.size == earlier.untried.size and @pins.count() < earlier.pins.count()
}

// `draft` was made with `pins`, and every page on it has a way to it.
pub fn loosened(
  take draft: Board,
  board: Board,
  mistake: Mistake,
  take pins: Pins,
  overflow: PageId,
) -> Board {
  proved require is_laid_out(board), mistake.ends_at(board), are_valid(pins, board, mistake)
  proved require is_sound(draft), is_undo(board, mistake, draft, overflow)
  proved require adds_only_pinned_doors(draft, pins, board, mistake)
  claim adds_only_pinned_doors(result, old pins, board, mistake)
  claim is_sound(result), is_undo(board, mistake, result, overflow)
  claim if pins.is_empty() { identical(result, draft) }

  if pins.count() == 0 { return draft }
  untried = copy pins.held
  first_pins: ProofOnly<Pins> = proof_only(pins)
  var search = Search { board, mistake, overflow, draft, pins, untried, first_pins }
  loop {
    decreases (search.untried.size, search.pins.count())

    if not search.remove_spare_pins() and not search.send_doors_back() { return take search.draft }
  }
}

// Takes these pins in place of its own, unless they leave no room or cut a page off.
fn Search.try_pins(edit self, take pins: Pins) -> Bool {
  proved require are_valid(pins, @board, @mistake)
  proved require every id, _ in pins.new_doors { @pins.new_doors.has(id) }

  draft = drafted(@board, @mistake, pins, @overflow) catch NoRoom(_) { return false }
  reached = draft.routes()
  if not draft.pages.all((page, _) => reached.has(page)) { return false }
  (@draft, @pins) = (draft, pins)
  true
}

// Tries to do without each pin in turn. Returns whether any went.
fn Search.remove_spare_pins(edit self) -> Bool {
  claim result == @is_further_on_than(old self), @pins.count() <= (old @pins).count()

  pinned = @pins.count()
  for door in @pins.doors.keys() + @pins.new_doors.keys() {
    if is_only_way(@draft, door, @mistake) { continue }
    var fewer = copy @pins
    fewer.remove(door)
    _ = @try_pins(fewer)
  }

  @pins.count() < pinned
}

// Tries to let each held door go back to its old page. Returns whether any was let go.
fn Search.send_doors_back(edit self) -> Bool {
  claim if result { @is_further_on_than(old self) }

  var has_sent_any = false
  for door in @pins.held.keys() {
    invariant @untried.size <= (old @untried).size
    invariant if has_sent_any { @is_further_on_than(old self) } else { identical(@pins, old @pins) }

    if not is_astray(@draft, door, @mistake) { continue }
    if @send_back(door) or @send_back_holding_others(door) { has_sent_any = true }
  }

  has_sent_any
}

fn Search.send_back(edit self, door: ButtonId) -> Bool {
  var looser = copy @pins
  looser.loosen(door)
  @try_pins(looser)
}

// Another door may go back to the cell that this one leaves, and cut a page off. So this holds all
// that could. That adds pins, so it's tried only once for each door, or the search might not end.
fn Search.send_back_holding_others(edit self, door: ButtonId) -> Bool {
  if not @untried.swap_remove(door) { return false }
  others = stuck_doors(@draft, @board, @mistake).filter(id => not @pins.held.has(id))
  if others.is_empty() { return false }

  var changed = copy @pins
  changed.loosen(door)
  for other in others { changed.pin(other, :held) }
  @try_pins(changed)
}

// Whether a button isn't on the page that it would go back to.
fn is_astray(draft: Board, id: ButtonId, mistake: Mistake) -> Bool {
  mistake.old_button(id) is some(was) and was.place.page != draft.buttons.get(id)?.place.page
}

// Today's doors that are still doors, and haven't gone back to their old pages.
fn stuck_doors(draft: Board, board: Board, mistake: Mistake) -> List<ButtonId> {
  claim every id in result { board.buttons.get(id)?.leads_to() is not none }

  board.buttons.filter_map((id, button) => {
    page = try button.leads_to()
    if draft.buttons.get(id)?.leads_to() == page and is_astray(draft, id, mistake) {
      id
    } else {
      none
    }
  })
}

// Whether undoing this door would take away the last way to a page that has buttons of its own.
// That's the usual reason for a pin, and is quicker to see than by making another draft.
fn is_only_way(draft: Board, door: ButtonId, mistake: Mistake) -> Bool {
  page = draft.buttons.get(door)?.leads_to() else return false
  change = mistake.buttons.get(door) else return false
  change.before?.leads_to() is none
    and change.after?.leads_to() == page
    and draft.buttons.any(
      (id, button) => button.place.page == page and not is_astray(draft, id, mistake)
    )
    and draft.buttons.all((id, button) => id == door or button.leads_to() != page)
}
