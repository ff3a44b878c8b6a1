// Takes a mistake off the board, except for the doors that are pinned, and has each button seated.
// The result is only a draft of a repair, since it may leave a page with no way to it.
import ./boards {
  Board, Button, ButtonId, Page, PageId, Place, has_live_links, has_own_cells, home, is_free,
  is_laid_out, is_same,
}
import ./deltas { Change }
import ./mistakes { Mistake }
import ./pins { Pins }
import ./rules {
  adds_only_lost_things, has_known_recordings, has_losses, is_best_cell, is_in_use, is_lost_page,
  is_plain_reversal, is_resize, is_same_door, reverses_buttons, reverses_pages, spares_button,
  spares_buttons, spares_pages,
}
import ./seating

// Whether each pinned door is a door today, and each new one has an unused number and a lost page.
pub spec fn are_valid(pins: Pins, board: Board, mistake: Mistake) -> Bool {
  (every id in pins.doors { board.buttons.get(id)?.leads_to() is not none })
    and every id, door in pins.new_doors {
      not board.buttons.has(id)
        and not mistake.buttons.has(id)
        and is_lost_page(board, mistake, door.page)
    }
}

pub spec fn has_pins(draft: Board, pins: Pins, board: Board, overflow: PageId) -> Bool {
  (every id in pins.doors {
    is_same_door(board.buttons.get(id), draft.buttons.get(id))
      and (not pins.held.has(id)
        or draft.buttons.get(id)?.place.page == board.buttons.get(id)?.place.page)
  })
    and every id, door in pins.new_doors {
      draft.buttons.get(id) is some(button)
        and button.leads_to() == door.page
        and (button.place.page == door.place.page or button.place.page == overflow)
    }
}

pub spec fn adds_only_pinned_doors(
  draft: Board,
  pins: Pins,
  board: Board,
  mistake: Mistake,
) -> Bool {
  every id, _ in draft.buttons {
    board.buttons.has(id) or mistake.buttons.has(id) or pins.new_doors.has(id)
  }
}

pub fn drafted(board: Board, mistake: Mistake, pins: Pins, overflow: PageId) -> Board {
  proved require is_laid_out(board), mistake.ends_at(board), are_valid(pins, board, mistake)
  claim if succeeds { spares_buttons(board, mistake, result.buttons) }
  claim if succeeds { spares_pages(board, mistake, result.pages) }
  claim if succeeds { has_known_recordings(board, mistake, result.buttons) }
  claim if succeeds { reverses_buttons(board, mistake, result, overflow) }
  claim if succeeds { reverses_pages(board, mistake, result) }
  claim if succeeds { adds_only_lost_things(board, mistake, result) }
  claim if succeeds { adds_only_pinned_doors(result, pins, board, mistake) }
  claim if succeeds { is_laid_out(result) }
  claim if fails { has_losses(board, mistake) }
  claim if succeeds { has_pins(result, pins, board, overflow) }
  claim every plain: Board {
    if pins.is_empty() and is_plain_reversal(board, mistake, plain) and is_laid_out(plain) {
      succeeds and is_same(result, plain)
    }
  }

  var draft = copy board
  restore_pages(edit draft.pages, mistake)
  restore_buttons(edit draft, mistake, pins)
  add_new_doors(edit draft, pins)
  prove has_live_links(draft)
  prove every plain: Board {
    if pins.is_empty() and is_plain_reversal(board, mistake, plain) and is_laid_out(plain) {
      (every id, page in plain.pages { draft.pages.get(id) == page })
        and (every id: ButtonId { draft.buttons.get(id) == plain.buttons.get(id) })
    }
  }

  prove every plain: Board {
    if pins.is_empty() and is_plain_reversal(board, mistake, plain) and is_laid_out(plain) {
      has_own_cells(draft)
    }
  }

  spec wishes = draft
  returning = round_trips(mistake)
  prove every id in returning {
    not wishes.buttons.has(id) or wishes.buttons[id].place == board.buttons.get(id)?.place
  }

  seating.seat_travelers(edit draft, board, returning, mistake.left_at, overflow)
  prove has_live_links(draft)
  spec seated = draft
  drop_unused_pages(edit draft, mistake)
  prove every cell: Place {
    if is_free(draft, cell) { is_free(seated, cell) }
  }

  prove every id, button in draft.buttons {
    is_best_cell(
      draft,
      button.place,
      wishes.buttons[id].place,
      board.buttons.get(id)?.place,
      overflow,
    )
  }

  draft
}

fn restore_pages(edit pages: Map<PageId, Page>, mistake: Mistake) {
  claim every id: PageId {
    pages.get(id)
      == if mistake.pages.get(id) is some(change)
          and mistake.old_page(id) is some(before)
          and not is_resize(Change { before, after: change.after }) {
            some(before)
          } else {
            (old pages).get(id)
          }
  }

  for id, change in mistake.pages {
    before = mistake.old_page(id) else continue

    // A smaller page might have no cell for a button that mustn't move.
    is_same_size = change.after is none
      or change.after?.rows == before.rows and change.after?.columns == before.columns
    if is_same_size { pages[id] = before }
  }
}

fn restore_buttons(edit draft: Board, mistake: Mistake, pins: Pins) {
  proved require every id, change in mistake.buttons { change.after == draft.buttons.get(id) }
  claim identical(draft.pages, old draft.pages)
  claim every id: ButtonId {
    draft.buttons.get(id)
      == if mistake.buttons.has(id) {
        drafted_button(id, mistake, draft.pages, pins)
      } else {
        (old draft).buttons.get(id)
      }
  }

  claim spares_buttons(old draft, mistake, draft.buttons)
  claim has_known_recordings(old draft, mistake, draft.buttons)

  for id, _ in mistake.buttons {
    match drafted_button(id, mistake, draft.pages, pins) {
      some(button) => draft.buttons[id] = button
      none => _ = draft.buttons.swap_remove(id)
    }
  }
}

// Returns what becomes of a button that the mistake changed. Its cell may turn out to be taken.
fn drafted_button(id: ButtonId, mistake: Mistake, pages: Map<PageId, Page>, pins: Pins) -> Button? {
  proved require mistake.buttons.has(id)
  claim if mistake.buttons[id].after is some(button) { spares_button(button, mistake, id, result) }
  claim result?.recording is none
    or result?.recording == mistake.buttons[id].after?.recording
    or result?.recording == mistake.old_button(id)?.recording

  change = mistake.buttons[id]
  is_pinned = pins.doors.has(id)
  if change.before is none and not is_pinned { return none }

  current = change.after
  var button = mistake.old_button(id) else return current
  if button.opens is some(page) and not pages.has(page) { button.opens = current?.opens }
  if is_pinned and current is some(door) {
    (button.opens, button.hidden) = (door.opens, door.hidden)
    if pins.held.has(id) and button.place.page != door.place.page { button.place = door.place }
  }

  button
}

fn add_new_doors(edit draft: Board, pins: Pins) {
  proved require every _, door in pins.new_doors { draft.pages.has(door.page) }
  claim identical(draft.pages, old draft.pages)
  claim every id: ButtonId {
    if pins.new_doors.get(id) is some(door) {
      draft.buttons.get(id) is some(button)
        and button.place == door.place
        and button.leads_to() == door.page
        and button.recording is none
    } else {
      draft.buttons.get(id) == (old draft).buttons.get(id)
    }
  }

  for id, door in pins.new_doors {
    draft.buttons[id] = Button {
      place: door.place,
      label: draft.pages[door.page].name,
      opens: door.page,
    }
  }
}

// The buttons that one slip took from a cell and another put back there. Each is seated like any
// other that goes back, since another button may have had that cell meanwhile.
fn round_trips(mistake: Mistake) -> Set<ButtonId> {
  claim every id: ButtonId { result.has(id) == is_round_trip(mistake, id) }

  var found = Set<ButtonId>()
  for id, change in mistake.buttons {
    button = change.after else continue
    if mistake.left_at.has(id) and mistake.old_button(id)?.place == button.place { found.add(id) }
  }

  found
}

spec fn is_round_trip(mistake: Mistake, id: ButtonId) -> Bool {
  mistake.left_at.has(id)
    and mistake.buttons.get(id)?.after is some(button)
    and mistake.old_button(id)?.place == button.place
}

// A page that the mistake added goes only if no button is on it or linked to it.
fn drop_unused_pages(edit draft: Board, mistake: Mistake) {
  claim identical(draft.buttons, old draft.buttons)
  claim every id: PageId {
    draft.pages.get(id)
      == if mistake.pages.get(id) is some(change)
          and change.before is none
          and not is_in_use(old draft, id) {
            none
          } else {
            (old draft).pages.get(id)
          }
  }

  var used = Set.of([home])
  for _, button in draft.buttons {
    used.add(button.place.page)
    if button.opens is some(page) { used.add(page) }
  }

  prove every page: PageId { used.has(page) == is_in_use(draft, page) }
  for id, change in mistake.pages {
    if change.before is none and not used.has(id) { draft.pages.swap_remove(id) }
  }
}
