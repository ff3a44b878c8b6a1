// What a helper is shown before an undo, and the code by which they confirm it.
import codec
import json
import sha256
import zone { Zone }
import ./boards { Board, ButtonId, PageId, is_same, is_sound }
import ./choices { Choice, Entry, Selection, are_chosen }
import ./deltas { Delta, is_difference }
import ./histories { History, Target }
import ./later_edits { Relation }
import ./listings
import ./repairs
import ./retention
import ./reversals { Reversal }
import ./rules
import ./seating { NoRoom }
import ./shortfalls { Shortfall }
import ./wording { Names, Refused }

pub type Preview {
  pub readonly selection: Selection,
  pub readonly reversal: Reversal,
  pub readonly repaired: Board,
  pub readonly repair: Delta,
  pages_left_alone: Set<PageId>,  // These stay only for buttons that are left alone.
}

pub fn Preview.of(history: History, choice: Choice, overflow: PageId) -> Preview {
  // It's about the edits that the helper named, and lists all that it would change.
  claim if succeeds { are_chosen(result.selection.slips, choice, history) }
  claim if succeeds and choice.items is [:one(target)] and not choice.only_screen {
    result.selection.form is [entry] and entry.target == target
  }

  claim if succeeds { is_difference(result.repair, history.board, result.repaired) }
  claim if succeeds { result.is_empty() == is_same(history.board, result.repaired) }

  // The user finds buttons by habit, so one that those edits left in its cell isn't moved.
  claim if succeeds {
    every id, button in history.board.buttons {
      result.repaired.buttons.get(id)?.place == button.place
        or rules.displaces(history.boards, result.selection.slips, id)
    }
  }

  // All of the mistake that can be is reversed, and no work that was done since is lost.
  claim if succeeds {
    rules.is_mistake(result.reversal.mistake, history.boards, result.selection.slips, choice.leave)
      and rules.is_undo(history.board, result.reversal.mistake, result.repaired, overflow)
  }

  // What those edits removed comes back just if nobody can have worked on it since.
  claim if succeeds {
    rules.restores_what_stayed_away(
      history.boards, result.selection.slips, choice.leave, history.fresh.button, result.repaired,
    )
  }

  // Every page can still be reached, so the history will accept it.
  claim if succeeds { is_sound(result.repaired) }

  // A button that none of the chosen edits touched is left exactly as it is.
  claim if succeeds {
    every id, button in history.board.buttons {
      result.repaired.buttons.get(id) == button or any i in 0..history.edits.size {
        choices.is_chosen(choice, history.edits, i) and history.edits[i].delta.buttons.has(id)
      }
    }
  }

  // So is one that the helper asked to leave.
  claim if succeeds {
    every id in choice.leave {
      id >= history.fresh.button or result.repaired.buttons.get(id) == history.board.buttons.get(id)
    }
  }

  // An undo brings back only recordings that are never cleared while it's offered.
  claim if succeeds {
    every _, button in result.repaired.buttons {
      if button.recording is some(name) { retention.refers_to(history, name) }
    }
  }

  // An undo of what may be chosen is refused only for its overflow page, or for want of room.
  claim if fails and history.board.pages.has(overflow) {
    Selection.of failed _ or repairs.repair failed _
  }

  claim terminates
  claim never panics except [repairs.number_after]

  selection = Selection.of(history, choice)
  if not history.board.pages.has(overflow) {
    fail Refused { reason: Names.of(history).bad_request(:no_page(overflow)) }
  }

  reversal = Reversal.of(history, selection.slips, choice.leave)
  mistake = reversal.mistake
  repaired = repairs.repair(
    history.board, mistake, overflow, history.fresh.button,
  ) catch NoRoom(e) {
    fail Refused { reason: no_room(history, reversal, e) }
  }

  spec (boards, slips) = (history.boards, selection.slips)
  prove every id, button in repaired.buttons {
    if button.recording is some(name) { retention.refers_to(history, name) }
  } by {
    prove rules.has_had_recording(boards, id, button)
    prove every i in 0..boards.size {
      if rules.button_on(boards, i, id)?.recording is some(name) {
        retention.refers_to(history, name)
      }
    } by {
      retention.covers_every_board(history, i, id)
    }
  }

  prove every id, button in history.board.buttons {
    repaired.buttons.get(id) == button or rules.touches(boards, slips, id)
  }

  prove every id: ButtonId {
    every slip in slips {
      boards[slip.first].buttons.get(id) == boards[slip.end].buttons.get(id)
        or any i in slip.first..slip.end { history.edits[i].delta.buttons.has(id) }
    }
  } by {
    histories.only_edits_change(history, slip.first, slip.end, id)
  }

  prove every id in choice.leave { not mistake.buttons.has(id) }
  proof rules.undo_restores_what_stayed_away(
    boards, slips, choice.leave, history.fresh.button, mistake, repaired, overflow,
  )
  repair = Delta.between(history.board, repaired)
  pages_left_alone = shortfalls.pages_kept_for(
    choice.leave, history, selection.slips, reversal.wished, repaired, overflow,
  )
  Preview { selection, reversal, repaired, repair, pages_left_alone }
}

pub fn Preview.is_empty(self) -> Bool { @repair.is_empty() }

// This depends only on what the repair does, so an edit elsewhere on the board doesn't void it.
pub fn Preview.code(self) -> Text {
  form = histories.numbers(@selection.targets())
  codec.hex(sha256.sha256("{form} {json.encode(@repair)}")[..4])
}

pub fn Preview.text(self, history: History, local: Zone) -> Text {
  proved require every entry in @selection.form {
    entry.span.first < entry.span.end <= history.edits.size
  }

  proved require @reversal.is_within(history), @reversal.mistake.ends_at(history.board)
  proved require any overflow: PageId {
    rules.is_undo(history.board, @reversal.mistake, @repaired, overflow)
  }

  claim never panics

  names = Names.of(history)
  found = shortfalls.find(
    history,
    @reversal,
    @repaired,
    by_number: @selection.form.size > 1,
    pages_left_alone: @pages_left_alone,
  )
  doors = shortfalls.needed_doors(found)
  involved = later_edits.involved_edits(history, @reversal, @repaired, doors)

  var text = ""
  for entry in @selection.form { text.add(opening(entry, history, names, local)) }
  for relation in Relation.all {
    edits = involved.filter(later => later.relation == relation)
    if edits.is_empty() { continue }
    text.add("{relation.heading}:\n")
    for later in edits {
      text.add(listings.numbered(later.target, names.describe(history.edits[later.position].delta)))
    }

    text.add("\n")
  }

  text.add(section("What can't be as it was", found.map(each => explain(each, names))))
  text.add(section("Left alone, as you asked", @selection.left_alone.map(id => names.button(id))))
  text.add(section("The repair will", names.describe(@repair)))
  if @is_empty() { return text + "There's nothing to undo.\n" }
  text + "Nothing else will change. To go ahead, repeat the command with --confirm {@code()}\n"
}

fn opening(entry: Entry, history: History, names: Names, local: Zone) -> Text {
  require entry.span.first < entry.span.end <= history.edits.size

  origin = listings.origin(history.edits[entry.span.first], local)
  kind = if entry.target.step is none { "Episode" } else { "Edit" }
  section(
    "{kind} {entry.target.number()}, {origin}",
    names.describe(history.net_change(entry.span)),
  )
}

fn section(title: Str, lines: [Text]) -> Text {
  if lines.is_empty() { return "" }
  "{title}:\n{lines.map(line => "  {line}\n").join("")}\n"
}

fn explain(shortfall: Shortfall, names: Names) -> Text {
  match shortfall {
    :button_changed(id) => "{names.button(id)} has been changed again since, and that stands"
    :cell_taken(id, place, by) =>
      "{names.button(id)} can't have {names.place(place)}, which {names.button(by)} keeps"
    :page_gone(id, page) => "{names.button(id)} had {names.page(page)}, which has been removed"
    :needed_door(id, to) => "{names.button(id)} is still needed as the way to {names.page(to)}"
    :page_changed(id) => "{names.page(id)} has been changed again since, and that stands"
    :page_in_use(id) => "{names.page(id)} stays, because later work uses it"
    :page_left_alone(id) => "{names.page(id)} stays, because of a button that's left alone"
    :button_removed_again(id, by) => came_back(names.button(id), by)
    :page_removed_again(id, by) => came_back(names.page(id), by)
  }
}

fn came_back(name: Str, removal: Target) -> Text {
  "{name} came back, and edit {removal.number()} removed it again"
}

fn no_room(history: History, reversal: Reversal, problem: NoRoom) -> Text {
  proved require reversal.is_within(history)

  numbers = later_edits.occupying_edits(history, reversal).map(target => target.number())
  cause = if numbers.is_empty() { "" } else { " (see edit {numbers.join(", ")})" }
  "there's no free cell for {wording.quoted(problem.button.label)}{cause}. Free one, or name a "
    + "page that has room with --overflow"
}
