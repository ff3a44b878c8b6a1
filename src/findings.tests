// What a preview finds. A shortfall needs a later edit to explain it, so both are tested here.
import ./boards { Board, PageId, home }
import ./histories { History, Span }
import ./later_edits { Relation, involved_edits }
import ./previews { Preview }
import ./repairs
import ./requests { Request }
import ./reversals { Reversal }
import ./samples {
  add, add_page, at, drinks, drinks_door, fifth, hide, link, move, no, only, relabel, remove,
  remove_page, story, tea, unhide, yes,
}
import ./shortfalls { Shortfall, needed_doors }
import ./stories { random_history, random_slips }

type Findings = (List<Shortfall>, List<(Int, Relation)>)

// Returns the shortfalls, and the episodes of the edits that are involved.
fn findings_in(history: History, reversal: Reversal, repaired: Board) -> Findings {
  found = shortfalls.find(history, reversal, repaired)
  edits = involved_edits(history, reversal, repaired, needed_doors(found))
  (found, edits.map(later => (later.target.episode, later.relation)))
}

// Each edit is an episode, and `slips` are the episodes to undo.
fn findings_for(edits: [Request], slips: [Size]) -> Findings {
  history = story([], edits)
  reversal = Reversal.of(history, slips.map(episode => Span { first: episode - 1, end: episode }))
  repaired = repairs.repair(history.board, reversal.mistake, home, history.fresh.button)
  findings_in(history, reversal, repaired)
}

fn findings_of(mistake: Request, later: [Request]) -> Findings {
  findings_for([mistake] + later, [1])
}

fn shortfalls_of(mistake: Request, later: [Request]) -> List<Shortfall> {
  findings_of(mistake, later).0
}

fn involved(mistake: Request, later: [Request]) -> List<(Int, Relation)> {
  findings_of(mistake, later).1
}

test "an edit occupies a mistake's space only while its button is still there" {
  milk = add("milk", at(2, 1, 1))
  expect involved(remove(tea), [relabel(yes, "x"), milk]) == [(3, :occupies)]
  expect involved(remove(tea), [milk, move(fifth, at(2, 2, 2))]) == []
  expect shortfalls_of(remove(tea), [milk]) == [:cell_taken(tea, at(2, 1, 1), by: fifth)]
}

test "an edit to the same button depends on the mistake, and may override it" {
  slip = move(tea, at(2, 2, 2))
  expect involved(slip, [relabel(no, "x"), relabel(tea, "chai")]) == [(3, :depends)]
  expect shortfalls_of(slip, [relabel(tea, "chai")]) == []
  expect shortfalls_of(slip, [each(move(tea, at(2, 1, 2)), remove(tea))]) == [:button_changed(tea)]
}

test "work on a page that the mistake added depends on it" {
  slip = add_page("Pain", at(1, 2, 1))
  later = each(add("head", at(3, 1, 1)), move(tea, at(3, 1, 1)))
  expect involved(slip, [later]) == [(2, :depends)]
  expect shortfalls_of(slip, [later])
    == [:page_in_use(PageId(3)), :needed_door(fifth, to: PageId(3))]
}

test "removing the other way to a page, or the page that a button came from, depends on a mistake" {
  expect involved(link(yes, drinks), [remove(drinks_door)]) == [(2, :depends)]
  expect shortfalls_of(link(yes, drinks), [remove(drinks_door)]) == [:needed_door(yes, to: drinks)]
  expect involved(remove(tea), [remove_page(drinks)]) == [(2, :depends)]
  expect shortfalls_of(remove(tea), [remove_page(drinks)]) == [:page_gone(tea, drinks)]
}

test "hiding the other way to a page depends on a mistake, but removing a hidden door doesn't" {
  expect findings_of(link(yes, drinks), [hide(drinks_door)])
    == ([:needed_door(yes, to: drinks)], [(2, :depends)])

  edits = [link(yes, drinks), hide(yes), unhide(yes), hide(drinks_door), remove(drinks_door)]
  expect findings_for(edits, [3]) == ([:needed_door(yes, to: drinks)], [(4, :depends)])
}

test "an edit between slips is involved once, and only with the slips before it" {
  (slip, chai) = (move(tea, at(2, 2, 2)), relabel(tea, "chai"))
  edits = [slip, chai, remove(tea), relabel(no, "x"), move(no, at(1, 2, 2)), relabel(no, "y")]
  expect findings_for(edits, [1, 3, 5]) == ([], [(2, :depends), (6, :depends)])

  // Only a newer slip changed what these edits made.
  edits_to_no = [slip, relabel(no, "a"), relabel(no, "b"), relabel(no, "c")]
  expect findings_for(edits_to_no, [1, 4]) == ([], [])
  expect findings_for(
    [relabel(no, "x"), link(yes, drinks), remove(drinks_door), link(no, drinks), link(yes, none)],
    [1, 4],
  ) == ([:needed_door(no, to: drinks)], [(5, :depends)])
}

test "an edit between slips is overridden only if an older slip is reversed past it" {
  (slip, away) = (move(tea, at(2, 2, 2)), move(tea, at(2, 1, 2)))
  expect findings_for([slip, away, slip, remove(tea)], [1, 4])
    == ([], [(2, :overridden), (3, :overridden)])
  expect findings_for([slip, away, move(tea, at(2, 2, 1)), slip], [1, 4])
    == ([:button_changed(tea)], [(2, :depends), (3, :depends)])
}

test "a cell that was passed through isn't a slip's space, unless the button was put there" {
  (first, second) = (move(tea, at(2, 1, 2)), move(tea, at(2, 2, 2)))
  expect findings_for([first, relabel(no, "x"), second, add("milk", at(2, 1, 2))], [1, 3])
    == ([], [])
  expect findings_for([first, move(tea, at(2, 2, 1)), second, add("milk", at(2, 2, 1))], [1, 3])
    == (
      [:button_changed(tea), :cell_taken(tea, at(2, 2, 1), by: fifth)],
      [(2, :depends), (4, :occupies)],
    )
}

test "a button that goes back to a slip's space occupies it" {
  expect findings_for([remove(tea), add("milk", at(2, 1, 1)), remove(fifth)], [1, 3])
    == ([:cell_taken(tea, at(2, 1, 1), by: fifth)], [(2, :occupies)])
}

test "with any slips, an edit that isn't chosen is involved once at most, and explains a shortfall" {
  set_time_limit(120s)
  hiding = each(false, true)
  for seed in 0..3000 {
    history = random_history(u32(seed), hiding)
    for spans in random_slips(history, u32(seed)) {
      reversal = Reversal.of(history, spans)
      var repaired = repairs.repair(
        history.board, reversal.mistake, home, history.fresh.button,
      ) catch _ {
        continue
      }

      found = shortfalls.find(history, reversal, repaired)
      positions = involved_edits(history, reversal, repaired, needed_doors(found))
        .map(later => later.position)
      expect positions.is_sorted() and Set.of(positions).size == positions.size
      expect positions.all(position => not spans.any(span => span.first <= position < span.end))
      if positions.is_empty() { expect found.is_empty() }
      repaired.buttons.retain((id, _) => id < history.fresh.button)  // A new door is no shortfall.
      if found.is_empty() { expect repaired == reversal.wished }
    }
  }
}

test "whenever a repair falls short it says so, and names a later edit" {
  set_time_limit(120s)
  hiding = each(false, true)

  // In the last three, a door has to stay, and its old cell happens to be taken too.
  for seed in List.filled_by(5000, i => i) + [18507, 63497, 72983] {
    history = random_history(u32(seed), hiding)
    for span in history.episodes() {
      preview = Preview.of(history, only(history.edits[span.first].episode), home) catch _ {
        continue
      }

      (mistake, repaired) = (history.net_change(span), preview.repaired)
      (found, later) = findings_in(history, preview.reversal, repaired)
      is_exact = mistake.pages.all((id, change) => repaired.pages.get(id) == change.before)
        and mistake.buttons.all((id, change) => repaired.buttons.get(id) == change.before)
      if is_exact { expect found.is_empty() }
      if later.is_empty() { expect is_exact }

      is_untouched =
        mistake.buttons.all((id, change) => history.board.buttons.get(id) == change.after)
      if is_untouched and not is_exact { expect not found.is_empty() }
    }
  }
}
