import ./boards { home }
import ./previews { Preview }
import ./requests { Request }
import ./samples {
  add, add_page, at, drinks, drinks_door, link, move, no, relabel, remove, remove_page, story, tea,
  yes,
}
import ./stories { random_history }

const fifth = ButtonId(5)

// Returns the shortfalls, and the episodes of the edits that are involved.
fn findings_in(history: History, preview: Preview) -> (List<Shortfall>, List<(Int, Relation)>) {
  repaired = preview.repaired
  found = shortfalls(history, preview.reversal, repaired)
  dependent = pages_behind_needed_doors(repaired, found)
  edits = involved_edits(history, preview.span, repaired, dependent)
  (found, edits.map(later => (later.target.episode, later.relation)))
}

fn findings_of(mistake: Request, later: [Request]) -> (List<Shortfall>, List<(Int, Relation)>) {
  history = story([mistake], later)
  findings_in(history, Preview.of(history, Target { episode: 1 }, home))
}

fn shortfalls_of(mistake: Request, later: [Request]) -> List<Shortfall> {
  findings_of(mistake, later).0
}

fn involved(mistake: Request, later: [Request]) -> List<(Int, Relation)> {
  findings_of(mistake, later).1
}

test "an edit occupies a mistake's space only while its button is still there" {
  milk = add("milk", at(2, 1, 1))
  expect involved(remove(tea), [relabel(yes, "x"), milk]) == [(3, :occupies)]
  expect involved(remove(tea), [milk, move(fifth, at(2, 2, 2))]) == []
  expect shortfalls_of(remove(tea), [milk]) == [:cell_taken(tea, at(2, 1, 1), by: fifth)]
}

test "an edit to the same button depends on the mistake, and may override it" {
  slip = move(tea, at(2, 2, 2))
  expect involved(slip, [relabel(no, "x"), relabel(tea, "chai")]) == [(3, :depends)]
  expect shortfalls_of(slip, [relabel(tea, "chai")]) == []
  expect shortfalls_of(slip, [each(move(tea, at(2, 1, 2)), remove(tea))]) == [:button_changed(tea)]
}

test "work on a page that the mistake added depends on it" {
  slip = add_page("Pain", at(1, 2, 1))
  later = each(add("head", at(3, 1, 1)), move(tea, at(3, 1, 1)))
  expect involved(slip, [later]) == [(2, :depends)]
  expect shortfalls_of(slip, [later])
    == [:page_in_use(PageId(3)), :needed_door(fifth, to: PageId(3))]
}

test "so does removing the other way to a page, or the page that a button came from" {
  expect involved(link(yes, drinks), [remove(drinks_door)]) == [(2, :depends)]
  expect shortfalls_of(link(yes, drinks), [remove(drinks_door)]) == [:needed_door(yes, to: drinks)]
  expect involved(remove(tea), [remove_page(drinks)]) == [(2, :depends)]
  expect shortfalls_of(remove(tea), [remove_page(drinks)]) == [:page_gone(tea, drinks)]
}

test "whenever a repair falls short it says so, and names a later edit" {
  set_time_limit(120s)

  // In the last three, a door has to stay, and its old cell happens to be taken too.
  for seed in List.filled_by(5000, i => i) + [18507, 63497, 72983] {
    history = random_history(u32(seed))
    for span in history.episodes() {
      target = Target { episode: history.edits[span.first].episode }
      preview = Preview.of(history, target, home) catch _ { continue }
      (mistake, repaired) = (history.net_change(span), preview.repaired)
      (found, later) = findings_in(history, preview)
      is_exact = mistake.pages.all((id, change) => repaired.pages.get(id) == change.before)
        and mistake.buttons.all((id, change) => repaired.buttons.get(id) == change.before)
      if is_exact { expect found.is_empty() }
      if later.is_empty() { expect is_exact }

      is_untouched =
        mistake.buttons.all((id, change) => history.board.buttons.get(id) == change.after)
      if is_untouched and not is_exact { expect not found.is_empty() }
    }
  }
}
