import ./boards { Button, ButtonId, Page, home }
import ./histories { Span }
import ./requests { RenamePage, Request, SetPicture }
import ./samples {
  add, add_page, at, drinks, drinks_door, hide, link, move, no, only, perform, record, relabel,
  remove, remove_page, story, tea, unhide, yes,
}
import ./stories { history_of_dragged_doors, random_history, random_slips }

const first = only(1)

fn code_of(history: History) -> Text { Preview.of(history, first, home).code() }

test "a preview shows the mistake, the later edits, what falls short and the repair" {
  mistake = [remove(tea), move(no, at(1, 2, 2))]
  history = story(mistake, [add("milk", at(2, 1, 1)), relabel(no, "never"), relabel(yes, "ja")])
  expect Preview.of(history, first, home).text(history, Zone.new_utc()) == """
    Episode 1, Thu 1970-01-01 00:00, on the screen:
      remove button 4 "tea" from 2:1,1 (Drinks)
      move button 2 "no" from 1:1,2 (Home) to 1:2,2 (Home)

    Later edits that now occupy its space, and are kept:
      2.1  add button 5 "milk" at 2:1,1 (Drinks)

    Later edits that depend on it, and are kept:
      3.1  relabel button 2 "no" as "never"

    What can't be as it was:
      button 4 "tea" can't have 2:1,1 (Drinks), which button 5 "milk" keeps

    The repair will:
      move button 2 "never" from 1:2,2 (Home) to 1:1,2 (Home)
      add button 4 "tea" at 2:1,2 (Drinks)

    Nothing else will change. To go ahead, repeat the command with --confirm {code_of(history)}

    """
}

test "one edit can be undone without the rest of its episode" {
  history = story([relabel(yes, "ja"), remove(tea), relabel(no, "nein")], [])
  repaired = Preview.of(history, only(1, step: 2), home).repaired
  expect repaired == story([relabel(yes, "ja"), relabel(no, "nein")], []).board
}

test "an episode that put itself right has nothing to undo" {
  history = story([move(tea, at(2, 2, 2)), move(tea, at(2, 1, 1))], [])
  expect Preview.of(history, first, home).text(history, Zone.new_utc())
    == "There's nothing to undo.\n"
}

test "the code changes only when the repair does" {
  var history = story([remove(tea), relabel(no, "x"), relabel(ButtonId(3), "y")], [])
  code = code_of(history)
  perform(edit history, remove(yes))
  expect code_of(history) == code
  perform(edit history, add("milk", at(2, 1, 1)))
  expect code_of(history) != code
}

test "an undo that can't be made says why" {
  later = [at(1, 1, 1), at(1, 2, 1), at(1, 2, 2), at(1, 2, 3)].map(place => add("new", place))
  history = story([remove(yes)], later)
  expect Preview.of(history, first, home) fails Refused {
    reason: `there's no free cell for "yes" (see edit 2.1). Free one, or name a page that has room with --overflow`,
  }

  expect not Preview.of(history, first, drinks).is_empty()
  expect Preview.of(history, first, PageId(9)) fails Refused { reason: "page 9 isn't on the board" }
  expect Preview.of(history, only(9), home) fails Refused { reason: "9 isn't in the history" }
}

// The lines under one heading of a preview.
fn lines_under(title: Str, mistake: [Request], later: [Request]) -> List<Text> {
  history = story(mistake, later)
  text = Preview.of(history, first, home).text(history, Zone.new_utc())
  rest = text.cut_text("{title}:\n").1 else return []
  rest.cut_text("\n\n").0.lines().map(line => copy line.trim())
}

test "a preview has a line for each part of a button that the repair changes" {
  picture = Request.picture(SetPicture { button: no, picture: "cross" })
  mistake = [
    move(no, at(1, 2, 2)),
    relabel(no, "nay"),
    picture,
    record(no, "nay"),
    link(no, drinks),
    hide(no),
  ]
  expect lines_under("The repair will", mistake, []) == [
    `move button 2 "nay" from 1:2,2 (Home) to 1:1,2 (Home)`,
    `relabel button 2 "nay" as "no"`,
    `give button 2 "nay" no picture`,
    `give button 2 "nay" no recording`,
    `have button 2 "nay" open nothing`,
    `unhide button 2 "nay"`,
  ]

  expect lines_under("The repair will", [link(yes, drinks), link(drinks_door, none)], [])
    == [`have button 1 "yes" open nothing`, `have button 3 "Drinks" open page 2 "Drinks"`]
}

test "a preview says which pages and doors can't be as they were" {
  title = "What can't be as it was"
  expect lines_under(title, [remove(tea)], [remove_page(drinks)])
    == [`button 4 "tea" had page 2 "Drinks", which has been removed`]
  expect lines_under(title, [add_page("Pain", at(1, 2, 1))], [add("head", at(3, 1, 1))]) == [
    `page 3 "Pain" stays, because later work uses it`,
    `button 5 "Pain" is still needed as the way to page 3 "Pain"`,
  ]

  cups = Request.rename_page(RenamePage { page: drinks, name: "Cups" })
  mugs = Request.rename_page(RenamePage { page: drinks, name: "Mugs" })
  expect lines_under(title, [cups], [mugs])
    == [`page 2 "Mugs" has been changed again since, and that stands`]
}

test "a preview doesn't call a later edit kept if the repair overrides it" {
  // The slip was put right by hand, and later the button was moved there on purpose.
  slip = move(tea, at(2, 2, 2))
  later = [move(tea, at(2, 1, 1)), slip]
  expect lines_under("Later edits that depend on it, and are kept", [slip], later)
    == [`2.1  move button 4 "tea" from 2:2,2 (Drinks) to 2:1,1 (Drinks)`]
  expect lines_under("Later edits that the repair overrides", [slip], later)
    == [`3.1  move button 4 "tea" from 2:1,1 (Drinks) to 2:2,2 (Drinks)`]
}

test "a preview says whether a later hiding is overridden or kept" {
  expect lines_under("Later edits that the repair overrides", [hide(tea)], [unhide(tea), hide(tea)])
    == [`3.1  hide button 4 "tea"`]

  slip = relabel(tea, "tee")
  expect lines_under("Later edits that depend on it, and are kept", [slip], [hide(tea)])
    == [`2.1  hide button 4 "tee"`]
  expect lines_under("What can't be as it was", [slip], [hide(tea)]) == []
}

test "a button that was removed while it was hidden comes back hidden" {
  history = story([record(tea, "tea, please"), link(tea, home), hide(tea)], [remove(tea)])
  preview = Preview.of(history, only(2), home)
  expect preview.repaired.buttons[tea].hidden
  expect Names.of(history).describe(preview.repair)
    == [`add button 4 "tea" at 2:1,1 (Drinks), with its recording, to open page 1 "Home", hidden`]
}

// Saves the undo of an episode or an edit.
fn undo(edit history: History, episode: Int, step: Int? = none) {
  target = Target { episode, step }
  repaired = Preview.of(history, only(episode, step), home).repaired
  history.replay([
    history.edit_to(repaired, :undo(target), Moment.epoch()) else panic("it changes"),
  ])
}

test "what came back unchanged stays away too, and the rest of the mistake is undone" {
  var history = story([remove_page(drinks), remove(yes)], [])
  undo(edit history, 1, step: 1)
  perform(edit history, remove_page(drinks))
  undo(edit history, 3)
  perform(edit history, remove(tea))
  perform(edit history, remove_page(drinks), after: 1s)
  expect Preview.of(history, first, home).text(history, Zone.new_utc()).contains("""
    What can't be as it was:
      page 2 "Drinks" came back, and edit 5.2 removed it again
      button 3 "Drinks" came back, and edit 5.2 removed it again
      button 4 "tea" came back, and edit 5.1 removed it again

    The repair will:
      add button 1 "yes" at 1:1,1 (Home)

    Nothing else will change.
    """)
}

test "a new door goes where an old one was, even one that came back and was removed again" {
  var history = story([link(yes, drinks), remove(drinks_door), remove_page(drinks)], [])
  undo(edit history, 1, step: 2)
  perform(edit history, remove(drinks_door))
  board = Preview.of(history, first, home).repaired
  expect not board.buttons.has(drinks_door) and board.buttons[ButtonId(5)].place == at(1, 1, 3)
}

test "two slips on one button are undone, newest first" {
  slip = move(tea, at(2, 2, 2))
  var history = story([slip], [each(move(tea, at(2, 1, 2)), remove(tea))])
  for episode in [2, 1] { undo(edit history, episode) }
  expect history.board == history.start.board
}

// All that can be said of a button or a page. The first is whether it's there.
fn button_facts(found: Button?) -> List<Text> {
  button = found else return ["gone"]
  [
    "there",
    "at {button.place}",
    "says {button.label}",
    "shows {button.picture else ""}",
    "plays {button.recording else ""}",
    "opens {Int(button.opens else PageId(0))}",
    "hidden {button.hidden}",
  ]
}

fn page_facts(found: Page?) -> List<Text> {
  page = found else return ["gone"]
  ["there", "called {page.name}"]
}

// For each thing that an edit made so, whether it's so on this board.
fn standing(delta: Delta, board: Board) -> List<Bool> {
  var facts = delta.pages.map(
    (id, change) => [change.before, change.after, board.pages.get(id)].map(page => page_facts(page))
  )
  facts.append(delta.buttons.map((id, change) => {
    [change.before, change.after, board.buttons.get(id)].map(button => button_facts(button))
  }))

  facts.flat_map(sides => {
    (before, after, now) = (sides[0], sides[1], sides[2])
    made = if before[0] == after[0] {
      after.filter(fact => not before.has(fact))
    } else {
      [after[0]]
    }

    made.map(fact => now.has(fact))
  })
}

test "a preview lists each later edit that the repair takes away, and none that it leaves whole" {
  hiding = each(false, true)
  var overridden = 0
  for seed in 0..2000 {
    history = random_history(u32(seed), hiding)
    for span in history.episodes() {
      preview = Preview.of(history, only(history.edits[span.first].episode), home) catch _ {
        continue
      }

      text = preview.text(history, Zone.new_utc())
      listed = (text.cut_text("the repair overrides:").1 else "").cut_text("\n\n").0
      for position in span.end..history.edits.size {
        later = history.edits[position]
        step = history.edits[..=position].count(made => made.episode == later.episode)
        (now, next) =
          (standing(later.delta, history.board), standing(later.delta, preview.repaired))
        if listed.contains("\n  {later.episode}.{step}  ") {
          expect next.has(false)
          overridden += 1
        } else {
          for index, stands in now { expect next[index] or not stands }
        }
      }
    }
  }

  expect overridden >= 100
}

test "a list's shortfalls are pages and then buttons, by number" {
  cups = Request.rename_page(RenamePage { page: drinks, name: "Cups" })
  mugs = Request.rename_page(RenamePage { page: drinks, name: "Mugs" })
  slips = [cups, relabel(yes, "a"), relabel(tea, "b"), relabel(no, "c")]
  history = story([], slips + [relabel(tea, "d"), relabel(no, "e"), relabel(yes, "f"), mugs])
  preview = Preview.of(history, Choice { items: [:range(1, 4)] }, home)
  expect preview.text(history, Zone.new_utc()).contains("""
    What can't be as it was:
      page 2 "Mugs" has been changed again since, and that stands
      button 1 "f" has been changed again since, and that stands
      button 2 "e" has been changed again since, and that stands
      button 4 "d" has been changed again since, and that stands

    """)
}

test "a list brings back a button for its latest removal, and not for an earlier one" {
  var history = story([remove(tea)], [])
  undo(edit history, 1)
  for request in [relabel(tea, "chai"), remove(tea), relabel(no, "nein")] {
    perform(edit history, request)
  }

  with_latest = Choice { items: [:range(1, 1), :range(4, 4)] }
  expect Preview.of(history, with_latest, home).repaired.buttons[tea].label == "chai"

  without = Preview.of(history, Choice { items: [:range(1, 1), :range(5, 5)] }, home)
  expect not without.repaired.buttons.has(tea)
  expect without.text(history, Zone.new_utc()).contains("came back, and edit 4.1 removed it again")
}

fn positions_in(spans: [Span]) -> List<Int> {
  spans.flat_map(span => List.filled_by(span.end - span.first, i => span.first + i))
}

// A list that names each edit in these spans by its own number.
fn items_for(history: History, spans: [Span]) -> List<choices.Item> {
  positions_in(spans).map(position => choices.Item.one(history.target_at(position)))
}

test "a list takes away no other edit's work without saying so, however it's written" {
  set_time_limit(120s)
  hiding = each(false, true)
  var overridden = 0
  for seed in 0..2000 {
    history = random_history(u32(seed), hiding)
    for spans in random_slips(history, u32(seed)) {
      (chosen, items) = (positions_in(spans), items_for(history, spans))
      if items.size < 2 { continue }
      preview = Preview.of(history, Choice { items }, home) catch _ { continue }
      text = preview.text(history, Zone.new_utc())
      respelled = Preview.of(history, Choice { items: items.reversed() + items }, home)
      expect respelled.text(history, Zone.new_utc()) == text

      listed = (text.cut_text("the repair overrides:").1 else "").cut_text("\n\n").0
      for position in chosen[0]..history.edits.size {
        if chosen.has(position) { continue }
        made = history.edits[position].delta
        (now, next) = (standing(made, history.board), standing(made, preview.repaired))
        if listed.contains("\n  {history.target_at(position).number()}  ") {
          expect next.has(false)
          overridden += 1
        } else if not is_redone_by_a_slip(history, position, chosen) {
          for index, stands in now { expect next[index] or not stands }
        }
      }
    }
  }

  expect overridden >= 100
}

// Whether a newer chosen edit touched what this one did. What stands today may then be its doing.
fn is_redone_by_a_slip(history: History, position: Size, chosen: [Int]) -> Bool {
  made = history.edits[position].delta
  chosen.any(other => {
    slip = history.edits[other].delta
    other > position
      and (slip.pages.any((id, _) => made.pages.has(id))
        or slip.buttons.any((id, _) => made.buttons.has(id)))
  })
}

// The preview of undoing these slips. It's none if that's refused.
fn preview_leaving(history: History, spans: [Span], leave: Set<ButtonId>) -> Preview? {
  Preview.of(history, Choice { items: items_for(history, spans), leave }, home) catch _ { none }
}

fn pages_that_stay(preview: Preview, history: History, reason: Str) -> List<PageId> {
  (text, names) = (preview.text(history, Zone.new_utc()), Names.of(history))
  preview.repaired.pages.keys()
    .filter(page => text.contains("{names.page(page)} stays, {reason}\n"))
}

const for_work = "because later work uses it"
const for_left = "because of a button that's left alone"

test "a preview gives the true reason for a page that stays, whichever buttons are left" {
  set_time_limit(120s)
  var blamed_work = 0, blamed_left = 0
  for seed in 0..3000 {
    history = history_of_dragged_doors(u32(seed))
    if history.edits.is_empty() { continue }
    leave = Set.of([ButtonId(3 + seed % 7), ButtonId(3 + seed / 7 % 7)])

    // If every edit from some point on is chosen, there's no later work.
    to_the_end = Span { first: seed % history.edits.size / 2, end: history.edits.size }
    if preview_leaving(history, [to_the_end], leave) is some(preview) {
      expect pages_that_stay(preview, history, for_work).is_empty()
    }

    for spans in random_slips(history, u32(seed)) {
      preview = preview_leaving(history, spans, leave) else continue
      unasked = preview_leaving(history, spans, Set()) else continue
      expect pages_that_stay(unasked, history, for_left).is_empty()

      // Later work would keep its page without --leave too, and by a button that isn't left.
      for page in pages_that_stay(preview, history, for_work) {
        expect unasked.repaired.pages.has(page)
        expect preview.repaired.buttons.any(
          (id, button) => uses_page(button, page) and not leave.has(id)
        )
        blamed_work += 1
      }

      // No other button that's on the page, or opens it, would do the same with every slip
      // reversed.
      for page in pages_that_stay(preview, history, for_left) {
        is_used = preview.reversal.wished.buttons.any((id, wish) => {
          now = preview.repaired.buttons.get(id) else return false
          not leave.has(id)
            and (wish.place.page == page and now.place.page == page
              or wish.opens == page and now.opens == page)
        })

        expect not is_used or not unasked.repaired.pages.has(page)
        blamed_left += 1
      }
    }
  }

  expect blamed_work >= 100 and blamed_left >= 100
}

fn uses_page(button: Button, page: PageId) -> Bool {
  button.place.page == page or button.opens == page
}

test "a page is put down to a button that's left alone just if nothing else keeps it" {
  (pain, head, eyes) = (PageId(3), PageId(4), ButtonId(7))
  slip = [add_page("Pain", at(1, 2, 1)), add_page("Head", at(3, 1, 1)), add("eyes", at(4, 1, 1))]
  (later, for_eyes): (List<Request>, List<PageId>) = match each(0..3) {
    0 => ([], [pain, head])
    1 => ([add("back", at(3, 2, 2))], [head])
    else => ([add("ears", at(4, 2, 2))], [])
  }

  history = story(slip, later)
  preview = Preview.of(history, Choice { ..first, leave: Set.of([eyes]) }, home)
  expect pages_that_stay(preview, history, for_left) == for_eyes
  expect pages_that_stay(preview, history, for_work)
    == [pain, head].filter(page => not for_eyes.has(page))
}
