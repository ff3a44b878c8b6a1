import ./options { Edits }
import ./samples { no, perform, relabel, small_history, yes }

// Episodes 1 to 5 have two edits each but 3, which has one. Episode 6 is an undo.
fn sample() -> History {
  var history = small_history()
  {
    for episode in 1..=5 {
      perform(edit history, relabel(yes, "yes {episode}"))
      if episode != 3 {
        perform(edit history, relabel(no, "no {episode}"), after: 1s)
      }
    }

    perform(edit history, relabel(yes, "yes"), by: :undo(Target { episode: 5 }))
  } catch _ {
    panic("a label can always be changed")
  }

  history
}

fn selected(list: Str) -> Selection {
  edits = Edits.read(list) else panic("the list is well formed")
  Selection.of(sample(), Choice { items: edits.items })
}

fn spelling(list: Str) -> Text { histories.numbers(selected(list).targets()) }

test "a standard form is oldest first, without ranges, and gives a whole episode by its number" {
  expect spelling(each("4-5,1,2.2", "5.2,2.2,1-1,4,5.1,4.1,1")) == "1,2.2,4,5"
  expect spelling(each("2.2,2.1", "2,2", "2-2")) == "2"
  expect spelling("3.1,3.1") == "3" and spelling("3.1") == "3.1"
}

test "chosen edits with no other between them are one slip" {
  expect selected("1.2,2,3,4.2").slips == [Span { first: 1, end: 5 }, Span { first: 6, end: 7 }]
}

test "a list is refused if it names what isn't in the history" {
  (list, missing) =
    each(("1,7", "7"), ("0-2", "0"), ("2-99999999999", "99999999999"), ("1,3.2", "3.2"))
  expect selected(list) fails Refused { reason: "{missing} isn't in the history" }
}

test "an undo can be chosen only by itself" {
  expect spelling(each("6", "6-6", "6.1,6")) == "6"
  expect selected(each("5-6", "6.1,1.1")) fails Refused {
    reason: "episode 6 is an undo, so it can only be undone by itself",
  }
}

test "a malformed list or a backward range isn't read" {
  for list in ["", ",", "1,", ",1", "1,,2", "1, 2", "4-2", "1-", "1,-2", "1,+2", "1--2", "1-2-3"] {
    expect Edits.read(list) is none
  }

  for list in ["1.1-2", "1-2.1", "1,2.", "1,2.-1", "1,2.1.1", "1,x", "1-99999999999999999999"] {
    expect Edits.read(list) is none
  }
}

type Number = Int where 1 <= it <= 5

test "how a list is written doesn't change what's chosen" (ranges: List<(Number, Number)>) {
  history = sample()
  var written = List<Item>(), by_edit = List<Item>()
  for (one, other) in ranges { written.push(:range(min(one, other), max(one, other))) }
  for position, made in reverse history.edits {
    if ranges.any(((one, other)) => min(one, other) <= made.episode <= max(one, other)) {
      by_edit.extend([Item.one(history.target_at(position)); 2])
    }
  }

  expect Selection.of(history, Choice { items: written })
    == Selection.of(history, Choice { items: by_edit })
}
