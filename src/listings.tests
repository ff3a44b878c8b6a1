import ./samples {
  at, boards_of, drinks, move, relabel, remove_page, small_history, story, tea, yes,
}
import ./stories { random_history }

fn listed(about: Str?) -> Text {
  history = story([relabel(yes, "Yes!"), move(tea, at(2, 2, 2))], [remove_page(drinks)])
  episodes(history, about, zone.parse_posix("JST-9") else panic("that's a zone"))
}

test "episodes are listed in local time, with a number for each edit" {
  expect listed(none) == """
    Episode 1, Thu 1970-01-01 09:00, on the screen
      1.1  relabel button 1 "yes" as "Yes!"
      1.2  move button 4 "tea" from 2:1,1 (Drinks) to 2:2,2 (Drinks)

    Episode 2, Fri 1970-01-02 09:00, on the screen
      2.1  remove page 2 "Drinks"
           remove button 3 "Drinks" from 1:1,3 (Home)
           remove button 4 "tea" from 2:2,2 (Drinks)

    """
}

test "a search ignores case, and keeps the edits' numbers" {
  expect listed("TEA").contains("1.2  move") and not listed("TEA").contains("1.1")
  expect listed("coffee") == "No edits were found.\n"
}

expect episodes(small_history(), none, Zone.new_utc()) == "No edits were found.\n"

// The numbers of the edits that a search has to list, worked out from every board in the history.
fn numbers_about(history: History, sought: Str) -> List<Text> {
  (boards, names) = (boards_of(history), Names.of(history))
  var numbers = List<Text>()
  for position, made in history.edits {
    is_mentioned = names.describe(made.delta).any(line => line.lower_ascii().contains(sought))
    was_called = boards.any(board => {
      board.pages.any(
        (id, page) => made.delta.pages.has(id) and page.name.lower_ascii().contains(sought)
      )
        or board.buttons.any(
          (id, button) => made.delta.buttons.has(id) and button.label.lower_ascii().contains(sought)
        )
    })

    step = history.edits[..=position].count(other => other.episode == made.episode)
    if is_mentioned or was_called { numbers.push("{made.episode}.{step}") }
  }

  numbers
}

test "a search lists just the edits that mention it, or are to something that was ever called so" (
  seed: u32,
  forgotten: u8,
) {
  var history = random_history(seed)
  if history.episodes().get(forgotten % 8) is some(span) { history.forget(span.first) }
  for sought in ["word 0", "d 1", "tea", "drinks", "home", "move"] {
    lines = episodes(history, sought.upper_ascii(), Zone.new_utc()).lines().map(line => copy line)
    numbers = lines.filter(line => line.starts_with("  ") and line[2] != ' ')
    expect numbers.map(line => copy line.trim().cut(' ').0) == numbers_about(history, sought)
  }
}
