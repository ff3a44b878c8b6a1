import ./samples { at, drinks, move, relabel, remove_page, small_history, story, tea, yes }

fn listed(about: Str?) -> Text {
  history = story([relabel(yes, "Yes!"), move(tea, at(2, 2, 2))], [remove_page(drinks)])
  episodes(history, about, zone.parse_posix("JST-9") else panic("that's a zone"))
}

test "episodes are listed in local time, with a number for each edit" {
  expect listed(none) == """
    Episode 1, Thu 1970-01-01 09:00, on the screen
      1.1  relabel button 1 "yes" as "Yes!"
      1.2  move button 4 "tea" from 2:1,1 (Drinks) to 2:2,2 (Drinks)

    Episode 2, Fri 1970-01-02 09:00, on the screen
      2.1  remove page 2 "Drinks"
           remove button 3 "Drinks" from 1:1,3 (Home)
           remove button 4 "tea" from 2:2,2 (Drinks)

    """
}

test "a search ignores case, and keeps the edits' numbers" {
  expect listed("TEA").contains("1.2  move") and not listed("TEA").contains("1.1")
  expect listed("coffee") == "No edits were found.\n"
}

expect episodes(small_history(), none, Zone.new_utc()) == "No edits were found.\n"
