// Undoing a list of slips as one repair, with `--screen` and `--leave`.
import server/scenarios { check_concurrent }
import ./goldens {
  first_lines, month_of_slips, new_door_dragged, page_removed_in_second_slip, slips_that_cancel,
  three_buttons_moved, unhidden_door_dragged,
}
import ./setups { with_folder }
import ./steps { confirming, output_of, refusal, saver }

with scenarios

type OneOfThree = Int where 1 <= it <= 3
type Group = List<OneOfThree> where 1 <= it.size <= 3
type Groups = List<Group> where 1 <= it.size <= 4

test "a list's preview speaks of the end result" {
  with_folder(page_removed_in_second_slip, [], () => {
    expect output_of(each("undo 4,2", "undo 2.2,4-4,2.1,4.2")) == """
      Episode 2, Thu 2020-01-02 10:00, on the screen:
        move button 1 "yes" from 1:1,1 (Home) to 1:2,2 (Home)
        move button 3 "tea" from 2:1,1 (Drinks) to 1:2,1 (Home)

      Episode 4, Sat 2020-01-04 10:00, on the screen:
        remove page 2 "Drinks"
        move button 1 "yes" from 1:2,3 (Home) to 1:1,3 (Home)
        remove button 2 "Drinks" from 1:1,2 (Home)

      Later edits that now occupy its space, and are kept:
        5.1  add button 4 "milk" at 1:1,2 (Home)

      Later edits that depend on it, and are kept:
        3.1  move button 1 "yes" from 1:2,2 (Home) to 1:2,3 (Home)

      What can't be as it was:
        button 1 "yes" has been changed again since, and that stands
        button 2 "Drinks" can't have 1:1,2 (Home), which button 4 "milk" keeps

      The repair will:
        add page 2 "Drinks"
        move button 1 "yes" from 1:1,3 (Home) to 1:2,3 (Home)
        add button 2 "Drinks" at 1:1,1 (Home), to open page 2 "Drinks"
        move button 3 "tea" from 1:2,1 (Home) to 2:1,1 (Drinks)

      Nothing else will change. To go ahead, repeat the command with --confirm 57145fe6

      """

    expect saver("undo 4-2").exit_code == 2
    expect saver("undo 2,4-6") == refusal("6 isn't in the history")
  })
}

test "slips that cancel out need no room" {
  with_folder(slips_that_cancel, [], () => {
    expect output_of("undo 2,4") == """
      Episode 2, Thu 2020-01-02 10:00, on the screen:
        add button 2 "zz" at 1:1,2 (Home)

      Episode 4, Sat 2020-01-04 10:00, on the screen:
        remove button 2 "zz" from 1:1,2 (Home)

      There's nothing to undo.

      """
  })
}

test "the door of a page that has to stay goes back from another page" {
  with_folder(new_door_dragged, [], () => {
    expect output_of("undo 2,4") == """
      Episode 2, Thu 2020-01-02 10:00, on the screen:
        add page 3 "Drinks"
        add button 2 "Drinks" at 1:1,2 (Home), to open page 3 "Drinks"

      Episode 4, Sat 2020-01-04 10:00, on the screen:
        move button 2 "Drinks" from 1:1,2 (Home) to 2:1,1 (Food)

      Later edits that depend on it, and are kept:
        3.1  add button 3 "tea" at 3:1,1 (Drinks)

      What can't be as it was:
        page 3 "Drinks" stays, because later work uses it
        button 2 "Drinks" is still needed as the way to page 3 "Drinks"

      The repair will:
        move button 2 "Drinks" from 2:1,1 (Food) to 1:1,2 (Home)

      Nothing else will change. To go ahead, repeat the command with --confirm 1a8754fc

      """
  })
}

test "a list's repair is one episode, which can be undone, though not along with others" {
  with_folder(page_removed_in_second_slip, [], () => {
    before = output_of("show")
    expect output_of(confirming("undo 4,2.2")).starts_with("Saved in episode 6:")
    expect output_of("history").contains(", the undo of 2.2,4\n  6.1  add page 2")
    expect saver("undo 5-6") == refusal("episode 6 is an undo, so it can only be undone by itself")
    expect output_of(confirming("undo 6")).starts_with("Saved in episode 7:")
    expect output_of("show") == before
  })
}

test "a list's repair and an edit that want the same cell take turns" {
  with_folder(page_removed_in_second_slip, [], () => {
    check_concurrent("b {confirming("undo 2,4")}", "b add juice 1:1,1", reads: ["b show"])
  })
}

test "a list can be narrowed to the screen's edits" {
  with_folder(month_of_slips, ["old", "new"], () => {
    expect output_of("undo 1-6 --screen") == output_of("undo 2,4,6")
    expect output_of("undo 3-5 --screen") == output_of("undo 4")
    expect saver(each("undo 3,5 --screen", "undo 1.2 --screen"))
      == refusal("none of those edits was made on the screen, so --screen leaves nothing")

    // An undo that's left out is no obstacle.
    _ = output_of(confirming("undo 6"))
    expect output_of("undo 2-7 --screen") == output_of("undo 2,4,6")
  })
}

test "a month's slips are undone as one repair, however the list is written" {
  with_folder(month_of_slips, ["old", "new"], () => {
    expect output_of("undo 2-6 --screen --leave 1") == """
      Episode 2, Thu 2020-01-02 10:00, on the screen:
        move button 2 "tea" from 1:1,2 (Home) to 1:2,2 (Home)
        move button 3 "help" from 1:1,3 (Home) to 1:2,3 (Home)

      Episode 4, Sat 2020-01-04 10:00, on the screen:
        move button 2 "tea" from 1:2,2 (Home) to 1:3,2 (Home)
        remove button 3 "help" from 1:2,3 (Home)

      Episode 6, Mon 2020-01-06 10:00, on the screen:
        move button 1 "yes" from 1:1,1 (Home) to 1:2,1 (Home)

      Later edits that depend on it, and are kept:
        3.1  give button 3 "help" the recording 11507a0e

      Left alone, as you asked:
        button 1 "yes"

      The repair will:
        move button 2 "tea" from 1:3,2 (Home) to 1:1,2 (Home)
        add button 3 "help" at 1:1,3 (Home), with its recording

      Nothing else will change. To go ahead, repeat the command with --confirm 27e21b1c

      """

    expect output_of("undo 6,4.2,2,4.1,2.1 --leave 1 --confirm 27e21b1c") == """
      Saved in episode 7:
        move button 2 "tea" from 1:3,2 (Home) to 1:1,2 (Home)
        add button 3 "help" at 1:1,3 (Home), with its recording

      """

    expect output_of("history --screen --about help") == """
      Episode 2, Thu 2020-01-02 10:00, on the screen
        2.2  move button 3 "help" from 1:1,3 (Home) to 1:2,3 (Home)

      Episode 4, Sat 2020-01-04 10:00, on the screen
        4.2  remove button 3 "help" from 1:2,3 (Home)

      """

    expect saver("undo 6-7") == refusal("episode 7 is an undo, so it can only be undone by itself")
  })
}

test "only a button that a chosen edit touched can be left" {
  with_folder(page_removed_in_second_slip, [], () => {
    expect saver(each("undo 2,4 --leave 4", "undo 2-5 --screen --leave 1,4"))
      == refusal(`no chosen edit touched button 4 "milk", so it can't be left`)
    expect saver("undo 2,4 --leave {each("1,", "1-3", "x")}").exit_code == 2
  })
}

test "buttons that are left are listed once each, by number, under their latest labels" {
  with_folder(month_of_slips, ["old", "new"], () => {
    _ = output_of("relabel 2 chai")
    expect output_of(each("undo 4 --leave 3,2,3", "undo 2,4 --leave 2,3")).ends_with("""
        remove button 3 "help" from 1:2,3 (Home)

      Left alone, as you asked:
        button 2 "chai"
        button 3 "help"

      There's nothing to undo.

      """)
  })
}

test "a second --leave adds to the first" {
  with_folder(three_buttons_moved, [], () => {
    expect output_of("undo 2 --leave 1 --leave 2") == """
      Episode 2, Thu 2020-01-02 10:00, on the screen:
        move button 1 "yes" from 1:1,1 (Home) to 1:2,1 (Home)
        move button 2 "no" from 1:1,2 (Home) to 1:2,2 (Home)
        move button 3 "tea" from 1:1,3 (Home) to 1:2,3 (Home)

      Left alone, as you asked:
        button 1 "yes"
        button 2 "no"

      The repair will:
        move button 3 "tea" from 1:2,3 (Home) to 1:1,3 (Home)

      Nothing else will change. To go ahead, repeat the command with --confirm dfc3826c

      """
  })
}

test "an undo leaves just the buttons that --leave names, however they're grouped" (
  groups: Groups,
) {
  named = groups.flat_map(group => copy group)
  lists = groups.map(group => group.map(id => "{id}").join(","))
  with_folder(three_buttons_moved, [], () => {
    undo = "undo 2 --leave {lists.join(" --leave ")}"
    expect output_of(undo) == output_of("undo 2 --leave {lists.join(",")}")

    _ = saver(confirming(undo))
    second_row = output_of("show").lines()[3]
    for id in 1..=3 { expect second_row.contains("[{id} ") == named.has(id) }
  })
}

test "a page that stays for a button that's left alone isn't put down to later work" {
  with_folder(first_lines(unhidden_door_dragged, 2), [], () => {
    expect output_of("undo 1 --leave 1") == """
      Episode 1, Wed 2020-01-01 10:00, by a helper:
        add page 2 "Drinks"
        add button 1 "Drinks" at 1:1,1 (Home), to open page 2 "Drinks"

      What can't be as it was:
        page 2 "Drinks" stays, because of a button that's left alone

      Left alone, as you asked:
        button 1 "Drinks"

      There's nothing to undo.

      """
  })
}
