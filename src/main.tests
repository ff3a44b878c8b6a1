// These tests run the real main on a simulated machine.
import server/scenarios { check_concurrent, run_command, wait }
import ./scenes/goldens {
  first_lines, month_of_slips, new_door_dragged, page_removed_in_second_slip, slips_that_cancel,
  tea_removed_twice, three_buttons_moved, unhidden_door_dragged,
}
import ./scenes/setups { with_board, with_folder, with_hidden_milk }
import ./scenes/steps { confirming, journal_text, next_week, output_of, refusal, saver }

with scenarios

test "every kind of edit shows on the board" {
  with_board(() => {
    expect output_of("move 1 1:2,1")
      == "Saved in episode 1:\n  move button 1 \"yes\" from 1:1,1 (Home) to 1:2,1 (Home)\n"
    expect output_of("move 1 1:2,1") == "The board is like that already.\n"
    for arguments in [
      "swap 2 3",
      "relabel 2 never",
      "picture 1 thumb",
      "add back 2:2,3 --picture arrow",
      "link 5 1",
      "silence 4",
      "rename-page 2 Cups",
      "add-page Spare 1:2,2",
      "remove-page 3",
      "add oops 1:1,1",
      "remove 7",
    ] {
      _ = output_of(arguments)
    }

    expect run_command("b record 2 -", input: "no!").exit_code == 0
    expect output_of("show") == """
      Page 1 "Home"
         1                2              3
      1  .                [3 Drinks →2]  [2 never ♪]
      2  [1 yes (thumb)]  .              .

      Page 2 "Cups"
         1        2  3
      1  [4 tea]  .  .
      2  .        .  [5 back (arrow) →1]

      """
  })
}

test "a refused command says why, and saves nothing" {
  with_board(() => {
    before = journal_text()
    expect saver("move 1 1:1,2") == refusal("two buttons would be at 1:1,2 (Home)")
    expect saver("add x 1:3,1") == refusal("there's no cell 1:3,1 (Home)")
    expect saver("add x 9:1,1") == refusal("there's no cell 9:1,1")
    expect saver("remove 9") == refusal("button 9 isn't on the board")
    expect saver("link 1 9") == refusal(`button 1 "yes" would open a page that isn't on the board`)
    expect saver(each("remove 3", "link 3", "move 3 2:2,2"))
      == refusal(`page 2 "Drinks" would have no way to it from the home page`)
    expect saver("remove-page 1") == refusal("the home page can't be removed")
    expect saver("record 1 empty.wav") == refusal("the recording is empty")
    expect saver("record 1 lost.wav") == refusal(`"lost.wav": no such file or folder`)
    expect saver("init") == refusal("there's already a board in that folder")
    expect run_command("other show")
      == refusal("there's no board in that folder. Make one with init")
    for cell in ["1:0,1", "1:1,100", "1:1", "x"] { expect saver("add x {cell}").exit_code == 2 }
    expect journal_text() == before
  })
}

test "the history lists episodes, and can be searched" {
  with_board(() => {
    wait(3m)
    _ = output_of("remove 4")
    expect output_of("history").lines().filter(line => line.starts_with("Episode")).size == 2
    found = output_of("history --about YES").lines()
    expect found.size == 2 and found[1] == `  1.1  add button 1 "yes" at 1:1,1 (Home)`
  })
}

test "a mistake from weeks ago is undone, and that can be undone too" {
  with_board(() => {
    for arguments in ["remove 4", "add milk 2:1,1", "relabel 1 ja"] { next_week(arguments) }
    before = output_of("show")
    confirm = confirming("undo 2")
    expect output_of("show") == before

    expect output_of(confirm)
      == "Saved in episode 5:\n  add button 4 \"tea\" at 2:1,2 (Drinks), with its recording\n"
    after = output_of("show")
    expect after.contains("[5 milk]  [4 tea ♪]") and after.contains("[1 ja]")
    expect saver(confirm) == refusal("there's nothing to undo")

    _ = output_of(confirming("undo 5"))
    expect output_of("show") == before and output_of("history").contains("the undo of 2")
  })
}

test "a repair that has changed since its preview isn't made" {
  with_board(() => {
    next_week("remove 4")
    confirm = confirming("undo 2.1")
    _ = output_of("add milk 2:1,1")
    expect saver(confirm)
      == refusal("that code isn't for the repair as it is now. Preview it again")
    expect not output_of("show").contains("tea")
    expect saver(each("undo 2.", "undo x")).exit_code == 2
  })
}

test "an undo and an edit that want the same cell take turns" {
  with_board(() => {
    next_week("remove 4")
    check_concurrent("b {confirming("undo 2")}", "b add milk 2:1,1", reads: ["b show"])
  })
}

table Step | arguments: Str {
  show     | "b show"
  add      | "b add milk 1:2,1"
  move     | "b move 1 1:2,1"
  record   | "b record 4 noise.wav"
  tidy     | "b tidy --keep-days 0"
}

test "two commands at once act as if one ran after the other" (first: Step, second: Step) {
  with_board(() => check_concurrent(first.arguments, second.arguments, reads: ["b show"]))
}

test "undoing the earlier of two removals leaves the work between them to the later" {
  with_folder(tea_removed_twice, ["old", "new"], () => {
    expect output_of("undo 2") == """
      Episode 2, Sat 2020-01-11 10:00, on the screen:
        remove button 2 "tea" from 1:1,2 (Home)

      Later edits that depend on it, and are kept:
        3.1  add button 2 "tea" at 1:1,2 (Home), with its recording
        4.1  give button 2 "tea" the recording 11507a0e
        4.2  relabel button 2 "tea" as "chai"
        5.1  remove button 2 "chai" from 1:1,2 (Home)

      What can't be as it was:
        button 2 "chai" came back, and edit 5.1 removed it again

      There's nothing to undo.

      """

    expect output_of(confirming("undo 5"))
      == "Saved in episode 6:\n  add button 2 \"chai\" at 1:1,2 (Home), with its recording\n"
  })
}

test "a search by a button's label finds the slip from when it had another" {
  with_folder(tea_removed_twice, ["old", "new"], () => {
    expect output_of("history --about CHAI") == """
      Episode 1, Wed 2020-01-01 10:00, by a helper
        1.2  add button 2 "tea" at 1:1,2 (Home)
        1.3  give button 2 "tea" the recording cba06b57

      Episode 2, Sat 2020-01-11 10:00, on the screen
        2.1  remove button 2 "tea" from 1:1,2 (Home)

      Episode 3, Sun 2020-01-12 10:00, the undo of 2
        3.1  add button 2 "tea" at 1:1,2 (Home), with its recording

      Episode 4, Mon 2020-01-13 10:00, by a helper
        4.1  give button 2 "tea" the recording 11507a0e
        4.2  relabel button 2 "tea" as "chai"

      Episode 5, Mon 2020-01-20 10:00, on the screen
        5.1  remove button 2 "chai" from 1:1,2 (Home)

      """
  })
}

test "the history can be narrowed to the screen's edits, with or without a search" {
  with_folder(tea_removed_twice, ["old", "new"], () => {
    expect output_of(each("history --screen", "history --screen --about chai")) == """
      Episode 2, Sat 2020-01-11 10:00, on the screen
        2.1  remove button 2 "tea" from 1:1,2 (Home)

      Episode 5, Mon 2020-01-20 10:00, on the screen
        5.1  remove button 2 "chai" from 1:1,2 (Home)

      """

    expect output_of("history --screen --about yes") == "No edits were found.\n"
  })
}

test "a list's preview speaks of the end result" {
  with_folder(page_removed_in_second_slip, [], () => {
    expect output_of(each("undo 4,2", "undo 2.2,4-4,2.1,4.2")) == """
      Episode 2, Thu 2020-01-02 10:00, on the screen:
        move button 1 "yes" from 1:1,1 (Home) to 1:2,2 (Home)
        move button 3 "tea" from 2:1,1 (Drinks) to 1:2,1 (Home)

      Episode 4, Sat 2020-01-04 10:00, on the screen:
        remove page 2 "Drinks"
        move button 1 "yes" from 1:2,3 (Home) to 1:1,3 (Home)
        remove button 2 "Drinks" from 1:1,2 (Home)

      Later edits that now occupy its space, and are kept:
        5.1  add button 4 "milk" at 1:1,2 (Home)

      Later edits that depend on it, and are kept:
        3.1  move button 1 "yes" from 1:2,2 (Home) to 1:2,3 (Home)

      What can't be as it was:
        button 1 "yes" has been changed again since, and that stands
        button 2 "Drinks" can't have 1:1,2 (Home), which button 4 "milk" keeps

      The repair will:
        add page 2 "Drinks"
        move button 1 "yes" from 1:1,3 (Home) to 1:2,3 (Home)
        add button 2 "Drinks" at 1:1,1 (Home), to open page 2 "Drinks"
        move button 3 "tea" from 1:2,1 (Home) to 2:1,1 (Drinks)

      Nothing else will change. To go ahead, repeat the command with --confirm 57145fe6

      """

    expect saver("undo 4-2").exit_code == 2
    expect saver("undo 2,4-6") == refusal("6 isn't in the history")
  })
}

test "slips that cancel out need no room" {
  with_folder(slips_that_cancel, [], () => {
    expect output_of("undo 2,4") == """
      Episode 2, Thu 2020-01-02 10:00, on the screen:
        add button 2 "zz" at 1:1,2 (Home)

      Episode 4, Sat 2020-01-04 10:00, on the screen:
        remove button 2 "zz" from 1:1,2 (Home)

      There's nothing to undo.

      """
  })
}

test "a list's repair is one episode, which can be undone, though not along with others" {
  with_folder(page_removed_in_second_slip, [], () => {
    before = output_of("show")
    expect output_of(confirming("undo 4,2.2")).starts_with("Saved in episode 6:")
    expect output_of("history").contains(", the undo of 2.2,4\n  6.1  add page 2")
    expect saver("undo 5-6") == refusal("episode 6 is an undo, so it can only be undone by itself")
    expect output_of(confirming("undo 6")).starts_with("Saved in episode 7:")
    expect output_of("show") == before
  })
}

test "a list's repair and an edit that want the same cell take turns" {
  with_folder(page_removed_in_second_slip, [], () => {
    check_concurrent("b {confirming("undo 2,4")}", "b add juice 1:1,1", reads: ["b show"])
  })
}

test "a list can be narrowed to the screen's edits" {
  with_folder(month_of_slips, ["old", "new"], () => {
    expect output_of("undo 1-6 --screen") == output_of("undo 2,4,6")
    expect output_of("undo 3-5 --screen") == output_of("undo 4")
    expect saver(each("undo 3,5 --screen", "undo 1.2 --screen"))
      == refusal("none of those edits was made on the screen, so --screen leaves nothing")

    // An undo that's left out is no obstacle.
    _ = output_of(confirming("undo 6"))
    expect output_of("undo 2-7 --screen") == output_of("undo 2,4,6")
  })
}

test "a month's slips are undone as one repair, however the list is written" {
  with_folder(month_of_slips, ["old", "new"], () => {
    expect output_of("undo 2-6 --screen --leave 1") == """
      Episode 2, Thu 2020-01-02 10:00, on the screen:
        move button 2 "tea" from 1:1,2 (Home) to 1:2,2 (Home)
        move button 3 "help" from 1:1,3 (Home) to 1:2,3 (Home)

      Episode 4, Sat 2020-01-04 10:00, on the screen:
        move button 2 "tea" from 1:2,2 (Home) to 1:3,2 (Home)
        remove button 3 "help" from 1:2,3 (Home)

      Episode 6, Mon 2020-01-06 10:00, on the screen:
        move button 1 "yes" from 1:1,1 (Home) to 1:2,1 (Home)

      Later edits that depend on it, and are kept:
        3.1  give button 3 "help" the recording 11507a0e

      Left alone, as you asked:
        button 1 "yes"

      The repair will:
        move button 2 "tea" from 1:3,2 (Home) to 1:1,2 (Home)
        add button 3 "help" at 1:1,3 (Home), with its recording

      Nothing else will change. To go ahead, repeat the command with --confirm 27e21b1c

      """

    expect output_of("undo 6,4.2,2,4.1,2.1 --leave 1 --confirm 27e21b1c") == """
      Saved in episode 7:
        move button 2 "tea" from 1:3,2 (Home) to 1:1,2 (Home)
        add button 3 "help" at 1:1,3 (Home), with its recording

      """

    expect output_of("history --screen --about help") == """
      Episode 2, Thu 2020-01-02 10:00, on the screen
        2.2  move button 3 "help" from 1:1,3 (Home) to 1:2,3 (Home)

      Episode 4, Sat 2020-01-04 10:00, on the screen
        4.2  remove button 3 "help" from 1:2,3 (Home)

      """

    expect saver("undo 6-7") == refusal("episode 7 is an undo, so it can only be undone by itself")
  })
}

test "only a button that a chosen edit touched can be left" {
  with_folder(page_removed_in_second_slip, [], () => {
    expect saver(each("undo 2,4 --leave 4", "undo 2-5 --screen --leave 1,4"))
      == refusal(`no chosen edit touched button 4 "milk", so it can't be left`)
    expect saver("undo 2,4 --leave {each("1,", "1-3", "x")}").exit_code == 2
  })
}

test "buttons that are left are listed once each, by number, under their latest labels" {
  with_folder(month_of_slips, ["old", "new"], () => {
    _ = output_of("relabel 2 chai")
    expect output_of(each("undo 4 --leave 3,2,3", "undo 2,4 --leave 2,3")).ends_with("""
        remove button 3 "help" from 1:2,3 (Home)

      Left alone, as you asked:
        button 2 "chai"
        button 3 "help"

      There's nothing to undo.

      """)
  })
}

test "a hidden button keeps its cell, and is drawn in round brackets" {
  with_hidden_milk(() => {
    expect output_of(each("hide 4", "unhide 1")) == "The board is like that already.\n"
    expect saver("add juice 1:1,2") == refusal("two buttons would be at 1:1,2 (Home)")
    expect saver(each("hide 9", "unhide 9")) == refusal("button 9 isn't on the board")
    expect saver("hide 2") == refusal(`button 2 "tea" isn't on the board`)
    expect output_of("show") == """
      Page 1 "Home"
         1        2           3
      1  [1 yes]  (4 milk ♪)  [3 no]
      2  .        .           .

      """

    expect output_of("unhide 4") == "Saved in episode 4:\n  unhide button 4 \"milk\"\n"
    expect output_of("show").contains("[4 milk ♪]")
  })
}

test "a repair goes around a hidden button, with the code that it had before" {
  with_hidden_milk(() => {
    expect output_of("undo 2 --confirm a24a6a26")
      == "Saved in episode 5:\n  add button 2 \"tea\" at 1:2,2 (Home)\n"
    expect output_of("show") == """
      Page 1 "Home"
         1        2           3
      1  [1 yes]  (4 milk ♪)  [3 no]
      2  .        [2 tea]     .

      """
  })
}

test "hiding a button is later work, which an undo of its addition keeps" {
  with_hidden_milk(() => {
    expect output_of("undo 3") == """
      Episode 3, Fri 2020-01-03 10:00, by a helper:
        add button 4 "milk" at 1:1,2 (Home), with its recording

      Later edits that depend on it, and are kept:
        4.1  hide button 4 "milk"

      What can't be as it was:
        button 4 "milk" has been changed again since, and that stands

      There's nothing to undo.

      """
  })
}

test "an accidental hiding is undone, and that can be undone too" {
  with_hidden_milk(() => {
    expect output_of(confirming("undo 4")) == "Saved in episode 5:\n  unhide button 4 \"milk\"\n"
    expect output_of(confirming("undo 5")) == "Saved in episode 6:\n  hide button 4 \"milk\"\n"
  })
}

test "a page's last visible door can't be hidden or taken away" {
  with_board(() => {
    cut_off = refusal(`page 2 "Drinks" would have no way to it from the home page`)
    before = journal_text()
    expect saver("hide 3") == cut_off and journal_text() == before

    for arguments in ["link 1 2", "hide 3"] { _ = output_of(arguments) }
    expect saver(each("hide 1", "remove 1", "link 1", "move 1 2:2,2")) == cut_off
    expect output_of("show").contains("[1 yes →2]  [2 no]  (3 Drinks →2)")
  })
}

test "of two helpers who each hide one of a page's two doors, only one may" {
  with_board(() => {
    _ = output_of("link 1 2")
    check_concurrent("b hide 1", "b hide 3", reads: ["b show"])
  })
}

test "the door of a page that has to stay goes back from another page" {
  with_folder(new_door_dragged, [], () => {
    expect output_of("undo 2,4") == """
      Episode 2, Thu 2020-01-02 10:00, on the screen:
        add page 3 "Drinks"
        add button 2 "Drinks" at 1:1,2 (Home), to open page 3 "Drinks"

      Episode 4, Sat 2020-01-04 10:00, on the screen:
        move button 2 "Drinks" from 1:1,2 (Home) to 2:1,1 (Food)

      Later edits that depend on it, and are kept:
        3.1  add button 3 "tea" at 3:1,1 (Drinks)

      What can't be as it was:
        page 3 "Drinks" stays, because later work uses it
        button 2 "Drinks" is still needed as the way to page 3 "Drinks"

      The repair will:
        move button 2 "Drinks" from 2:1,1 (Food) to 1:1,2 (Home)

      Nothing else will change. To go ahead, repeat the command with --confirm 1a8754fc

      """
  })
}

test "a door that has to stay visible goes back from another page" {
  with_folder(unhidden_door_dragged, [], () => {
    expect output_of("undo 2 --confirm 92acfc9c")
      == "Saved in episode 4:\n  move button 3 \"thirsty\" from 3:1,1 (Food) to 1:2,1 (Home)\n"
  })
}

test "a second --leave adds to the first" {
  with_folder(three_buttons_moved, [], () => {
    expect output_of("undo 2 --leave 1 --leave 2") == """
      Episode 2, Thu 2020-01-02 10:00, on the screen:
        move button 1 "yes" from 1:1,1 (Home) to 1:2,1 (Home)
        move button 2 "no" from 1:1,2 (Home) to 1:2,2 (Home)
        move button 3 "tea" from 1:1,3 (Home) to 1:2,3 (Home)

      Left alone, as you asked:
        button 1 "yes"
        button 2 "no"

      The repair will:
        move button 3 "tea" from 1:2,3 (Home) to 1:1,3 (Home)

      Nothing else will change. To go ahead, repeat the command with --confirm dfc3826c

      """
  })
}

type OneOfThree = Int where 1 <= it <= 3
type Group = List<OneOfThree> where 1 <= it.size <= 3
type Groups = List<Group> where 1 <= it.size <= 4

test "an undo leaves just the buttons that --leave names, however they're grouped" (
  groups: Groups,
) {
  named = groups.flat_map(group => copy group)
  lists = groups.map(group => group.map(id => "{id}").join(","))
  with_folder(three_buttons_moved, [], () => {
    undo = "undo 2 --leave {lists.join(" --leave ")}"
    expect output_of(undo) == output_of("undo 2 --leave {lists.join(",")}")

    _ = saver(confirming(undo))
    second_row = output_of("show").lines()[3]
    for id in 1..=3 { expect second_row.contains("[{id} ") == named.has(id) }
  })
}

test "a page that stays for a button that's left alone isn't put down to later work" {
  with_folder(first_lines(unhidden_door_dragged, 2), [], () => {
    expect output_of("undo 1 --leave 1") == """
      Episode 1, Wed 2020-01-01 10:00, by a helper:
        add page 2 "Drinks"
        add button 1 "Drinks" at 1:1,1 (Home), to open page 2 "Drinks"

      What can't be as it was:
        page 2 "Drinks" stays, because of a button that's left alone

      Left alone, as you asked:
        button 1 "Drinks"

      There's nothing to undo.

      """
  })
}
