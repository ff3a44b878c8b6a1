// These tests run the real main on a simulated machine.
import server/scenarios { check_concurrent, run_command, wait }
import ./scenes/goldens { tea_removed_twice }
import ./scenes/setups { with_board, with_folder, with_hidden_milk }
import ./scenes/steps { confirming, journal_text, output_of, refusal, saver }

with scenarios

test "every kind of edit shows on the board" {
  with_board(() => {
    expect output_of("move 1 1:2,1")
      == "Saved in episode 1:\n  move button 1 \"yes\" from 1:1,1 (Home) to 1:2,1 (Home)\n"
    expect output_of("move 1 1:2,1") == "The board is like that already.\n"
    for arguments in [
      "swap 2 3",
      "relabel 2 never",
      "picture 1 thumb",
      "add back 2:2,3 --picture arrow",
      "link 5 1",
      "silence 4",
      "rename-page 2 Cups",
      "add-page Spare 1:2,2",
      "remove-page 3",
      "add oops 1:1,1",
      "remove 7",
    ] {
      _ = output_of(arguments)
    }

    expect run_command("b record 2 -", input: "no!").exit_code == 0
    expect output_of("show") == """
      Page 1 "Home"
         1                2              3
      1  .                [3 Drinks →2]  [2 never ♪]
      2  [1 yes (thumb)]  .              .

      Page 2 "Cups"
         1        2  3
      1  [4 tea]  .  .
      2  .        .  [5 back (arrow) →1]

      """
  })
}

test "a refused command says why, and saves nothing" {
  with_board(() => {
    before = journal_text()
    expect saver("move 1 1:1,2") == refusal("two buttons would be at 1:1,2 (Home)")
    expect saver("add x 1:3,1") == refusal("there's no cell 1:3,1 (Home)")
    expect saver("add x 9:1,1") == refusal("there's no cell 9:1,1")
    expect saver("remove 9") == refusal("button 9 isn't on the board")
    expect saver("link 1 9") == refusal(`button 1 "yes" would open a page that isn't on the board`)
    expect saver(each("remove 3", "link 3", "move 3 2:2,2"))
      == refusal(`page 2 "Drinks" would have no way to it from the home page`)
    expect saver("remove-page 1") == refusal("the home page can't be removed")
    expect saver("record 1 empty.wav") == refusal("the recording is empty")
    expect saver("record 1 lost.wav") == refusal(`"lost.wav": no such file or folder`)
    expect saver("init") == refusal("there's already a board in that folder")
    expect run_command("other show")
      == refusal("there's no board in that folder. Make one with init")
    for cell in ["1:0,1", "1:1,100", "1:1", "x"] { expect saver("add x {cell}").exit_code == 2 }
    expect journal_text() == before
  })
}

test "the history lists episodes, and can be searched" {
  with_board(() => {
    wait(3m)
    _ = output_of("remove 4")
    expect output_of("history").lines().filter(line => line.starts_with("Episode")).size == 2
    found = output_of("history --about YES").lines()
    expect found.size == 2 and found[1] == `  1.1  add button 1 "yes" at 1:1,1 (Home)`
  })
}

table Step | arguments: Str {
  show     | "b show"
  add      | "b add milk 1:2,1"
  move     | "b move 1 1:2,1"
  record   | "b record 4 noise.wav"
  tidy     | "b tidy --keep-days 0"
}

test "two commands at once act as if one ran after the other" (first: Step, second: Step) {
  with_board(() => check_concurrent(first.arguments, second.arguments, reads: ["b show"]))
}

test "a search by a button's label finds the slip from when it had another" {
  with_folder(tea_removed_twice, ["old", "new"], () => {
    expect output_of("history --about CHAI") == """
      Episode 1, Wed 2020-01-01 10:00, by a helper
        1.2  add button 2 "tea" at 1:1,2 (Home)
        1.3  give button 2 "tea" the recording cba06b57

      Episode 2, Sat 2020-01-11 10:00, on the screen
        2.1  remove button 2 "tea" from 1:1,2 (Home)

      Episode 3, Sun 2020-01-12 10:00, the undo of 2
        3.1  add button 2 "tea" at 1:1,2 (Home), with its recording

      Episode 4, Mon 2020-01-13 10:00, by a helper
        4.1  give button 2 "tea" the recording 11507a0e
        4.2  relabel button 2 "tea" as "chai"

      Episode 5, Mon 2020-01-20 10:00, on the screen
        5.1  remove button 2 "chai" from 1:1,2 (Home)

      """
  })
}

test "the history can be narrowed to the screen's edits, with or without a search" {
  with_folder(tea_removed_twice, ["old", "new"], () => {
    expect output_of(each("history --screen", "history --screen --about chai")) == """
      Episode 2, Sat 2020-01-11 10:00, on the screen
        2.1  remove button 2 "tea" from 1:1,2 (Home)

      Episode 5, Mon 2020-01-20 10:00, on the screen
        5.1  remove button 2 "chai" from 1:1,2 (Home)

      """

    expect output_of("history --screen --about yes") == "No edits were found.\n"
  })
}

test "a hidden button keeps its cell, and is drawn in round brackets" {
  with_hidden_milk(() => {
    expect output_of(each("hide 4", "unhide 1")) == "The board is like that already.\n"
    expect saver("add juice 1:1,2") == refusal("two buttons would be at 1:1,2 (Home)")
    expect saver(each("hide 9", "unhide 9")) == refusal("button 9 isn't on the board")
    expect saver("hide 2") == refusal(`button 2 "tea" isn't on the board`)
    expect output_of("show") == """
      Page 1 "Home"
         1        2           3
      1  [1 yes]  (4 milk ♪)  [3 no]
      2  .        .           .

      """

    expect output_of("unhide 4") == "Saved in episode 4:\n  unhide button 4 \"milk\"\n"
    expect output_of("show").contains("[4 milk ♪]")
  })
}

test "a repair goes around a hidden button, with the code that it had before" {
  with_hidden_milk(() => {
    expect output_of("undo 2 --confirm a24a6a26")
      == "Saved in episode 5:\n  add button 2 \"tea\" at 1:2,2 (Home)\n"
    expect output_of("show") == """
      Page 1 "Home"
         1        2           3
      1  [1 yes]  (4 milk ♪)  [3 no]
      2  .        [2 tea]     .

      """
  })
}

test "hiding a button is later work, which an undo of its addition keeps" {
  with_hidden_milk(() => {
    expect output_of("undo 3") == """
      Episode 3, Fri 2020-01-03 10:00, by a helper:
        add button 4 "milk" at 1:1,2 (Home), with its recording

      Later edits that depend on it, and are kept:
        4.1  hide button 4 "milk"

      What can't be as it was:
        button 4 "milk" has been changed again since, and that stands

      There's nothing to undo.

      """
  })
}

test "an accidental hiding is undone, and that can be undone too" {
  with_hidden_milk(() => {
    expect output_of(confirming("undo 4")) == "Saved in episode 5:\n  unhide button 4 \"milk\"\n"
    expect output_of(confirming("undo 5")) == "Saved in episode 6:\n  hide button 4 \"milk\"\n"
  })
}

test "a page's last visible door can't be hidden or taken away" {
  with_board(() => {
    cut_off = refusal(`page 2 "Drinks" would have no way to it from the home page`)
    before = journal_text()
    expect saver("hide 3") == cut_off and journal_text() == before

    for arguments in ["link 1 2", "hide 3"] { _ = output_of(arguments) }
    expect saver(each("hide 1", "remove 1", "link 1", "move 1 2:2,2")) == cut_off
    expect output_of("show").contains("[1 yes →2]  [2 no]  (3 Drinks →2)")
  })
}

test "of two helpers who each hide one of a page's two doors, only one may" {
  with_board(() => {
    _ = output_of("link 1 2")
    check_concurrent("b hide 1", "b hide 3", reads: ["b show"])
  })
}
