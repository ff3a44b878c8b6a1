// Editing a board and listing its history. These tests run the real main on a simulated machine, as
// do those in scenes/, which has a file for each other topic.
import server/scenarios { check_concurrent, run_command, wait }
import ./scenes/goldens { tea_removed_twice }
import ./scenes/setups { with_board, with_folder }
import ./scenes/steps { journal_text, output_of, refusal, saver }

with scenarios

table Step | arguments: Str {
  show     | "b show"
  add      | "b add milk 1:2,1"
  move     | "b move 1 1:2,1"
  record   | "b record 4 noise.wav"
  tidy     | "b tidy --keep-days 0"
}

test "every kind of edit shows on the board" {
  with_board(() => {
    expect output_of("move 1 1:2,1")
      == "Saved in episode 1:\n  move button 1 \"yes\" from 1:1,1 (Home) to 1:2,1 (Home)\n"
    expect output_of("move 1 1:2,1") == "The board is like that already.\n"
    for arguments in [
      "swap 2 3",
      "relabel 2 never",
      "picture 1 thumb",
      "add back 2:2,3 --picture arrow",
      "link 5 1",
      "silence 4",
      "rename-page 2 Cups",
      "add-page Spare 1:2,2",
      "remove-page 3",
      "add oops 1:1,1",
      "remove 7",
    ] {
      _ = output_of(arguments)
    }

    expect run_command("b record 2 -", input: "no!").exit_code == 0
    expect output_of("show") == """
      Page 1 "Home"
         1                2              3
      1  .                [3 Drinks →2]  [2 never ♪]
      2  [1 yes (thumb)]  .              .

      Page 2 "Cups"
         1        2  3
      1  [4 tea]  .  .
      2  .        .  [5 back (arrow) →1]

      """
  })
}

test "a refused command says why, and saves nothing" {
  with_board(() => {
    before = journal_text()
    expect saver("move 1 1:1,2") == refusal("two buttons would be at 1:1,2 (Home)")
    expect saver("add x 1:3,1") == refusal("there's no cell 1:3,1 (Home)")
    expect saver("add x 9:1,1") == refusal("there's no cell 9:1,1")
    expect saver("remove 9") == refusal("button 9 isn't on the board")
    expect saver("link 1 9") == refusal(`button 1 "yes" would open a page that isn't on the board`)
    expect saver(each("remove 3", "link 3", "move 3 2:2,2"))
      == refusal(`page 2 "Drinks" would have no way to it from the home page`)
    expect saver("remove-page 1") == refusal("the home page can't be removed")
    expect saver("record 1 empty.wav") == refusal("the recording is empty")
    expect saver("record 1 lost.wav") == refusal(`"lost.wav": no such file or folder`)
    expect saver("init") == refusal("there's already a board in that folder")
    expect run_command("other show")
      == refusal("there's no board in that folder. Make one with init")
    for cell in ["1:0,1", "1:1,100", "1:1", "x"] { expect saver("add x {cell}").exit_code == 2 }
    expect journal_text() == before
  })
}

test "two commands at once act as if one ran after the other" (first: Step, second: Step) {
  with_board(() => check_concurrent(first.arguments, second.arguments, reads: ["b show"]))
}

test "the history lists episodes, and can be searched" {
  with_board(() => {
    wait(3m)
    _ = output_of("remove 4")
    expect output_of("history").lines().filter(line => line.starts_with("Episode")).size == 2
    found = output_of("history --about YES").lines()
    expect found.size == 2 and found[1] == `  1.1  add button 1 "yes" at 1:1,1 (Home)`
  })
}

test "a search by a button's label finds the slip from when it had another" {
  with_folder(tea_removed_twice, ["old", "new"], () => {
    expect output_of("history --about CHAI") == """
      Episode 1, Wed 2020-01-01 10:00, by a helper
        1.2  add button 2 "tea" at 1:1,2 (Home)
        1.3  give button 2 "tea" the recording cba06b57

      Episode 2, Sat 2020-01-11 10:00, on the screen
        2.1  remove button 2 "tea" from 1:1,2 (Home)

      Episode 3, Sun 2020-01-12 10:00, the undo of 2
        3.1  add button 2 "tea" at 1:1,2 (Home), with its recording

      Episode 4, Mon 2020-01-13 10:00, by a helper
        4.1  give button 2 "tea" the recording 11507a0e
        4.2  relabel button 2 "tea" as "chai"

      Episode 5, Mon 2020-01-20 10:00, on the screen
        5.1  remove button 2 "chai" from 1:1,2 (Home)

      """
  })
}

test "the history can be narrowed to the screen's edits, with or without a search" {
  with_folder(tea_removed_twice, ["old", "new"], () => {
    expect output_of(each("history --screen", "history --screen --about chai")) == """
      Episode 2, Sat 2020-01-11 10:00, on the screen
        2.1  remove button 2 "tea" from 1:1,2 (Home)

      Episode 5, Mon 2020-01-20 10:00, on the screen
        5.1  remove button 2 "chai" from 1:1,2 (Home)

      """

    expect output_of("history --screen --about yes") == "No edits were found.\n"
  })
}
