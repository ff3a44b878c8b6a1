// Hiding buttons, and undoing around them.
import server/scenarios { check_concurrent }
import ./goldens { home_filled }
import ./setups { with_board, with_folder, with_hidden_milk }
import ./steps { confirming, journal_text, output_of, refusal, saver }

with scenarios

test "a hidden button keeps its cell, and is drawn in round brackets" {
  with_hidden_milk(() => {
    expect output_of(each("hide 4", "unhide 1")) == "The board is like that already.\n"
    expect saver("add juice 1:1,2") == refusal("two buttons would be at 1:1,2 (Home)")
    expect saver(each("hide 9", "unhide 9")) == refusal("button 9 isn't on the board")
    expect saver("hide 2") == refusal(`button 2 "tea" isn't on the board`)
    expect output_of("show") == """
      Page 1 "Home"
         1        2           3
      1  [1 yes]  (4 milk ♪)  [3 no]
      2  .        .           .

      """

    expect output_of("unhide 4") == "Saved in episode 4:\n  unhide button 4 \"milk\"\n"
    expect output_of("show").contains("[4 milk ♪]")
  })
}

test "a page's last visible door can't be hidden or taken away" {
  with_board(() => {
    cut_off = refusal(`page 2 "Drinks" would have no way to it from the home page`)
    before = journal_text()
    expect saver("hide 3") == cut_off and journal_text() == before

    for arguments in ["link 1 2", "hide 3"] { _ = output_of(arguments) }
    expect saver(each("hide 1", "remove 1", "link 1", "move 1 2:2,2")) == cut_off
    expect output_of("show").contains("[1 yes →2]  [2 no]  (3 Drinks →2)")
  })
}

test "the last door of an empty page can't be hidden" {
  with_folder(home_filled, [], () => {
    expect saver("hide 2") == refusal(`page 2 "Food" would have no way to it from the home page`)
  })
}

test "of two helpers who each hide one of a page's two doors, only one may" {
  with_board(() => {
    _ = output_of("link 1 2")
    check_concurrent("b hide 1", "b hide 3", reads: ["b show"])
  })
}

test "a repair goes around a hidden button, with the code that it had before" {
  with_hidden_milk(() => {
    expect output_of("undo 2 --confirm a24a6a26")
      == "Saved in episode 5:\n  add button 2 \"tea\" at 1:2,2 (Home)\n"
    expect output_of("show") == """
      Page 1 "Home"
         1        2           3
      1  [1 yes]  (4 milk ♪)  [3 no]
      2  .        [2 tea]     .

      """
  })
}

test "hiding a button is later work, which an undo of its addition keeps" {
  with_hidden_milk(() => {
    expect output_of("undo 3") == """
      Episode 3, Fri 2020-01-03 10:00, by a helper:
        add button 4 "milk" at 1:1,2 (Home), with its recording

      Later edits that depend on it, and are kept:
        4.1  hide button 4 "milk"

      What can't be as it was:
        button 4 "milk" has been changed again since, and that stands

      There's nothing to undo.

      """
  })
}

test "an accidental hiding is undone, and that can be undone too" {
  with_hidden_milk(() => {
    expect output_of(confirming("undo 4")) == "Saved in episode 5:\n  unhide button 4 \"milk\"\n"
    expect output_of(confirming("undo 5")) == "Saved in episode 6:\n  hide button 4 \"milk\"\n"
  })
}
