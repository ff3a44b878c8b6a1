// Undoing one episode or edit.
import server/scenarios { check_concurrent }
import ./goldens {
  home_filled, speaking_door_removed, tea_moved_back_and_forth, tea_removed_twice,
  unhidden_door_dragged,
}
import ./setups { with_board, with_folder }
import ./steps { confirming, next_week, output_of, refusal, saver }

with scenarios

test "a mistake from weeks ago is undone, and that can be undone too" {
  with_board(() => {
    for arguments in ["remove 4", "add milk 2:1,1", "relabel 1 ja"] { next_week(arguments) }
    before = output_of("show")
    confirm = confirming("undo 2")
    expect output_of("show") == before

    expect output_of(confirm)
      == "Saved in episode 5:\n  add button 4 \"tea\" at 2:1,2 (Drinks), with its recording\n"
    after = output_of("show")
    expect after.contains("[5 milk]  [4 tea ♪]") and after.contains("[1 ja]")
    expect saver(confirm) == refusal("there's nothing to undo")

    _ = output_of(confirming("undo 5"))
    expect output_of("show") == before and output_of("history").contains("the undo of 2")
  })
}

test "a repair that has changed since its preview isn't made" {
  with_board(() => {
    next_week("remove 4")
    confirm = confirming("undo 2.1")
    _ = output_of("add milk 2:1,1")
    expect saver(confirm)
      == refusal("that code isn't for the repair as it is now. Preview it again")
    expect not output_of("show").contains("tea")
    expect saver(each("undo 2.", "undo x")).exit_code == 2
  })
}

test "an undo and an edit that want the same cell take turns" {
  with_board(() => {
    next_week("remove 4")
    check_concurrent("b {confirming("undo 2")}", "b add milk 2:1,1", reads: ["b show"])
  })
}

test "undoing the earlier of two removals leaves the work between them to the later" {
  with_folder(tea_removed_twice, ["old", "new"], () => {
    expect output_of("undo 2") == """
      Episode 2, Sat 2020-01-11 10:00, on the screen:
        remove button 2 "tea" from 1:1,2 (Home)

      Later edits that depend on it, and are kept:
        3.1  add button 2 "tea" at 1:1,2 (Home), with its recording
        4.1  give button 2 "tea" the recording 11507a0e
        4.2  relabel button 2 "tea" as "chai"
        5.1  remove button 2 "chai" from 1:1,2 (Home)

      What can't be as it was:
        button 2 "chai" came back, and edit 5.1 removed it again

      There's nothing to undo.

      """

    expect output_of(confirming("undo 5"))
      == "Saved in episode 6:\n  add button 2 \"chai\" at 1:1,2 (Home), with its recording\n"
  })
}

test "a door that has to stay visible goes back from another page" {
  with_folder(unhidden_door_dragged, [], () => {
    expect output_of("undo 2 --confirm 92acfc9c")
      == "Saved in episode 4:\n  move button 3 \"thirsty\" from 3:1,1 (Food) to 1:2,1 (Home)\n"
  })
}

test "an undo with no room is refused, until --overflow names a page that has some" {
  with_folder(home_filled, [], () => {
    expect saver("undo 2") == refusal(
      `there's no free cell for "tea" (see edit 3.1). Free one, or name a page that has room `
        + "with --overflow"
    )

    expect output_of("undo 2 --overflow 2") == """
      Episode 2, Thu 2020-01-02 10:00, on the screen:
        remove button 1 "tea" from 1:1,1 (Home)

      Later edits that now occupy its space, and are kept:
        3.1  add button 3 "milk" at 1:1,1 (Home)

      What can't be as it was:
        button 1 "tea" can't have 1:1,1 (Home), which button 3 "milk" keeps

      The repair will:
        add button 1 "tea" at 2:1,1 (Food)

      Nothing else will change. To go ahead, repeat the command with --confirm f2d8e63d

      """
  })
}

test "a restored page gets a new door where its old one was" {
  with_folder(speaking_door_removed, ["thirsty"], () => {
    expect output_of("undo 2") == """
      Episode 2, Thu 2020-01-02 10:00, on the screen:
        remove page 2 "Drinks"
        have button 1 "Drinks" open nothing
        remove button 2 "tea" from 2:1,1 (Drinks)

      Later edits that depend on it, and are kept:
        3.1  remove button 1 "Drinks" from 1:1,2 (Home)

      What can't be as it was:
        button 1 "Drinks" has been changed again since, and that stands

      The repair will:
        add page 2 "Drinks"
        add button 2 "tea" at 2:1,1 (Drinks)
        add button 3 "Drinks" at 1:1,2 (Home), to open page 2 "Drinks"

      Nothing else will change. To go ahead, repeat the command with --confirm 93b9f2c7

      """
  })
}

test "a preview tells an overridden edit from a kept one, and no other code confirms it" {
  with_folder(tea_moved_back_and_forth, ["tea, please"], () => {
    expect output_of("undo 2") == """
      Episode 2, Thu 2020-01-02 10:00, on the screen:
        move button 1 "tea" from 1:1,1 (Home) to 1:2,2 (Home)

      Later edits that the repair overrides:
        4.1  move button 1 "tea" from 1:1,1 (Home) to 1:2,2 (Home)

      Later edits that depend on it, and are kept:
        3.1  move button 1 "tea" from 1:2,2 (Home) to 1:1,1 (Home)

      The repair will:
        move button 1 "tea" from 1:2,2 (Home) to 1:1,1 (Home)

      Nothing else will change. To go ahead, repeat the command with --confirm 5561b277

      """

    expect saver("undo 2 --confirm 7ad6befb")
      == refusal("that code isn't for the repair as it is now. Preview it again")
  })
}
