# Undo One Old Mistake

`saver` keeps a phrase board: pages of picture buttons that someone speaks through. It journals every edit and groups bursts of edits into episodes. Weeks later, a helper can undo the episode in which a button was moved or deleted by accident, or a whole month's slips as one repair, and keep all the other work done since. It runs on Linux.

Build it with `stet release -o out/saver`, and put `out` on your PATH. `saver --help` lists the commands.

## Try it
Make a board in the folder `board`. A cell is `PAGE:ROW,COLUMN`, and buttons and pages go by the numbers that `show` prints.

    saver board init --rows 2 --columns 3
    saver board add yes 1:1,1 --picture thumbs-up
    saver board add-page Drinks 1:1,3
    saver board add tea 2:1,1
    printf 'any sound file' | saver board record 3 -

An unsteady touch on the screen deletes "tea", and later someone fills the gap.

    echo '{"do":"remove","button":3}' | saver board serve
    saver board add milk 2:1,1

Find the mistake, by any label that the button has had, and preview its undo.

    saver board history --about tea
    saver board undo 2

```text
Episode 2, Sat 2027-01-09 10:31, on the screen:
  remove button 3 "tea" from 2:1,1 (Drinks)

Later edits that now occupy its space, and are kept:
  3.1  add button 4 "milk" at 2:1,1 (Drinks)

What can't be as it was:
  button 3 "tea" can't have 2:1,1 (Drinks), which button 4 "milk" keeps

The repair will:
  add button 3 "tea" at 2:1,2 (Drinks), with its recording

Nothing else will change. To go ahead, repeat the command with --confirm CODE
```

    saver board undo 2 --confirm CODE
    saver board show

The code works only for the repair that was shown. An undo is an episode too, so it can be undone. `undo 2.1` undoes one edit of an episode.

Slips that have piled up are undone as one repair, from a list of episodes, edits and ranges in any order. Work that was done between them is kept too.

    saver board history --screen              # only the edits that were made on the screen
    saver board undo 7-9,2,5.3
    saver board undo 2-30 --screen            # of those, only the screen's
    saver board undo 2-30 --screen --leave 3  # as if they hadn't touched button 3

An earlier undo can only be undone by itself. Once a journal has the undo of a list, versions from before lists take that line for damage.

To start someone with a few buttons and reveal the rest over weeks, hide the rest. A hidden button keeps its cell and can be edited as usual, and `show` draws it in round brackets. Hiding is an edit like any other, so it can be undone.

    saver board hide 4
    saver board unhide 4

A hidden button opens nothing, so a page's last visible door can't be hidden. Once a journal has a hidden button, versions from before hiding take that line for damage.

Now and then, or from a timer:

    saver board tidy     # forgets episodes 90 days older than the newest edit, and clears unneeded recordings
    saver board check    # reports a damaged or unfinished journal, or a damaged recording

`tidy` counts a pause between two edits as 30 days at most, since it can't tell a long one from a wrong clock. So a jump of the clock can still cost 30 days of history.

The exit code is 1 if a command is refused, 2 if its arguments are wrong, and 3 if the disk fails or a file is damaged. `check` and `tidy` also exit with 3 if the journal's end is unfinished.

A crash can leave the journal with an unfinished end, which the next edit drops. It first moves the recordings that nothing else refers to into `board/set-aside`, and its warning says so. The saver never deletes from there. To use one again:

    saver board record 3 board/set-aside/NAME

To back a board up, copy its folder under its lock, to a new name each time. To restore one, move a copy into place. A screen that's running picks it up.

    flock -s board cp -aT board "backup-$(date +%F-%H%M%S)"
    cp -aT BACKUP restored && mv -T board spoiled && mv -T restored board

## Connecting a screen
The program that draws the board runs `saver FOLDER serve`, and writes one JSON request on each line. A PLACE is `{"page":1,"row":2,"column":3}`, and fields in brackets may be left out.

| `"do"` | Other fields |
|-|-|
| `add` | `label`, `at`: PLACE, [`picture`] |
| `move` | `button`, `to`: PLACE |
| `swap` | `button`, `other` |
| `relabel` | `button`, `label` |
| `picture`, `record`, `link` | `button`, and [`picture`], [`sound`] in base64 or [`opens`]. Leaving that out clears it |
| `hide`, `unhide`, `remove` | `button` |
| `add_page` | `name`, `door`: PLACE, [`rows`], [`columns`] |
| `rename_page`, `remove_page` | `page`, and for a rename `name` |

Each request is answered in order, by a line whose `"event"` is `saved` (it's on the disk), `unchanged`, `refused` or `failed`. A `board` event has the whole board. It comes at the start and after any change, including a helper's, which is noticed through inotify. A `trouble` event says that the folder needs a helper, or that the journal's end is unfinished and the next edit will drop it. A button's `recording` is the name of its sound file in `FOLDER/recordings`. A hidden button ends with `"hidden":true`. The screen has to draw its cell as empty, and do nothing when it's touched.

## What's proved
**Hiding a button**
- The board that `hide` or `unhide` asks for differs from today's only in whether that button is hidden, and a button that isn't on the board is refused. Hiding a visible button and then unhiding it gives exactly the same board. Reading the command or the request is only tested.
- Wherever this page says that a page can be reached, that's by touching visible buttons alone.

**Which mistake is undone**
- `undo 7` is of every edit in episode 7 and no other, `undo 7.2` is of its second edit, and a list is of just the edits that its items name, or with `--screen` those made on the screen. Chosen edits with no other between them are one slip. Reading the list from the command line is only tested.
- A choice is refused just if a number or a range's end isn't in the history, `--screen` leaves nothing, no chosen edit touched a button to leave, or an undo is chosen with another episode's edit.
- The mistake is exactly the difference between today's board and that board with the slips reversed, newest first. A part goes back if it's as its slip left it, once the newer slips are reversed, except that nothing is brought back for a slip if it has been back since.

**What a repair leaves alone**
- It leaves a button exactly as it is if no chosen edit touched it or `--leave` names it, and leaves it in its cell unless a slip added, removed or moved it.
- It changes a label, picture, recording, link, cell or page, or whether a button is hidden, only where the reversal of a slip does. It removes a button or a page only if a slip added it just as it is, once the newer slips are reversed. It adds only what a slip removed, and doors to those pages. This goes by values, so a part that later edits have put back to what a slip left counts as the slip's.
- A button or a page that's gone now, and that no slip added, comes back just if a slip removed it, it hasn't been on the board since, and `--leave` doesn't name it.

**What a repair does**
- If reversing the slips gives a board that's fit to use, the repair gives exactly that board.
- Otherwise it still reverses each part that stands, with these exceptions. A button whose old cell is taken or gone stays where it is, or gets the nearest free cell on that page. A removed one goes to the overflow page only if its own has no free cell. A link to a page that's gone doesn't come back, an added page stays if it's in use, and a visible button that opens a page may stay visible, with its link, on the page that it's on. That a door or a displaced button stays only when it has to is only tested.
- Afterward every page can be reached from the home page, every button has a cell of its own, and every link leads to a page.
- Working out a repair always ends. Neither that nor writing its preview can panic, unless a board has used up all 2^63 button numbers. There can be no room for it only if the reversal of a slip brings back a button or a page.

**What's saved**
- `undo --confirm CODE` saves only a repair that has that code, as one line. When it reports success, the journal's file has been synced, and reads back as the repaired board.
- Any journal that's written whole reads back with the same edits and the same board, even if it loses its last newline. The screen is told that an edit is saved only after a sync, and a sound is saved before the journal names it.
- A journal whose first line is whole gives a board that's fit to use, whatever comes after that line.
- `tidy` forgets only whole episodes, up to one that's dated at least `--keep-days` ago. However they're dated, it keeps at least one edit for every 30 of those days, or else forgets nothing.
- A recording is deleted only if every byte of the journal's file could be read, and neither its board nor any of its edits refers to that recording. If `tidy` forgets episodes, that's the new file, which has been saved first. A repair brings back no other recording.
- An unfinished end is cut off only after each recording in the folder that the rest of the journal doesn't refer to has been handed to the step that sets it aside, and no other is. The move itself is only tested.

The proofs about the file take it to hold what the command read from it and wrote to it. They don't cover a crash, or a program that writes there without the lock.

## What's checked at run time
Before each edit or undo is saved, the new board is checked: every page can be reached from the home page, every button has a cell of its own, and every link leads to a page. It's proved that a board passes just when it's like that, so a repair always does. Each line of the journal is checked against its checksum, and against the lines before it, whenever it's read. A line that's missing altogether is noticed only if a later one doesn't fit without it.

## What's only tested
- Which doors stay, that a new door is needed and where it goes, which of two equally near cells is chosen, and just when there's no room. Thousands of random histories, with one slip or many, with and without hidden buttons, and with other edits in the way, are compared with a plain model of NOTES.md's rules in src/model.tests. On a crowded board, the search for doors can very rarely find no room where other doors would have left some. `--overflow` can then name a page that has room.
- Which of two buttons gets a cell that both left, and that the newer slips are reversed on an added page or door that has to stay.
- That reversing slips which no other edit has touched gives the board that the other edits alone would have made, and that each way of writing a list gives the same standard form, preview and code.
- What a preview and the history say in words, which edits a search finds, which later edits a preview lists as kept or overridden, which removal it names as the latest, and that the code changes when the repair does. The code is a 32-bit hash, so two repairs share one about once in four billion times.
- How a hidden button is drawn and sent to the screen, that other edits leave it hidden, and that a repair which changes none has the code that it had before hiding was added.
- What each other kind of edit does, how edits are grouped, and the rest of the rule for when an episode expires.
- That a changed byte in the journal is told from a crash, that the edits before any damage are shown with a warning, and that the first version's journals are still read.
- That an edit or an undo is saved whole or not at all, and that recordings survive, under simulated kills, power cuts, failing disks and commands that run at once.
- That the recordings of a dropped end reach `set-aside`, and a line with no newline is kept, under the same faults.
- That a saved edit survives a power cut even if an earlier sync failed.
- That `serve` notices what others have saved, and a backup that's restored.
- The scripts in test/ use the real locks, inotify and SIGKILL, a board of 3,200 buttons, the hiding of 3,000 of them, and a list of 1,500 slips.
