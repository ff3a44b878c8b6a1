# Undo One Old Mistake

`saver` keeps a phrase board: pages of picture buttons that someone speaks through. It journals every edit and groups bursts of edits into episodes. Weeks later, a helper can undo the one episode in which a button was moved or deleted by accident, and keep all the work done since. It runs on Linux.

Build it with `stet release -o out/saver`, and put `out` on your PATH. `saver --help` lists the commands.

## Try it
Make a board in the folder `board`. A cell is `PAGE:ROW,COLUMN`, and buttons and pages go by the numbers that `show` prints.

    saver board init --rows 2 --columns 3
    saver board add yes 1:1,1 --picture thumbs-up
    saver board add-page Drinks 1:1,3
    saver board add tea 2:1,1
    printf 'any sound file' | saver board record 3 -

An unsteady touch on the screen deletes "tea", and later someone fills the gap.

    echo '{"do":"remove","button":3}' | saver board serve
    saver board add milk 2:1,1

Find the mistake, and preview its undo.

    saver board history --about tea
    saver board undo 2

```text
Episode 2, Sat 2027-01-09 10:31, on the screen:
  remove button 3 "tea" from 2:1,1 (Drinks)

Later edits that now occupy its space, and are kept:
  3.1  add button 4 "milk" at 2:1,1 (Drinks)

What can't be as it was:
  button 3 "tea" can't have 2:1,1 (Drinks), which button 4 "milk" keeps

The repair will:
  add button 3 "tea" at 2:1,2 (Drinks), with its recording

Nothing else will change. To go ahead, repeat the command with --confirm CODE
```

    saver board undo 2 --confirm CODE
    saver board show

The code works only for the repair that was shown. An undo is an episode too, so it can be undone. `undo 2.1` undoes one edit of an episode.

Now and then, or from a timer:

    saver board tidy     # forgets episodes 90 days older than the newest edit, and clears unneeded recordings
    saver board check    # reports a damaged journal or recording

The exit code is 1 if a command is refused, 2 if its arguments are wrong, and 3 if the disk fails or a file is damaged. To back a board up, copy its folder under its lock: `flock -s board cp -a board backup`.

## Connecting a screen
The program that draws the board runs `saver FOLDER serve`, and writes one JSON request on each line. A PLACE is `{"page":1,"row":2,"column":3}`, and fields in brackets may be left out.

| `"do"` | Other fields |
|-|-|
| `add` | `label`, `at`: PLACE, [`picture`] |
| `move` | `button`, `to`: PLACE |
| `swap` | `button`, `other` |
| `relabel` | `button`, `label` |
| `picture`, `record`, `link` | `button`, and [`picture`], [`sound`] in base64 or [`opens`]. Leaving that out clears it |
| `remove` | `button` |
| `add_page` | `name`, `door`: PLACE, [`rows`], [`columns`] |
| `rename_page`, `remove_page` | `page`, and for a rename `name` |

Each request is answered in order, by a line whose `"event"` is `saved` (it's on the disk), `unchanged`, `refused` or `failed`. A `board` event has the whole board. It comes at the start and after any change, including a helper's, which is noticed through inotify. A `trouble` event says that the folder needs a helper. A button's `recording` is the name of its sound file in `FOLDER/recordings`.

## What's proved
- A repair leaves a button exactly as it is if none of the edits being undone touched it, and leaves it in its cell unless the mistake added, removed or moved it.
- A repair changes a label, picture, recording, link, cell or page only where that still stands as the mistake left it. It removes a button or a page only if the mistake added it and it's unchanged.
- The saver deletes no recording that the board or a retained edit refers to, and a repair brings back no other recording.

Those take the mistake as given. Finding an episode's edits, and adding them up to its net change, are only tested.

## What's checked at run time
Before each edit or undo is saved, the new board is checked: every page can be reached from the home page, every button has a cell of its own, and every link leads to a page. It's proved that a board that passes is like that. That a repair always passes is only tested.

## What's only tested
- That an undo does reverse the mistake. Thousands of random histories are compared with the board that would have been without it.
- Where a displaced button goes, what a preview says, and that the repair is the one that was previewed.
- How edits are grouped, which episodes expire, and the journal's format.
- That an edit or an undo is saved whole or not at all, and that recordings survive, under simulated kills, power cuts, failing disks and commands that run at once.
- The scripts in test/ use the real locks, inotify and SIGKILL, and a board of 3,200 buttons.
