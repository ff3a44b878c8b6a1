# Undo One Old Mistake

`saver` looks after a phrase board, which is a set of pages of picture buttons that someone speaks through. An unsteady touch can move or delete a button, and it may be weeks before anyone notices. So `saver` keeps a history of every edit, and a helper can undo an old mistake while keeping the work that was done since. No unrelated button is moved, because the user finds them by habit.

It runs on Linux. It doesn't draw the board or play its sounds, which is the job of a separate program, called the screen here.

Build it with `stet release -o out/saver`, and put the folder `out` on your PATH. Then `saver --help` lists the commands.

## Try it
Start in an empty folder, and paste each block of commands in turn.

### Make a board, and a mistake
These commands make a board in the folder `board`. A cell is written as `PAGE:ROW,COLUMN`, and buttons and pages go by the numbers that `show` prints.

    saver board init --rows 2 --columns 3
    saver board add yes 1:1,1 --picture thumbs-up
    saver board add-page Drinks 1:1,3
    saver board add tea 2:1,1
    printf 'any sound file' | saver board record 3 -
    saver board show

Now an unsteady touch on the screen deletes "tea", and later a helper fills the gap with "milk".

    echo '{"do":"remove","button":3}' | saver board serve
    saver board add milk 2:1,1

### Find the mistake
The history groups each burst of edits into a numbered episode. A pause of two minutes starts a new one, so your numbers and codes will differ if you paused in the middle of a block. You can search for any label that a button has had.

    saver board history --about tea

```text
Episode 1, Sat 2027-01-09 10:30, by a helper
  1.3  add button 3 "tea" at 2:1,1 (Drinks)
  1.4  give button 3 "tea" the recording 7ccf178e

Episode 2, Sat 2027-01-09 10:31, on the screen
  2.1  remove button 3 "tea" from 2:1,1 (Drinks)
```

### Undo it
Episode 2 is the mistake. By itself, `undo` only shows what it would do.

    saver board undo 2

```text
Episode 2, Sat 2027-01-09 10:31, on the screen:
  remove button 3 "tea" from 2:1,1 (Drinks)

Later edits that now occupy its space, and are kept:
  3.1  add button 4 "milk" at 2:1,1 (Drinks)

What can't be as it was:
  button 3 "tea" can't have 2:1,1 (Drinks), which button 4 "milk" keeps

The repair will:
  add button 3 "tea" at 2:1,2 (Drinks), with its recording

Nothing else will change. To go ahead, repeat the command with --confirm 7a6882a6
```

To make the repair, give it that code. The code works only for the repair that was shown.

    saver board undo 2 --confirm 7a6882a6

### Undo several slips at once
Here the screen drags "yes" away in episode 5, a helper adds "no" in episode 6, and the screen deletes "milk" in episode 7.

    echo '{"do":"move","button":1,"to":{"page":1,"row":2,"column":2}}' | saver board serve
    saver board add no 1:1,2
    echo '{"do":"remove","button":4}' | saver board serve

With `--screen`, both `history` and `undo` take only the edits that were made on the screen. So these commands undo the two slips as one repair, and keep "no".

    saver board history --screen
    saver board undo 5-7 --screen
    saver board undo 5-7 --screen --confirm fd46388d
    saver board show

```text
Page 1 "Home"
   1                    2       3
1  [1 yes (thumbs-up)]  [5 no]  [2 Drinks →2]
2  .                    .       .

Page 2 "Drinks"
   1         2          3
1  [4 milk]  [3 tea ♪]  .
2  .         .          .
```

## More about undoing
- You can name a whole episode, such as `7`, or one of its edits, such as `7.2`. You can also give a list of episodes, edits and ranges of episodes in any order, such as `7-9,2,5.3`.
- If the user has got used to a change, `--leave 3,8` makes the repair as if the chosen edits hadn't touched buttons 3 and 8.
- A button whose old cell is taken goes to the nearest free cell on that page. If the page is full or gone, a moved button stays where it is, and a removed one goes to the overflow page. That's the home page, unless you name another, as in `--overflow 2`. If the overflow page is full too, the whole undo is refused.
- An undo is an episode of its own, so it can be undone too, though only by itself.

## Hiding buttons
You can start someone with a few buttons, and reveal the rest over weeks. `saver board hide 4` takes button 4 off the screen, and `saver board unhide 4` puts it back. A hidden button keeps its cell and can be edited as usual, and `show` draws it in round brackets. It opens nothing, so you can't hide the only way to a page. Hiding can be undone like any other edit.

## Backing up and restoring
To back a board up, copy its folder under its lock, to a new name each time. This follows any links, so the backup is a separate copy in the current folder.

    env -C board flock -s . cp -aLT . "$PWD/backup-$(date +%F-%H%M%S)"

To restore one, put its name for BACKUP, and a copy of it is moved into place. Nothing has to be stopped: a command that's at work finishes on the old board, and a screen that's running picks up the restored one.

    copy=$(mktemp -d restored-XXXXXX) && cp -aLT BACKUP "$copy" && mv -T --backup=numbered "$copy" board

The restored board then lives in a plain folder called `board`, in the current folder, and what had that name becomes `board.~1~`, `board.~2~` and so on. If `board` was a link to a memory card, just the link is renamed. The card keeps the old board and gets no more edits, so the screen and any timer have to go by the name `board`. A backup that `ls -ld` shows to be a link is no copy, so make a new one.

## Looking after a board
Run these two commands now and then, or from a timer.

- `saver board tidy` forgets the episodes that are 90 days older than the newest edit, and deletes the recordings that only they needed. `--keep-days` sets another number of days. It counts a pause between two edits as 30 days at most, since it can't tell a long pause from a wrong clock.
- `saver board check` reports a damaged or missing recording, and any damage to the journal, which is the file that holds the history.

A crash can leave the journal with an unfinished end, which the next edit drops. That edit first moves the recordings that nothing else refers to into `board/set-aside`, and prints a warning. `tidy` and an undo do the same with any recording that the journal doesn't name, as when you've cut the journal off before a damaged line. Nothing is ever deleted from that folder. To give such a recording to button 3 again, run `saver board record 3 board/set-aside/NAME`.

The exit code is 1 if a command is refused, 2 if its arguments are wrong, and 3 if the disk fails or a file is damaged. `check` and `tidy` also exit with 3 if the journal's end is unfinished.

Don't go back to an older version of `saver`. One from before lists takes the undo of a list for damage, and one from before hiding does the same with a hidden button.

## Connecting a screen
The program that draws the board runs `saver FOLDER serve`, and writes one JSON request on each line. A PLACE is `{"page":1,"row":2,"column":3}`, and fields in brackets may be left out.

| `"do"` | Other fields |
|-|-|
| `add` | `label`, `at`: PLACE, [`picture`] |
| `move` | `button`, `to`: PLACE |
| `swap` | `button`, `other` |
| `relabel` | `button`, `label` |
| `picture`, `record`, `link` | `button`, and [`picture`], [`sound`] in base64 or [`opens`]. Leaving that out clears it |
| `hide`, `unhide`, `remove` | `button` |
| `add_page` | `name`, `door`: PLACE, [`rows`], [`columns`] |
| `rename_page`, `remove_page` | `page`, and for a rename `name` |

Each request is answered in order, by a line whose `"event"` is `saved` (it's on the disk), `unchanged`, `refused` or `failed`.

A `board` event has the whole board. It comes at the start and after any change, including a helper's, which is noticed through inotify. If the folder can't be watched, as when other programs have used up the watches, `serve` warns once on standard error and looks every second instead. A `trouble` event says that the folder needs a helper, or that the journal's end is unfinished and the next edit will drop it.

A button's `recording` is the name of its sound file in `FOLDER/recordings`. A hidden button ends with `"hidden":true`. The screen has to draw its cell as empty, and do nothing when it's touched.

## Limits
- `--about` can miss Greek text that ends in a capital sigma, text with a line break or a direction mark, and text that only looks the same as what you typed. Try a shorter piece of the label.
- An undo on a full page can be refused where another arrangement had room.
- Very rarely, a preview names no edit as the cause of a door that stays, or a repair differs from the tests' model of the rules, mostly in its new doors.
- Only `check` notices that a recording's file is gone.
- Each jump of the clock can cost 30 days of history.
- `serve` ends if a plain file takes its folder's name.
- A saved edit exits with 101 if its output can't be written.

## What's proved
The compiler proves the rules in this section. A *slip* is a run of chosen edits with no other edit between them. A *door* is a visible button that opens a page. A board is *fit to use* if every page can be reached from the home page through doors, every button has a cell of its own, and every link leads to a page.

**An undo leaves other work alone.**
- It works on just the edits that you chose.
- A button stays exactly as it is if no chosen edit touched it, or if `--leave` names it. It stays in its cell unless a slip added, removed or moved it.
- Nothing is changed or removed unless reversing a slip calls for that. Nothing is added but what a slip removed, and doors to those pages.

**An undo reverses the mistake.**
- The repaired board is fit to use. If simply reversing the slips gives such a board, the repair gives exactly that one.
- A button or a page that a slip removed, and that none added, comes back if it has been gone ever since and `--leave` doesn't name it. One that has been back and was removed again by other work stays away.
- Each other change that's still as its slip left it is reversed, with four exceptions. A button whose old cell is taken or gone stays where it is, or gets the nearest free cell on its old page, or overflows as described above. A link to a page that's gone doesn't return. A page that a slip added stays if it's in use. A door may stay a door, and may stay on its page.
- Working out a repair always ends. It's never refused for lack of room unless it brings back a button or a page.

**What's saved can be relied on.**
- `undo --confirm` saves only a repair that has that code. When it reports success, the journal has been synced to the disk, and reads back as the repaired board.
- The screen is told that an edit is saved only after a sync, and a sound is saved before the journal names it.
- A journal that's written whole reads back with the same edits and board, even if it loses its last newline. If its first line is whole, it gives a board that's fit to use, whatever comes after that.

**Recordings are kept while they're needed.**
- `tidy` forgets only whole episodes, oldest first, and the last to go is dated at least `--keep-days` ago.
- Only `tidy` deletes a recording. It does so only if an edit that it's forgetting refers to that recording, and neither the board nor any edit in the saved journal does.
- A repair brings back only recordings that the journal refers to.

**Hiding changes nothing else.** The board that `hide` or `unhide` works out differs only in whether that button is hidden. Hiding a visible button and then unhiding it gives exactly the same board.

The proofs assume that the journal's file holds what the command read from it and wrote to it. So they don't cover a crash, or a program that writes there without the lock.

## What's checked as it runs
Before an edit is saved, the new board is checked to be fit to use. Whenever the journal is read, each line is checked against its checksum, and against the lines before it. A line that's missing altogether is noticed only if a later one doesn't fit without it.

## What's only tested
- Tests cover how commands and requests are read, what the other kinds of edit do, and that the edit which is saved is the one that was asked for. They also cover how edits are grouped into episodes, and exactly when an episode expires.
- Thousands of random histories are compared with a slow, plain model of the rules, in src/model.tests. That checks which doors stay and where, where new doors go, which of two buttons gets a cell, that a button is kept from its old cell only when it has to be, and when there's no room.
- Tests check that undoing slips which no other edit has touched gives the board that the other edits alone would have made, and that every way of writing a list gives the same preview.
- All wording is only tested. That includes how the board is drawn and sent to the screen, which edits a search finds, and the later edits and reasons that a preview gives.
- Tests check that a repair's code changes when the repair does. It's a 32-bit hash, so two repairs share one about once in four billion times.
- Simulated kills, power cuts, failing disks and commands that run at once check that an edit is saved whole or not at all, and that no saved edit or recording is lost. They also check that recordings reach `set-aside` when they should.
- Tests check that damage is told from a crash, that a half-written file is told from a recording, and that the first version's journals are still read.
- Tests check that a backup which is restored during another command isn't spoiled, and that `serve` notices any change within 2 seconds.
- The scripts in test/ run the built program with real locks, inotify and SIGKILL, and on a board of 3,200 buttons. They also run this page's example, and its commands for a backup and a restore, as they're written here.
