# Undo One Old Mistake

`saver` looks after a phrase board, which is a set of pages of picture buttons that someone speaks through. An unsteady touch can move or delete a button, and it may be weeks before anyone notices. So `saver` keeps a history of every edit, and a helper can undo an old mistake while keeping the work that was done since. No unrelated button is moved, because the user finds them by habit.

It runs on Linux. It doesn't draw the board or play its sounds, which is the job of a separate program, called the screen here.

Build it with `stet release -o out/saver`, and put the folder `out` on your PATH. Then `saver --help` lists the commands.

## Try it
Start in an empty folder, and paste each block of commands in turn.

### Make a board, and a mistake
These commands make a board in the folder `board`. A cell is written as `PAGE:ROW,COLUMN`, and buttons and pages go by the numbers that `show` prints.

    saver board init --rows 2 --columns 3
    saver board add yes 1:1,1 --picture thumbs-up
    saver board add-page Drinks 1:1,3
    saver board add tea 2:1,1
    printf 'any sound file' | saver board record 3 -
    saver board show

Now an unsteady touch on the screen deletes "tea", and later a helper fills the gap with "milk".

    echo '{"do":"remove","button":3}' | saver board serve
    saver board add milk 2:1,1

### Find the mistake
The history groups each burst of edits into a numbered episode. A pause of two minutes starts a new one, so your numbers and codes will differ if you paused in the middle of a block. You can search for any label that a button has had.

    saver board history --about tea

```text
Episode 1, Sat 2027-01-09 10:30, by a helper
  1.3  add button 3 "tea" at 2:1,1 (Drinks)
  1.4  give button 3 "tea" the recording 7ccf178e

Episode 2, Sat 2027-01-09 10:31, on the screen
  2.1  remove button 3 "tea" from 2:1,1 (Drinks)
```

### Undo it
Episode 2 is the mistake. By itself, `undo` only shows what it would do.

    saver board undo 2

```text
Episode 2, Sat 2027-01-09 10:31, on the screen:
  remove button 3 "tea" from 2:1,1 (Drinks)

Later edits that now occupy its space, and are kept:
  3.1  add button 4 "milk" at 2:1,1 (Drinks)

What can't be as it was:
  button 3 "tea" can't have 2:1,1 (Drinks), which button 4 "milk" keeps

The repair will:
  add button 3 "tea" at 2:1,2 (Drinks), with its recording

Nothing else will change. To go ahead, repeat the command with --confirm 7a6882a6
```

To make the repair, give it that code. The code works only for the repair that was shown.

    saver board undo 2 --confirm 7a6882a6

### Undo several slips at once
Here the screen drags "yes" away in episode 5, a helper adds "no" in episode 6, and the screen deletes "milk" in episode 7.

    echo '{"do":"move","button":1,"to":{"page":1,"row":2,"column":2}}' | saver board serve
    saver board add no 1:1,2
    echo '{"do":"remove","button":4}' | saver board serve

With `--screen`, both `history` and `undo` take only the edits that were made on the screen. So these commands undo the two slips as one repair, and keep "no".

    saver board history --screen
    saver board undo 5-7 --screen
    saver board undo 5-7 --screen --confirm fd46388d
    saver board show

```text
Page 1 "Home"
   1                    2       3
1  [1 yes (thumbs-up)]  [5 no]  [2 Drinks →2]
2  .                    .       .

Page 2 "Drinks"
   1         2          3
1  [4 milk]  [3 tea ♪]  .
2  .         .          .
```

## More about undoing
- You can name a whole episode, such as `7`, or one of its edits, such as `7.2`. You can also give a list of episodes, edits and ranges of episodes in any order, such as `7-9,2,5.3`.
- If the user has got used to a change, `--leave 3,8` makes the repair as if the chosen edits hadn't touched buttons 3 and 8.
- A button whose old cell is taken goes to the nearest free cell on that page. If the page is full or gone, a moved button stays where it is, and a removed one goes to the overflow page. That's the home page, unless you name another, as in `--overflow 2`. If the overflow page is full too, the whole undo is refused.
- An undo is an episode of its own, so it can be undone too, though only by itself.

## Hiding buttons
You can start someone with a few buttons, and reveal the rest over weeks. `saver board hide 4` takes button 4 off the screen, and `saver board unhide 4` puts it back. A hidden button keeps its cell and can be edited as usual, and `show` draws it in round brackets. It opens nothing, so you can't hide the only way to a page. Hiding can be undone like any other edit.

## Backing up and restoring
To back a board up, copy its folder under its lock, to a new name each time. This follows any links, so the backup is a separate copy in the current folder.

    env -C board flock -s . cp -aLT . "$PWD/backup-$(date +%F-%H%M%S)"

To restore one, put its name for BACKUP, and a copy of it is moved into place. Nothing has to be stopped: a command that's at work finishes on the old board, and a screen that's running picks up the restored one.

    copy=$(mktemp -d restored-XXXXXX) && cp -aLT BACKUP "$copy" && mv -T --backup=numbered "$copy" board

The restored board then lives in a plain folder called `board`, in the current folder, and what had that name becomes `board.~1~`, `board.~2~` and so on. If `board` was a link to a memory card, just the link is renamed. The card keeps the old board and gets no more edits, so the screen and any timer have to go by the name `board`. A backup that `ls -ld` shows to be a link is no copy, so make a new one.

## Looking after a board
Run these two commands now and then, or from a timer.

- `saver board tidy` forgets the episodes that are 90 days older than the newest edit, and deletes the recordings that only they needed. `--keep-days` sets another number of days. It counts a pause between two edits as 30 days at most, since it can't tell a long pause from a wrong clock.
- `saver board check` reports a damaged or missing recording, and any damage to the journal, which is the file that holds the history.

A crash can leave the journal with an unfinished end, which the next edit drops. That edit first moves the recordings that nothing else refers to into `board/set-aside`, and prints a warning. `tidy` and an undo do the same with any recording that the journal doesn't name, as when you've cut the journal off before a damaged line. Nothing is ever deleted from that folder. To give such a recording to button 3 again, run `saver board record 3 board/set-aside/NAME`.

The exit code is 1 if a command is refused, 2 if its arguments are wrong, and 3 if the disk fails or a file is damaged. `check` and `tidy` also exit with 3 if the journal's end is unfinished.

Don't go back to an older version of `saver`. One from before lists takes the undo of a list for damage, and one from before hiding does the same with a hidden button.

## Connecting a screen
The program that draws the board runs `saver FOLDER serve`, and writes one JSON request on each line. A PLACE is `{"page":1,"row":2,"column":3}`, and fields in brackets may be left out.

| `"do"` | Other fields |
|-|-|
| `add` | `label`, `at`: PLACE, [`picture`] |
| `move` | `button`, `to`: PLACE |
| `swap` | `button`, `other` |
| `relabel` | `button`, `label` |
| `picture`, `record`, `link` | `button`, and [`picture`], [`sound`] in base64 or [`opens`]. Leaving that out clears it |
| `hide`, `unhide`, `remove` | `button` |
| `add_page` | `name`, `door`: PLACE, [`rows`], [`columns`] |
| `rename_page`, `remove_page` | `page`, and for a rename `name` |

Each request is answered in order, by a line whose `"event"` is `saved` (it's on the disk), `unchanged`, `refused` or `failed`.

A `board` event has the whole board. It comes at the start and after any change, including a helper's, which is noticed through inotify. If the folder can't be watched, as when other programs have used up the watches, `serve` warns once on standard error and looks every second instead. A `trouble` event says that the folder needs a helper, or that the journal's end is unfinished and the next edit will drop it.

A button's `recording` is the name of its sound file in `FOLDER/recordings`. A hidden button ends with `"hidden":true`. The screen has to draw its cell as empty, and do nothing when it's touched.

## Limits
- `--about` can miss Greek text that ends in a capital sigma, text with a line break or a direction mark, and text that only looks the same as what you typed. Try a shorter piece of the label.
- An undo on a full page can be refused where another arrangement had room.
- Very rarely, a preview names no edit as the cause of a door that stays, or a repair differs from the tests' model of the rules, mostly in its new doors.
- Only `check` notices that a recording's file is gone.
- Each jump of the clock can cost 30 days of history.
- `serve` ends if a plain file takes its folder's name.
- A saved edit exits with 101 if its output can't be written.

## What's proved
A *slip* is a run of chosen edits with no other edit between them. A button's *parts* are its cell, label, picture, recording and link, and whether it's hidden. A *door* is a visible button that opens a page. A board is *fit to use* if every page can be reached from the home page through doors, every button has a cell of its own, and every link leads to a page.

Reading a command or a request is only tested, for all of the rules below.

**Hiding a button**
- The board that `hide` or `unhide` works out differs from today's only in whether that button is hidden. A button that isn't on the board is refused.
- Hiding a visible button and then unhiding it gives exactly the same board.

**Which mistake is undone**
- `undo 7` chooses every edit in episode 7 and no other, and `undo 7.2` its second edit. A list chooses just the edits that it names, or with `--screen` those of them that were made on the screen.
- A well-formed list is refused as a choice in just four cases: a number or a range's end isn't in the history, `--screen` leaves nothing, no chosen edit touched a button that `--leave` names, or an undo is chosen with another episode's edit.
- The slips are reversed newest first. A part goes back if, by then, it's as its slip left it. This goes by values, so it holds even if later edits changed that part and changed it back.

**What a repair leaves alone**
- A button stays exactly as it is if no chosen edit touched it, or if `--leave` names it. It stays in its cell unless a slip added, removed or moved it.
- A part of a button, or a page, changes only if reversing a slip changes it.
- A button or a page is removed only if a slip added it, and it's as that slip left it once the newer slips are reversed.
- Nothing is added but what a slip removed, and doors to those pages.
- A button or a page that's gone, and that no slip added, comes back just if a slip removed it, it hasn't been on the board since, and `--leave` doesn't name it.

**What a repair does**
- The repaired board is fit to use.
- If reversing the slips gives a board that's fit to use, the repair gives exactly that board.
- Otherwise each part that can go back still does, with these exceptions:
  - A button whose old cell is taken or gone stays where it is, or gets the nearest free cell on its old page. A removed one goes to the overflow page only if its own has no free cell.
  - A link to a page that's gone doesn't come back.
  - A page that a slip added stays if it's in use.
  - A door may stay a door, and may stay on the page that it's on. One that a slip added ends on that page or on the one where it was added, and its cell there is only tested.
- It isn't proved that a door or a displaced button stays only when it has to.
- A repair that brings back no button or page is never refused for lack of room.
- Working out a repair always ends. Neither that nor writing its preview can panic, unless a board has used up all 2^63 button numbers.

**What's saved**
- `undo --confirm CODE` saves only a repair that has that code, as one line. When it reports success, the journal's file has been synced, and reads back as the repaired board.
- For any other edit, the screen is told that it's saved only after a sync, and a sound is saved before the journal names it. That the saved edit is the one that was asked for is only tested, even for `hide` and `unhide`.
- A journal that's written whole reads back with the same edits and the same board, even if it loses its last newline.
- A journal whose first line is whole gives a board that's fit to use, whatever comes after that line.
- `tidy` forgets only whole episodes, oldest first, and the last to go is dated at least `--keep-days` ago. If it forgets any, it keeps at least one edit for every 30 of those days, whatever their dates.
- Only `tidy` deletes a recording, and only one that an edit which it's forgetting in that run refers to. Telling a half-written file from a recording, by its name, is only tested.
- A recording is deleted only if the whole journal can be read, as it's saved at that moment, and neither its board nor any of its edits refers to that recording. A repair brings back only recordings that the journal refers to.
- The step that cuts off an unfinished end first asks for each recording that it finds, and that the rest of the journal doesn't refer to, to be set aside. No other recording is. Finding and moving them is only tested. So is that edits always take this step, and that `tidy` leaves such an end alone.

These proofs assume that the journal's file holds what the command read from it and wrote to it. They don't cover a crash, or a program that writes there without the lock. A journal that has lost whole lines, or that a helper has cut off by hand, can still count as whole. The next `tidy` or undo then sets aside the recordings that only those lines named.

## What's checked at run time
Before each edit or undo is saved, the new board is checked to be fit to use. It's proved that a board passes just when it is, so a repair always does. Each line of the journal is checked against its checksum, and against the lines before it, whenever it's read. A line that's missing altogether is noticed only if a later one doesn't fit without it.

## What's only tested
- Which doors stay, that a new door is needed and where it goes, which of two equally near cells is chosen, and just when there's no room. Thousands of random histories, with one slip or many, with and without hidden buttons, and with other edits in the way, are compared with a plain model of NOTES.md's rules in src/model.tests. On a crowded board, an undo can find no room where keeping other doors would have left some. `--overflow` can then name a page that has room.
- Which of two buttons gets a cell that both left, and that the newer slips are reversed on an added page or door that has to stay. Such a door goes back from another page too, if every page can then be reached. On a crowded board it may stay, if a button that went back to the cell it left would cut a page off.
- That reversing slips which no other edit has touched gives the board that the other edits alone would have made, and that each way of writing a list gives the same standard form, preview and code.
- What a preview and the history say in words, which edits a search finds, which later edits a preview lists as kept or overridden, whether it puts a page that stays down to later work or to `--leave`, which removal it names as the latest, and that the code changes when the repair does. The code is a 32-bit hash, so two repairs share one about once in four billion times.
- How a hidden button is drawn and sent to the screen, that other edits leave it hidden, and that a repair which changes none has the code that it had before hiding was added.
- What each other kind of edit does, how edits are grouped, and the rest of the rule for when an episode expires.
- That a changed byte in the journal is told from a crash, that the edits before any damage are shown with a warning, and that the first version's journals are still read.
- That an edit or an undo is saved whole or not at all, and that recordings survive, under simulated kills, power cuts, failing disks and commands that run at once.
- That the recordings of a dropped end, and others that the journal doesn't name, reach `set-aside` with a warning, and a line with no newline is kept, under the same faults.
- That a saved edit survives a power cut even if an earlier sync failed.
- That a backup that's restored at any moment of another command isn't spoiled by it. The compiler checks that no file is changed by its path, only through a folder that's held open.
- That `serve` notices what others have saved, and a backup that's restored, within 2 seconds even if the folder can't be watched.
- That the commands above for a backup and a restore give the board back with its recordings, link or no link. test/backup.sh runs them as they're written here.
- The scripts in test/ use the real locks, inotify and SIGKILL, a board of 3,200 buttons, the hiding of 3,000 of them, and a list of 1,500 slips.
