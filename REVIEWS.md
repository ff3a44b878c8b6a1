# Reviews
Bugs 1, 3 and 4 have since been fixed, and questions 1, 5 and 6 settled. The rest still stand.

## 2027-01-09, at 0e4500d
Two bugs were found. Neither loses data.

**Tried,** all on the built program:
- 60,000 random histories with hiding, against a separate model. Each had a random list previewed, and any repair was confirmed and then undone. In 5, a button that could have gone back to its cell didn't. The two of those that I read are bug 1. None gave an unsound board or left a part unreversed without saying so.
- `serve` beside a helper and a second `serve`, with split and malformed requests, a 60 MB sound and 150 kills. No saved edit was lost.
- A journal that was cut short, changed in place, tidied or restored while in use. A journal or `recordings` that's a link out of the folder is refused, with exit code 3.
- Odd labels, numbers and time zones.
- Large undos. 4,900 displaced buttons take 0.2 s, and 1,000 doors that have to stay take 1 s. Restoring pages that each need a new door takes 2 s for 300, and 28 s for 1,000.

Power cuts and failing disks weren't tried.

### Bug 1: a door that has to stay isn't moved back to its old page
A slip adds a page, a helper uses it, and a second slip drags its door to another page.

    saver b init --rows 2 --columns 3
    saver b add-page Food 1:1,1
    echo '{"do":"add_page","name":"Drinks","door":{"page":1,"row":1,"column":2}}' | saver b serve
    saver b add tea 3:1,1
    echo '{"do":"move","button":2,"to":{"page":2,"row":1,"column":1}}' | saver b serve
    saver b undo 2,4

**Right:** Drinks and its door stay, and button 2 goes back to 1:1,2, which is free. NOTES.md says "If a page or a door that one slip added has to stay, the newer slips to it are still reversed". `undo 4` by itself offers that move.

**Seen:** `button 2 "Drinks" is still needed as the way to page 3 "Drinks"`, and then `There's nothing to undo.` The door stays on Food, where the user won't look for it.

The same happens with one episode and a hidden button.

    saver c init --rows 2 --columns 3
    saver c add-page Drinks 1:1,1
    saver c add-page Food 1:1,2
    saver c add thirsty 1:2,1
    saver c link 3 2
    saver c hide 3
    printf '%s\n' '{"do":"unhide","button":3}' \
      '{"do":"move","button":3,"to":{"page":3,"row":1,"column":1}}' | saver c serve
    saver c remove 1
    saver c undo 2

**Right:** button 3 stays visible, and goes back to 1:2,1. Being hidden is a part of its own, and Drinks can be reached from that cell too. `undo 2.2` offers that move.

**Seen:** `There's nothing to undo.` It's the same if the slip links the button in place of unhiding it.

### Bug 2: a search in Greek capitals misses a label that has the very text

    saver d init
    saver d add ΚΑΛΗΣΠΕΡΑ 1:1,1
    saver d remove 1
    saver d history --about ΚΑΛΗΣ

**Right:** edits 1.1 and 1.2. NOTES.md says that it "lists each edit whose description has the text, in either case".

**Seen:** `No edits were found.` Searches for `ΚΑΛΗ`, `ΚΑΛΗΣΠ` and `καλησ` each find both.

### For the owner to decide
README.md or NOTES.md allows each of these, but each could hurt a user.

1. **Should recordings be kept when a helper cuts off a damaged journal?** One changed byte brings the advice "cut it off before that line". After that cut, the next `undo --confirm` deleted the recording of a later edit, without a word, and nothing went to `set-aside`. A journal that has lost whole lines at its end, or a line that nothing depends on, passes `check`, and `tidy` then deletes their recordings too. Those may be someone's own voice, and rule 7 reads as if they were safe.
2. **Should an undo keep the door that leaves the most room?** It can be refused for one slip on a small board. Home is 1 by 3, with doors to Food and Drinks, and "tea". A slip removes "tea", and adds two doors to Drinks: one in tea's cell and one on Food. A helper then replaces the first Drinks door with "milk". The undo says `there's no free cell for "tea"`, and `--overflow 2` sends tea to Food. Keeping the door on Food would give tea its own cell, as `--leave 5` does, but nothing tells the helper that.
3. **Should a removed button come before a moved one on a full page?** A moved button goes back to the last free cell, though it could stay where it is. The whole undo is then refused, as a removed one has no room. The helper is told to free a cell, on a page that `show` draws with a free one.
4. **Should a preview warn of a recording whose file is gone?** It still says "with its recording". Only `check` notices.
5. **May a page's last door be hidden?** It's refused, so a therapist can't hold back a whole page. This is the open question in NOTES.md.

## 2027-01-09, at 5ca7e8d
A second review, of what the first left out. It found six more bugs, numbered on from those above. Bugs 3 and 4 lose data, and both come from following README.md on backups. What README.md calls proved wasn't checked again.

**Tried,** all on the built program:
- A failing disk. In 5,566 runs, each file call of `record`, `undo --confirm`, `tidy` and `serve` failed in turn, once or from then on. The journal was clean, unfinished, short of its newline, or marked as syncing. No saved edit or recording was lost, and the next edit always worked. Only bug 8 came of it.
- 340,000 random histories, with the preview's sentences checked against the boards before and after. None called a door needed when it wasn't, or took later work away without listing it. Six named no edit as the cause of what had to stay. The three of those that I read are bug 6.
- Backing up and restoring through links, and while other commands run. A board inside another, and sounds from links, pipes and the board's own files.
- `tidy` with dates from 1901 to 9999, clocks that reset, and the largest `--keep-days`.
- 100,000 edits on 100 pages. Each command took about 0.2 s or less.

Real power cuts, and users other than root, weren't tried.

### Bug 3: README.md's backup copies nothing if the board is reached through a link
The saver itself works well through such a link, as when a board is kept on a memory card.

    saver card init && ln -s card board
    saver board add tea 1:1,1
    printf voice | saver board record 1 -
    flock -s board cp -aT board backup
    saver backup check
    saver board remove 1
    saver board tidy --keep-days 0
    cp -aT backup restored && mv -T board spoiled && mv -T restored board
    saver board show

**Right:** "tea" is back with its recording. These are README.md's commands to back a board up and to restore it.

**Seen:** every command succeeds, and `check` calls the backup whole. But `backup` is only another link to `card`. The restored board is empty, and the recording is gone for good.

### Bug 4: a `tidy` that's running during a restore spoils the restored board
README.md suggests running `tidy` from a timer, and doesn't say to stop it for a restore. Here `strace` only holds `tidy` up for 2 seconds.

    saver e init
    saver e add tea 1:1,1
    printf voice | saver e record 1 -
    cp -aT e copy
    saver e remove 1
    saver e tidy --keep-days 0
    saver e add junk 1:1,2
    strace -f -o /dev/null -e inject=unlinkat:delay_exit=2s:when=1 saver e tidy &
    sleep 1; mv -T e old && mv -T copy e; wait
    saver e check

**Right:** the restored board is whole. `tidy` may fail with `it has changed since it was read`, as it does if the restore comes a little sooner. SPEC.md says "No recording is deleted while the board or any offered undo refers to it".

**Seen:** `Forgot 0 episodes and cleared 1 recording.`, with exit code 0. That was tea's, so `check` reports it missing. If `tidy` has an episode to forget (give the slow one `--keep-days 0`), the restore is lost altogether: `e` has "junk" and no "tea", and `check` calls it whole.

The moment is brief. Without `strace`, and with the restore made within 4 ms of the start of `tidy`, 39 of 800 tries did one or the other. The backup survives only if it was copied into place, and not moved.

### Bug 5: a search for a button's whole label misses it, if the label has two lines

    saver f init
    printf '%s\n' '{"do":"add","label":"good\nmorning","at":{"page":1,"row":1,"column":1}}' \
      '{"do":"remove","button":1}' | saver f serve
    saver f history --about $'good\nmorning'

**Right:** edits 1.1 and 1.2. NOTES.md says that it lists "each edit to a button or a page whose label or name has had" the text.

**Seen:** `No edits were found.` A search for `morning` finds both. It's the same for a label with an invisible direction mark, as pasted Hebrew or Arabic often has: add `$'תודה\u200f'`, and search for that very text.

### Bug 6: a preview leaves out the helper's edit that makes a door stay
A slip drags the Drinks door to Home, so a helper puts the Food door on Drinks. A second slip drags that one to Home too.

    saver g init --rows 2 --columns 3
    saver g add-page Food 1:1,1
    saver g add-page Drinks 2:1,1
    echo '{"do":"move","button":2,"to":{"page":1,"row":1,"column":2}}' | saver g serve
    saver g move 1 3:1,1
    echo '{"do":"move","button":1,"to":{"page":1,"row":2,"column":1}}' | saver g serve
    saver g undo 2,4

**Right:** the preview lists edit 3.1. It would have been refused but for slip 2, and it's the only reason that both slips can't be reversed. NOTES.md says "A preview lists an edit that isn't chosen, once, if it bears on a slip before it".

**Seen:** `button 1 "Food" is still needed as the way to page 2 "Food"`, and no later edit is listed. The repair itself is fit to use.

### Bug 7: `serve` ends if a file briefly has its folder's name

    saver h init
    (sleep 1; mv h away; touch h; sleep 3; rm h; mv away h; sleep 3) | saver h serve

**Right:** `trouble`, and then it goes on with the folder. NOTES.md says "`serve` outlives its folder. It sends `trouble` while there's none".

**Seen:** `trouble`, and then `saver: "h": it isn't a folder` and exit code 3.

### Bug 8: a saved edit exits with 101 if its output goes to a full disk

    saver i init
    saver i add tea 1:1,1 >/dev/full

**Right:** exit code 3, which README.md gives for a disk that fails, and which `history >/dev/full` has.

**Seen:** `The program couldn't write its standard output.` and exit code 101, though "tea" was saved. `undo --confirm` and `tidy` do the same.

### For the owner to decide

6. **Should the screen get its board when the folder can't be watched?** If other programs have used up the inotify watches or instances, `serve` exits with 3 and `too many files are open`, before it sends any board. The user then can't speak, though `show` works. To see it, run `serve` under `strace -f -e inject=inotify_add_watch:error=ENOSPC`.
7. **Should a search match text that only looks the same?** `--about café` misses a label whose accent is a character of its own, and `--about içecek` misses the Turkish "İçecek". The helper is told `No edits were found.`, and may conclude that there was no slip. Bugs 2 and 5 have the same effect.
8. **Should several jumps of the clock add up?** README.md says that a jump can cost 30 days of history. A tablet whose clock reads 1970, 2016, 2022 and then today, with an edit at each, has lost all 90: the next `tidy` forgets the first edit, even if all four were made that morning.
