# Notes

## Rules that always hold
1. An undo never moves a button that the mistake didn't move, and never moves or removes one that I asked it to leave.
2. An undo never loses work that was done after the slips, or between them.
3. If no other edit has touched what the slips changed, or is in the way, the board ends just as if they had never happened.
4. An undo does exactly what its preview showed, all of it or none.
5. How I write the list of slips never changes the repair.
6. I can get to every page from the home page, and no button hides another.
7. Hiding or unhiding a button changes nothing else on the board, so doing one and then the other leaves it exactly as it was.
8. An edit that was reported as saved is still there after a crash or a power cut.
9. A recording is deleted only when the last episode that needs it is forgotten. So none is deleted while the board or an offered undo refers to it, or because the journal's end was dropped, even if the power fails meanwhile.
10. A backup that I make and restore as README.md says gives me that board with all its recordings, whatever else is running.

## Other rules
### Edits and the history
- The saver owns the board's folder, and both the screen and the helper make their edits through it.
- An episode also ends when the clock goes back, and when edits change from the screen's to a helper's or back.
- `history --about` lists each edit whose description has the text, in either case, and each edit to a button or a page whose label or name has had it at any time in the retained history, though it can miss the kinds of text that README.md's limits name. An edit to a button isn't an edit to the page that it's on.
- An edit is refused if it would put two buttons in a cell or cut a page off.
- Removing a page removes its buttons and the buttons that open it. One that also has a recording stays, without its link.
- A page has 1 to 99 rows and columns, fixed when it's made. No screen has more cells that can be touched.
- A hidden button stays hidden when it's edited. It keeps its link, but doesn't count as a door, even as an old one. Hiding a hidden button, or unhiding a visible one, changes nothing.
- Hiding and unhiding are described after any other lines for that button. One that was removed while hidden comes back hidden, and its "add button" line ends with `, hidden`.

### Choosing what to undo
- A range includes both of its ends, overlaps in a list count once, and several `--leave` options add up.
- A malformed list or a backward range exits with 2. These exit with 1: a number or a range's end that isn't in the history, nothing left after `--screen`, a button to leave that no chosen edit touched, and an earlier undo that's still chosen along with anything else.
- A list's standard form is oldest first, without ranges, and gives a wholly chosen episode by its number, except that a lone `2.1` is never called `2`. The preview opens with a section for each item of it, and the code and `history` go by it. If it has several items, "What can't be as it was" gives pages and then buttons, by number.

### The repair
- The mistake is all of the slips. They're reversed newest first, part by part: a button's cell, label, picture, recording, link or being hidden goes back if it's as that slip left it, once the newer slips are reversed. The rules for cells, pages and doors then apply once, to the result, so a cell that a button only passed through doesn't matter.
- That goes by value. A part that's again what the mistake left counts as the mistake's, and the preview lists the later edits that it overrides. So two slips on one button can be undone, newest first.
- A button or a page that a slip removed comes back unless it has been on the board since, even unchanged. The rest of the mistake is undone either way. If it stays away, the preview names its latest removal.
- Of two buttons that left one cell in different slips, the one that had it last gets it. The other goes to the nearest free cell, even if a slip has since put it back in that very cell.
- A button or a page that the mistake added stays if it's no longer as the mistake left it. A link stays, and a door that the mistake unhid stays visible, if it has become the only way to a page.
- If a page or a door that one slip added has to stay, the newer slips to it are still reversed. If a newer slip removed such a page, and work done between the slips uses it, it comes back with a new door.
- A door that has to stay still goes back like any moved button, from another page too. With one exception, it stays on the page that it's on only if going back would cut a page off or leave a removed button no room, or if its old page is one that a slip added and nothing else keeps. The exception is very rare: it may stay because a button that would take its cell would cut a page off.
- A restored page that has no way to it, even through another restored page, gets a new door, if possible where an old one was, and otherwise on the overflow page. A page that a slip added stays if the old door was on it. A door that `--leave` names doesn't count as an old one. Very rarely, new doors get other places or numbers than this would give.

### The preview
- It lists an edit that isn't chosen, once, if it bears on a slip before it, though very rarely it misses the one that makes a door stay. The edit is judged against the board with the slips after it reversed. A cell that a button only passed through isn't "its space".
- If part of the mistake has to stay, it says which part and why.
- A page that stays only for buttons that `--leave` names "stays, because of a button that's left alone". That's so if only they and the doors on the way to them use it, or if it would go without `--leave`.

### Tidying and recordings
- `tidy` ignores dates that are in the future or out of order. Among the rest, an episode's age is the sum of the pauses from its last edit to the newest.
- `tidy` forgets and clears nothing while the journal's last line is unfinished.
- `tidy` and a confirmed undo clear half-written files. A recording that they set aside doesn't count as cleared, or change the exit code. If it can't be moved, `tidy` forgets nothing and exits with 3, and an undo is still saved, with a warning.
- An edit that drops an unfinished end sets aside even a recording that it then records again. If that fails, so does the edit. An edit that's refused or changes nothing leaves the end alone.
- If `set-aside` has another sound under the same name, both are kept. The one that doesn't match the name gets its own SHA-256 as a suffix.

### The journal and its folder
- A last line that lacks only its newline brings no warning. The next edit or `tidy` writes the journal again with it, which needs room for a copy.
- A last line that otherwise stops short, or has a 512-byte sector of zeros, is taken for a crash. `show`, `history` and a preview warn of it until the next edit cuts it off.
- Any other damage stops all changes until a helper mends the journal. That includes a changed byte, a line that doesn't follow from those before it, and old bytes that a file system leaves after a power cut in place of zeros. `show`, `history` and a screen that starts then get the board as it was before the damage. If the first line is damaged, there's no board to give.
- A file `journal.syncing` that's left in the folder means that a sync may have failed. The next change then first writes the journal again, which needs room for a copy.
- A command that's still waiting for the lock when a backup is restored gets the restored board.
- `serve` sends `trouble` while its folder is missing, and picks up one that's put in its place within 2 seconds, unless a plain file has had that name meanwhile.
- If the folder can't be watched, at the start or later, `serve` goes on without inotify until the folder is replaced.
- A new board's folder is private to its user. `init` refuses a folder that has recordings and no journal.
