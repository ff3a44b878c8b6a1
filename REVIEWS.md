# Reviews

## 2027-01-09, at 0e4500d
Two bugs were found. Neither loses data.

**Tried,** all on the built program:
- 60,000 random histories with hiding, against a separate model. Each had a random list previewed, and any repair was confirmed and then undone. In 5, a button that could have gone back to its cell didn't. The two of those that I read are bug 1. None gave an unsound board or left a part unreversed without saying so.
- `serve` beside a helper and a second `serve`, with split and malformed requests, a 60 MB sound and 150 kills. No saved edit was lost.
- A journal that was cut short, changed in place, tidied or restored while in use. A journal or `recordings` that's a link out of the folder is refused, with exit code 3.
- Odd labels, numbers and time zones.
- Large undos. 4,900 displaced buttons take 0.2 s, and 1,000 doors that have to stay take 1 s. Restoring pages that each need a new door takes 2 s for 300, and 28 s for 1,000.

Power cuts and failing disks weren't tried.

### Bug 1: a door that has to stay isn't moved back to its old page
A slip adds a page, a helper uses it, and a second slip drags its door to another page.

    saver b init --rows 2 --columns 3
    saver b add-page Food 1:1,1
    echo '{"do":"add_page","name":"Drinks","door":{"page":1,"row":1,"column":2}}' | saver b serve
    saver b add tea 3:1,1
    echo '{"do":"move","button":2,"to":{"page":2,"row":1,"column":1}}' | saver b serve
    saver b undo 2,4

**Right:** Drinks and its door stay, and button 2 goes back to 1:1,2, which is free. NOTES.md says "If a page or a door that one slip added has to stay, the newer slips to it are still reversed". `undo 4` by itself offers that move.

**Seen:** `button 2 "Drinks" is still needed as the way to page 3 "Drinks"`, and then `There's nothing to undo.` The door stays on Food, where the user won't look for it.

The same happens with one episode and a hidden button.

    saver c init --rows 2 --columns 3
    saver c add-page Drinks 1:1,1
    saver c add-page Food 1:1,2
    saver c add thirsty 1:2,1
    saver c link 3 2
    saver c hide 3
    printf '%s\n' '{"do":"unhide","button":3}' \
      '{"do":"move","button":3,"to":{"page":3,"row":1,"column":1}}' | saver c serve
    saver c remove 1
    saver c undo 2

**Right:** button 3 stays visible, and goes back to 1:2,1. Being hidden is a part of its own, and Drinks can be reached from that cell too. `undo 2.2` offers that move.

**Seen:** `There's nothing to undo.` It's the same if the slip links the button in place of unhiding it.

### Bug 2: a search in Greek capitals misses a label that has the very text

    saver d init
    saver d add ΚΑΛΗΣΠΕΡΑ 1:1,1
    saver d remove 1
    saver d history --about ΚΑΛΗΣ

**Right:** edits 1.1 and 1.2. NOTES.md says that it "lists each edit whose description has the text, in either case".

**Seen:** `No edits were found.` Searches for `ΚΑΛΗ`, `ΚΑΛΗΣΠ` and `καλησ` each find both.

### For the owner to decide
README.md or NOTES.md allows each of these, but each could hurt a user.

1. **Should recordings be kept when a helper cuts off a damaged journal?** One changed byte brings the advice "cut it off before that line". After that cut, the next `undo --confirm` deleted the recording of a later edit, without a word, and nothing went to `set-aside`. A journal that has lost whole lines at its end, or a line that nothing depends on, passes `check`, and `tidy` then deletes their recordings too. Those may be someone's own voice, and rule 7 reads as if they were safe.
2. **Should an undo keep the door that leaves the most room?** It can be refused for one slip on a small board. Home is 1 by 3, with doors to Food and Drinks, and "tea". A slip removes "tea", and adds two doors to Drinks: one in tea's cell and one on Food. A helper then replaces the first Drinks door with "milk". The undo says `there's no free cell for "tea"`, and `--overflow 2` sends tea to Food. Keeping the door on Food would give tea its own cell, as `--leave 5` does, but nothing tells the helper that.
3. **Should a removed button come before a moved one on a full page?** A moved button goes back to the last free cell, though it could stay where it is. The whole undo is then refused, as a removed one has no room. The helper is told to free a cell, on a page that `show` draws with a free one.
4. **Should a preview warn of a recording whose file is gone?** It still says "with its recording". Only `check` notices.
5. **May a page's last door be hidden?** It's refused, so a therapist can't hold back a whole page. This is the open question in NOTES.md.
