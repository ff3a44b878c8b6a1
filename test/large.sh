#!/bin/sh
# A board larger than any in real use: 200 pages and 3,200 buttons, each added by its own edit.
set -eu

saver() { timeout 50 "$PROGRAM" board "$@"; }

undo() {
  code=$(saver undo "$1" | sed -n 's/.*--confirm //p')
  saver undo "$1" --confirm "$code" > /dev/null
}

saver init --rows 20 --columns 11 > /dev/null
awk 'BEGIN {
  for (i = 0; i < 200; i++)
    printf "{\"do\":\"add_page\",\"name\":\"p%d\",\"rows\":4,\"columns\":4,\"door\":{\"page\":1,\"row\":%d,\"column\":%d}}\n",
      i, i / 10 + 1, i % 10 + 1
}' | saver serve > events
saver add mistake 1:1,11 > /dev/null
awk 'BEGIN {
  for (i = 0; i < 3000; i++)
    printf "{\"do\":\"add\",\"label\":\"w%d\",\"at\":{\"page\":%d,\"row\":%d,\"column\":%d}}\n",
      i, i / 15 + 2, i % 15 / 4 + 1, i % 15 % 4 + 1
}' | saver serve >> events
test "$(grep -c '"saved"' events)" = 3200

# Later work fills every page of episode 1, so each of them has to stay, with its door.
saver undo 1 > preview
test "$(grep -c 'is still needed as the way to' preview)" = 200
grep -q 'nothing to undo' preview

# Undoing the 3,000 buttons, and then undoing that, puts each one back in its cell.
saver show > before
undo 3
test "$(saver show | grep -c ' w[0-9]')" = 0
undo 4

# Every other one of the 3,000 additions is a slip of its own, and they're undone as one repair.
undo "$(seq -s , -f 3.%g 1 2 3000)"
test "$(saver show | grep -o ' w[0-9]' | wc -l)" = 1500
undo 6

# Every button can be hidden except the 200 doors, and one undo reveals them all.
seq -f '{"do":"hide","button":%g}' 3201 | saver serve | grep -v '"board"' > events
test "$(grep -c '"saved"' events)" = 3001
test "$(grep -c 'would have no way to it' events)" = 200
test "$(saver show | grep -o '([0-9]* w[0-9]*)' | wc -l)" = 3000
undo 8

saver tidy --keep-days 0 > /dev/null
saver show | cmp - before
test "$(wc -l < board/journal)" = 1
