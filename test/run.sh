#!/bin/sh
# Runs the built program, $PROGRAM, on a real disk. It starts in an empty folder.
set -eu

saver() { "$PROGRAM" board "$@"; }

saver init > /dev/null
test "$(stat -c %a board)" = 700

# Twelve helpers at once lose nothing, and of two that want the same cell, only one gets it.
for column in 1 2 3 4 5 6; do
  saver add "first $column" "1:1,$column" > /dev/null 2>&1 &
  saver add "second $column" "1:1,$column" > /dev/null 2>&1 &
done
wait
test "$(wc -l < board/journal)" = 7

printf 'hello' | saver record 1 - > /dev/null
test "$(cat board/recordings/*)" = hello
