#!/bin/sh
# Runs README.md's own commands to back a board up and to restore it. However the board is reached,
# and whatever else is running, they have to give that board back with all of its recordings.
set -eu

readme=$(cat "$(dirname "$0")/../README.md")
readme_command() { printf '%s\n' "$readme" | grep "^    .*cp .*$1"; }

saver() { "$PROGRAM" board "$@" > /dev/null; }
back_up() { sh -ec "$(readme_command backup-)"; }
restore() { sh -ec "$(readme_command BACKUP | sed "s/BACKUP/$1/")"; }

# The ways to reach the board that's in `card`.
plain_folder() { mv card board; }
link() { ln -s card board; }
chain_of_links() { ln -s "$PWD/card" mount && ln -s mount board; }
links_inside() {
  link
  mv card/journal card/edits && ln -s "$PWD/card/edits" card/journal
  mv card/recordings card/sounds && ln -s "$PWD/card/sounds" card/recordings
}

# What may happen from the backup to the restore.
forgetting() { back_up && saver remove 1 && saver tidy --keep-days 0; }
lost_folder() { back_up && rm -r "$(realpath board)"; }
earlier_restore() { back_up && restore backup-* && saver remove 1 && saver tidy --keep-days 0; }

# Each round deletes one recording and saves another.
busy_helper() {
  saver add other 1:1,2
  for round in $(seq 10); do
    printf "take $round" | saver record 2 - && saver tidy --keep-days 0
  done &
  back_up && wait $! && saver remove 1
}

# A board with no "tea" is put in its place, once the backup has the lock and before it copies.
restore_during_backup() {
  "$PROGRAM" other init > /dev/null
  mkdir slow && mkfifo locked resume
  printf '#!/bin/sh\n: > "%s"; : < "%s"; exec "%s" "$@"\n' \
    "$PWD/locked" "$PWD/resume" "$(command -v cp)" > slow/cp
  chmod +x slow/cp
  (PATH="$PWD/slow:$PATH" && back_up) &
  : < locked
  restore other
  : > resume
  wait $!
}

check() {
  mkdir "$layout-$event"
  cd "$layout-$event"
  "$PROGRAM" card init > /dev/null
  "$PROGRAM" card add tea 1:1,1 > /dev/null
  printf voice | "$PROGRAM" card record 1 - > /dev/null
  "$layout"
  "$event"
  restore backup-*
  "$PROGRAM" board show | grep -qF '[1 tea ♪]'
  saver check

  # The restored board is a private folder of its own, and using it leaves the backup as it was.
  test "$(stat -c %F,%a board)" = directory,700
  saver remove 1
  saver tidy --keep-days 0
  "$PROGRAM" backup-* show | grep -qF '[1 tea ♪]'
  "$PROGRAM" backup-* check > /dev/null
}

status=0
for layout in plain_folder link chain_of_links links_inside; do
  for event in forgetting lost_folder earlier_restore busy_helper restore_during_backup; do
    check &
    wait $! || { echo "no board came back: $layout, $event"; status=1; }
  done
done
exit $status
