#!/bin/sh
# Runs README.md's own commands to back a board up and to restore it.
set -eu

readme=$(cat "$(dirname "$0")/../README.md")
readme_command() { printf '%s\n' "$readme" | grep "^    .*cp .*$1"; }

saver() { "$PROGRAM" board "$@" > /dev/null; }
back_up() { sh -ec "$(readme_command backup-)"; }
restore() { sh -ec "$(readme_command BACKUP | sed "s/BACKUP/$1/")"; }

mkdir -m 700 card
ln -s card board
saver init
saver add tea 1:1,1
printf voice | saver record 1 -
back_up
saver remove 1
saver tidy --keep-days 0
restore backup-*
"$PROGRAM" board show | grep -qF '[1 tea ♪]'
saver check
