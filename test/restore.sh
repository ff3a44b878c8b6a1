#!/bin/sh
# Restores a backup while `serve` is open, with the real inotify.
set -eu

saver() { "$PROGRAM" home/board "$@" > /dev/null; }

# Skips events until one contains this text.
await_event() {
  while read -r event <&4; do
    case $event in *"$1"*) return ;; esac
  done
  echo "serve ended before it sent $1"
  exit 1
}

saver init
saver add tea 1:1,1
cp -a home/board backup
saver relabel 1 oops

mkfifo requests events
timeout 30 "$PROGRAM" home/board serve < requests > events &
exec 3> requests 4< events
await_event '"label":"oops"'

mv home/board spoiled && mv backup home/board
await_event '"label":"tea"'

saver relabel 1 chai
await_event '"label":"chai"'
echo '{"do":"relabel","button":1,"label":"cocoa"}' >&3
await_event '"saved"'
exec 3>&-
wait $!
"$PROGRAM" home/board show | grep -qF '[1 cocoa]'
