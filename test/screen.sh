#!/bin/sh
# Keeps `serve` open on named pipes, as a screen would, with the real inotify, flock and SIGKILL.
set -eu

saver() { "$PROGRAM" board "$@"; }

# The next event has to contain this text.
expect_event() {
  read -r event <&4
  case $event in *"$1"*) ;; *) echo "expected $1, but got: $event"; exit 1 ;; esac
}

saver init > /dev/null
saver add tea 1:1,1 > /dev/null
printf 'tea, please' | saver record 1 - > /dev/null

mkfifo requests events
timeout 60 sh -c 'echo $$ > pid; exec "$PROGRAM" board serve' < requests > events &
exec 3> requests 4< events
expect_event '"label":"tea"'

# A slip, and then some work in the cell that it emptied.
echo '{"do":"remove","button":1}' >&3
expect_event '{"event":"saved","episode":2}'
expect_event '"buttons":{}'
saver add milk 1:1,1 > /dev/null
expect_event '"label":"milk"'

code=$(saver undo 2 | sed -n 's/.*--confirm //p')
saver undo 2 --confirm "$code" > /dev/null
expect_event '"1":{"place":{"page":1,"row":1,"column":2},"label":"tea","recording":'

# The screen's own looks at the journal mustn't keep waking it.
reads() { sed -n 's/^syscr: //p' "/proc/$(cat pid)/io"; }
sleep 2
before=$(reads)
sleep 1
test "$(reads)" = "$before"

# A kill loses nothing that was acknowledged, and leaves no lock behind.
echo '{"do":"relabel","button":2,"label":"cocoa"}' >&3
expect_event '"saved"'
kill -KILL "$(cat pid)"
wait
saver show | grep -qF '[2 cocoa]'
saver remove 2 > /dev/null
saver check > /dev/null
