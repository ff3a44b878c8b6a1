#!/bin/sh
# Restores a backup in every way while `serve` is open, with the real inotify. The screen has to get
# the restored board, hear of a helper's next edit, and save its own there.
set -eu

saver() { "$PROGRAM" home/board "$@" > /dev/null; }

# Skips events until one contains this text.
await_event() {
  while read -r event <&4; do
    case $event in *"$1"*) return ;; esac
  done
  echo "$way: serve ended before it sent $1"
  exit 1
}

copy_journal() { cp backup/journal home/board/journal; }
move_journal() { mv backup/journal home/board/journal; }
move_folder() { mv home/board spoiled && mv backup home/board; }
copy_folder() { rm -r home/board && await_event '"trouble"' && cp -a backup home/board; }
move_parent() { mv home spoiled && mkdir home && mv backup home/board; }
repoint_link() { ln -sfn ../backup home/board; }

restore() {
  mkdir -p "$way/home"
  cd "$way"
  if [ "$way" = repoint_link ]; then mkdir -m 700 first && ln -s ../first home/board; fi
  saver init
  saver add tea 1:1,1
  cp -aH home/board backup
  saver relabel 1 oops

  mkfifo requests events
  timeout 30 "$PROGRAM" home/board serve < requests > events &
  exec 3> requests 4< events
  await_event '"label":"oops"'

  "$way"
  await_event '"label":"tea"'

  saver relabel 1 chai
  await_event '"label":"chai"'
  echo '{"do":"relabel","button":1,"label":"cocoa"}' >&3
  await_event '"saved"'
  exec 3>&-
  wait $!
  "$PROGRAM" home/board show | grep -qF '[1 cocoa]'
}

runs=
for way in copy_journal move_journal move_folder copy_folder move_parent repoint_link; do
  restore &
  runs="$runs $!"
done

status=0
for run in $runs; do wait "$run" || status=1; done
exit $status
