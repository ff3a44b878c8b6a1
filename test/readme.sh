#!/bin/sh
# Runs README.md's example from its first line to its last. Every command has to work, and each
# piece of output that's shown has to be printed, apart from its dates.
set -eu

example=$(sed -n '/^## Try it/,/^## More about undoing/p' "$(dirname "$0")/../README.md")
undated() { sed -E 's/[A-Z][a-z]{2} [0-9-]{10} [0-9:]{5}/DATE/'; }

mkdir bin
ln -s "$PROGRAM" bin/saver
PATH="$PWD/bin:$PATH" sh -ec "$(printf '%s\n' "$example" | grep '^    ')" > output
printed=$(undated < output)

printf '%s\n' "$example" | undated | awk '
  /^```text$/ { file = "shown." ++count; next }
  /^```$/ { file = "" }
  file { print > file }'

for piece in shown.*; do
  shown=$(cat "$piece")
  case $printed in *"$shown"*) ;; *) printf 'never printed:\n%s\n' "$shown"; exit 1 ;; esac
done
