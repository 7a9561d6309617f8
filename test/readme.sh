#!/bin/sh
# Runs each "$ " line of README.md, and compares what it prints with the lines below it. A first line
# of "..." stands for any lines.
set -eu
. "$(dirname "$0")/helpers.sh"
cp -R "$example" example
mkdir tmp
ln -s "$PROGRAM" tmp/bezelmap
PATH=$PWD/tmp:$PATH

awk '
  /^    \$ / {
    name = sprintf("%02d", ++count)
    print substr($0, 7) > (name ".command")
    printf "" > (name ".shown")
    next
  }
  name && /^    / { print substr($0, 5) > (name ".shown"); next }
  { name = "" }
' "$example/../README.md"

for command in *.command; do
  shown=${command%.command}.shown
  sh "$command" > printed 2>&1
  if [ "$(head -n 1 "$shown")" = ... ]; then
    tail -n +2 "$shown" > ending
    tail -n "$(grep -c '' ending)" printed | diff ending -
  else
    diff "$shown" printed
  fi
done
