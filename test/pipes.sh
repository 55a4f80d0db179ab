#!/bin/sh
# Gives the built program a line of answers through pipes and other kinds of file. It has to read the
# line for its board, or else say that it can't.
set -e
demo="$(dirname "$0")/../demo/tabor.py"

# It has to print no board, exit with 2, and give this reason.
refuses() {
  code=0
  python3 "$demo" timeout 20 "$PROGRAM" --once --answers "$1" > board 2> errors || code=$?
  echo "$1 exited with $code: $(cat errors)"
  [ $code = 2 ] && [ ! -s board ] && grep -q "can't read the answers: .*$2" errors
}

reads() {
  python3 "$demo" timeout 20 "$PROGRAM" --once --answers "$1" > board 2> errors
  grep 'ignored line 1 of the answers' errors
}

echo nonsense | refuses /dev/stdin "it's a pipe"
mkfifo named
refuses named "it's a pipe"
ln -s named link_to_named
refuses link_to_named "it's a pipe"
refuses . folder

# Opening this makes a terminal, at which nobody types.
if [ -r /dev/ptmx ]; then refuses /dev/ptmx ""; fi

echo nonsense > plain
reads plain
ln -s plain link_to_plain
reads link_to_plain
reads /dev/stdin < plain

# This has no lines to lose.
python3 "$demo" "$PROGRAM" --once --answers /dev/null > board
