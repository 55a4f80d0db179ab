#!/bin/sh
# Gives the built program its answers through a pipe, which can't be read afresh for each board.
set -e
demo="$(dirname "$0")/../demo/tabor.py"

# It has to print no board, exit with 2, and give this reason.
refuses() {
  code=0
  python3 "$demo" timeout 20 "$PROGRAM" --once --answers "$1" > board 2> errors || code=$?
  echo "$1 exited with $code: $(cat errors)"
  [ $code = 2 ] && [ ! -s board ] && grep -q "can't read the answers: .*$2" errors
}

echo nonsense | refuses /dev/stdin "it's a pipe"
mkfifo named
refuses named "it's a pipe"
