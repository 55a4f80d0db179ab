#!/bin/sh
# Changes the file of answers while the built program runs, in the ways that editors save a file.
set -e
cancel() { TZ=Europe/Prague date "+%F %R; $1; cancelled; $2; %R"; }

wait_for() {
  for _ in $(seq 100); do
    if grep -q "$1" "$2"; then return; fi
    sleep 0.2
  done
  echo "never saw: $1"
  cat board errors
  exit 1
}

# A time that the clocks repeat can't be given.
if [ "$(TZ=Europe/Prague date -d '-2 hours' +%z)" != "$(TZ=Europe/Prague date -d '+2 hours' +%z)" ]; then exit 0; fi

cancel 'R 662' 'Kardašova Řečice' > answers.txt
timeout 90 python3 "$(dirname "$0")/../demo/tabor.py" "$PROGRAM" --every 1s --answers answers.txt >> board 2> errors &
running=$!
trap 'kill $running' EXIT
wait_for 'but cancelled from Kardašova Řečice (line 1)$' board

cancel 'Os 8407' 'Tábor' > new.txt
mv new.txt answers.txt
wait_for '^  Os 8407: from Tábor (line 1)$' board

rm answers.txt
wait_for "can't read the answers" errors

cancel 'Os 8408' 'Milevsko' > answers.txt
wait_for '^  Os 8408: from Milevsko (line 1)$' board

# While a pipe has the file's place, each board keeps the lines last read.
mkfifo named
mv named answers.txt
wait_for "those last read still count: .*it's a pipe" errors
: > board
wait_for '^  Os 8408: from Milevsko (line 1)$' board
