#!/bin/sh
# Runs the built program against the demo's server, over a real socket.
set -e
python3 "$(dirname "$0")/../demo/tabor.py" "$PROGRAM" --once > board
cat board
grep -q '^HOLD Os 28405 at Tábor until ..:.. (+6 min)$' board
grep -q '^    Os 28406 (limit 5 min): Malšice +3 min, Slapy +2 min, reaches Tábor +1 min$' board
grep -q '^RELEASE Os 8407 at Tábor, ' board
grep -q '^    Os 8408 (limit 2 min): Milevsko +5 min (OVER)' board
grep -q '^CONFIRM the position of R 662 before deciding on Os 8711 at Veselí ' board
grep -q '^    R 711: left Olbramovice at ..:.. (report a17, ' board
