#!/bin/sh
# Runs the built program, $PROGRAM, on hotels that are far larger than a real one.
set -eu

run() {
  "$PROGRAM" hotel.txt hotel.svg > out
  grep -qF -- "$1" out || { echo "expected '$1', but got: $(head -n 1 out)"; exit 1; }
  [ "$(tail -n 1 hotel.svg)" = '</svg>' ]
}

# Everyone reaches the lobby at once.
printf 'floors 30\ncar 12\ncar 12\ncar 16\nbus 4000 at 0 bags 4000\n' > hotel.txt
run '4,000 guests with 4,000 bags'

# The longest steps, at the latest time, in a tower.
printf 'floors 10000\ncar 2\ntimes travel 1:00:00 guest 1:00:00\nparty 3 at 1000:00:00 to 10000\n' > hotel.txt
run 'had to split into 2 + 1'
