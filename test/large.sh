#!/bin/sh
# Runs the built program, $PROGRAM, on hotels that are far larger than a real one.
set -eu

run() {
  "$PROGRAM" hotel.txt hotel.svg > out
  grep -qF -- "$1" out || { echo "expected '$1', but got: $(head -n 1 out)"; exit 1; }
  [ "$(tail -n 1 hotel.svg)" = '</svg>' ]
}

# Everyone reaches the lobby at once.
printf 'floors 30\ncar 12\ncar 12\ncar 16\nbus 4000 at 0 bags 4000\n' > hotel.txt
run '4,000 guests with 4,000 bags'

# A whole crowd for one floor, and a bus with the widest block of a tower.
printf 'floors 30\ncar 12\ncar 12\ncar 16\nbus 4000 at 0 bags 4000 to 30\n' > hotel.txt
run 'from floor 1 to 30,'
printf 'floors 10000\ncar 12\nbus 400 at 0 parties 1 to 2-10000\n' > hotel.txt
run '10000 floors, 1 car, 400 guests'
grep -qF 'party 400 (1 guest), from floor 1 to 401,' hotel.svg

# The longest steps, at the latest time, in a tower.
printf 'floors 10000\ncar 2\ntimes travel 1:00:00 guest 1:00:00\nparty 3 at 1000:00:00 to 10000\n' > hotel.txt
run 'had to split into 2 + 1'

# As many porters as there can be, of whom a thousand have work.
printf 'floors 30\ncar 12\nservice 12\nporters 1000000\nbus 400 at 0 checked 6000\n' > hotel.txt
run '1,000,000 porters, 6,000 checked bags, 1 service car'

# One porter with the largest trolley and the longest times.
printf 'floors 3\ncar 1000000\nporters 1 trolley 999999 load 1:00:00 drop 1:00:00\n' > hotel.txt
echo 'party 1 at 1000:00:00 to 3 checked 10000' >> hotel.txt
run '21002:46:59'  # 21,000 hours, 5,001 seconds to step each way, and 17 for the car and its doors
