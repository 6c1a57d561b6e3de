# Tour Group Meets the Elevators

Runs three elevator dispatch rules on the same hotel and the same guests. It saves an animated SVG
of the three buildings side by side, and prints a table of typical and worst waits.

    stet build
    tmp/main examples/grand-meridian.txt tmp/hotel.svg
    tmp/main examples/grand-meridian.txt tmp/hotel.svg --speed 10
    tmp/main examples/grand-meridian.txt tmp/jam.svg --still 1:30

Open the picture in a browser, where it loops at five times life unless you give `--speed`. Guests
redden as they wait. When a car leaves without someone, a caption and a dot over their head say why.
Point at a guest for their story. A viewer that can't animate shows the most crowded moment, and
`--still` draws any other.

## Describing a hotel

    # A line that begins with # is a comment. Lines can come in any order.
    hotel The Seaview
    floors 8
    times travel 2 open 2 hold 2 close 3 guest 1 bag 0.5
    car 10
    car 14 floor 5
    bus 40 at 0:10 over 0:30 bags 30 parties 4 seed 1 named Alpine Tours
    party 4 at 0:30 to 6 bags 4 named the Okafors
    guests 2 at 1:00 from 7 to 1

| Line | What it says | May be left out |
|-|-|-|
| `hotel` | The title. | The whole line |
| `floors` | How many there are. Floor 1 is the lobby. | |
| `times` | How long a car takes to `travel` one floor, its doors to `open`, `hold` for latecomers and `close`, and a `guest` or a `bag` to go through them. | Any of them. The values above are the defaults |
| `car` | Its capacity, in spaces, and the `floor` that it starts on. A guest takes one space, and so does each bag. | `floor` (1) |
| `guests` | How many reach the elevators `at` this time, to go `from` one floor `to` another, with this many `bags` between them. Each takes whichever car they can. | `from` (1), `bags` (0), `named` |
| `party` | The same, but they insist on riding together. | The same |
| `bus` | How many walk into the lobby `over` this long, in `parties` of up to this size, bound for floors that the `seed` picks. | `over` (0:30), `bags` (0), `parties` (4), `seed` (1), `named` |

A time is seconds, M:SS or H:MM:SS. `named` takes the rest of its line. The exit code is 1 for a
mistake in the description, 2 for a wrong command line or a file that can't be read, and 3 if the
output can't be written.

## The rules

- **Nearest car.** Each up or down button calls one car: the closest that has room, and is free or
  coming that way. A car also stops on its way for a button that no car has answered. Anyone going
  its way may board, and whoever doesn't fit calls again.
- **Keep sweeping.** Every car answers every button. It keeps its direction while anyone is ahead,
  and then turns around.
- **Group by destination.** Guests say where they're going, and board only the car that they're
  given: one that already stops at their floor, or else a free one. Room that's left goes to those
  whose floors are closest to its stops. A guest with no car yet may ride along in one that will
  have dropped them off by its first pickup.

## What's proved, and what's tested

Proved of the simulated building, whatever the dispatch rule does:
- Every guest who has arrived is in exactly one place: waiting, in one car, or delivered. They're
  only ever delivered to the floor that they asked for.
- No car holds more than its capacity, counting bags.
- A car moves only with its doors shut, and guests come and go only while they're open.
- Every move takes each rider nearer to their floor, and never past it.
- A party that fits the biggest car is kept as one group, and groups board whole. A party that
  doesn't is put on the list to report. No guest or bag is lost as the groups are formed.

Checked on every run: the cars don't come to rest while a guest is undelivered.

Only tested: that a run ends, the rules' choices, the timing, reading a description, the bus's
passengers, the reasons for passing by, and that the table, the report of split parties and the
picture match what happened. Generated hotels are replayed against the spec's rules by a separate
model, and a script checks the motion in the example's saved SVG.

## Size

A busload takes a few milliseconds. Time and memory grow with the square of the crowd that's waiting
at once: 5,000 guests in one lobby take about 2 seconds, and 30,000 take 20 seconds and over 2 GB.
The SVG grows by about 5 KB a guest.
