# Tour Group Meets the Elevators

Every time a tour bus arrives, a hotel's lobby jams, and the manager wants to know whether the
elevators could be run better. This command reads a description of the hotel and its guests, and runs
the same guests under three rules for sending cars. It prints a table of how long they waited, and
saves an animation of the three buildings side by side, which shows who is passed by and why.

## An example

In examples/grand-meridian.txt, a bus of 46 pulls up just as the residents are coming down for dinner.
Build the command and run it from this folder:

    stet build
    tmp/main examples/grand-meridian.txt tmp/hotel.svg

It saves the picture as tmp/hotel.svg, and prints this:

    The Grand Meridian: 9 floors, 3 cars, 83 guests with 59 bags

                             Nearest car  Keep sweeping  Group by destination
    Typical wait                    1:01           0:58                  1:05
    9 in 10 wait at most            3:15           3:00                  2:43
    Worst wait                      4:02           3:05                  3:15
    Typical wait and ride           2:02           1:33                  1:43
    Worst wait and ride             4:39           3:42                  3:52
    Last guest delivered at         5:44           4:47                  4:57

    Guests passed by                  65             54                    55
      going the other way              5              9                     9
      car full                        36             47                    48
      no room for bags                11              4                    10
      party won't split               54             38                    40
      doors closing                    0              1                     0
      not their car                    2              0                     0

    Who waited longest
      Nearest car: the Bergen Youth Choir (8 guests with 6 bags), from floor 1 to 5, waited 4:02. Passed by: car full (4), party won't split (4).
      Keep sweeping: the Bergen Youth Choir (8 guests with 6 bags), from floor 1 to 5, waited 3:05. Passed by: car full (4), party won't split (3).
      Group by destination: the Bergen Youth Choir (8 guests with 6 bags), from floor 1 to 5, waited 3:15. Passed by: car full (3), no room for bags (1), party won't split (3).

    Parties too large for any car
      the Bergen Youth Choir (12 guests with 6 bags) would need 18 spaces, and had to split into 8 + 4.

Each column is one rule, and less is better in every row. Here keep-sweeping has the shortest typical
and worst waits, and is the first to deliver everyone. Group-by-destination does best by another
measure, since 9 in 10 of its guests wait no more than 2:43.

A wait lasts from reaching the landing to starting to step into a car. The typical wait is the median
over guests, or the lower of the middle two. Times are shown to the nearest second.

A guest is passed by whenever a car leaves or goes past their floor while they wait. If several reasons
apply, the first in the table is given. A guest counts once under each reason that they were ever
given, so the reasons can add up to more than the total. Under "Who waited longest", the numbers after
the reasons count cars. The last line tells the manager that the choir had to split, since the biggest
car has only 14 spaces.

## The picture

Open the picture in a browser, where it loops at five times life. Guests redden as they wait. When a
car leaves without someone, a caption and a dot over their head say why. Point at a guest for their
story. Porters, their bags and service cars are green, and the lobby desk shows how many checked bags
are waiting. The film lasts until the porters are back. A viewer that can't animate shows the most
crowded moment.

These commands play it at another speed, draw just one moment, and try the same evening with porters:

    tmp/main examples/grand-meridian.txt tmp/hotel.svg --speed 10
    tmp/main examples/grand-meridian.txt tmp/jam.svg --still 1:30
    tmp/main examples/grand-meridian-porters.txt tmp/porters.svg

The picture's name has to end in `.svg`, in any mix of capitals. If it's a symbolic link, so does the
name of the file that it leads to. Any other name is a wrong command line, and no file is made or
changed. An existing `.svg` file is replaced, unless it's the description.

## Describing a hotel

A description is a text file. This one has every kind of line:

    # A line that begins with # is a comment. Lines can come in any order.
    hotel The Seaview
    floors 8
    times travel 2 open 2 hold 2 close 3 guest 1 bag 0.5
    car 10
    car 14 floor 5
    service 12 floor 3
    porters 2 trolley 6 load 3 drop 20
    bus 40 at 0:10 over 0:30 bags 10 checked 20 parties 4 seed 1 named Alpine Tours
    bus 12 at 4:00 to 5-7
    party 4 at 0:30 to 6 bags 4 named the Okafors
    guests 2 at 1:00 from 7 to 1

| Line | What it says | May be left out |
|-|-|-|
| `hotel` | The title. | The whole line |
| `floors` | How many there are. Floor 1 is the lobby. | |
| `times` | How long a car takes to `travel` one floor, its doors to `open`, `hold` for latecomers and `close`, and a `guest` or a `bag` to go through them. | Any of them. The values above are the defaults |
| `car` | Its capacity, in spaces, and the `floor` that it starts on. A guest takes one space, and so does each bag. | `floor` (1) |
| `service` | The same, for a car that only porters ride. It's lettered with the others. | The same |
| `porters` | How many there are, the most bags on each one's `trolley`, and how long one bag takes to `load`, and to `drop` at its room. Both times are above 0 and at most an hour. | The whole line, or any setting. The values above are the defaults |
| `guests` | How many reach the elevators `at` this time, to go `from` one floor `to` another, with this many `bags` between them, and this many more `checked` for the porters. Each takes whichever car they can. | `from` (1), `bags` (0), `checked` (0), `named` |
| `party` | The same, but they insist on riding together. | The same |
| `bus` | How many walk into the lobby `over` this long, in `parties` of up to this size, bound for the block of floors that `to` gives, such as `5-7` or `9`. The `seed` picks the parties' sizes, and without `to` their floors. | `over` (0:30), `to`, `bags` (0), `checked` (0), `parties` (4), `seed` (1), `named` |

A time is seconds, M:SS or H:MM:SS.

A bus's parties take its block's floors in turn, from the lowest up, in the order that they get off.
With `to 5-7` they go to 5, 6, 7 and 5 again, and a party that has to split takes one turn. Nothing
else about them changes. A block has to be above the lobby and in the hotel, with its lower floor
first and no spaces. Blocks may overlap. On other lines, `to` is one floor.

Checked bags and service cars need a `porters` line, and bags can only be checked on a line that's
from the lobby. A porter with a full trolley has to fit some car that porters may use.

`named` takes the rest of its line, so it has to come last. A name is refused if it has one of its
line's setting words directly before a whole number or a time, in range or not, unless the line gave
that setting before `named`. After a bus's `to`, a block counts too. The words are `at`, `from`, `to`,
`bags` and `checked` for `guests` and `party`, and `at`, `over`, `to`, `bags`, `checked`, `parties`
and `seed` for `bus`. Only whole words in lower case count. So `named the Okafors bags 4` is a
mistake, "the party from 3M" is a name, and so is "the couple from 412" on a line that has its own
`from`. The `hotel` line's title can be anything.

That doesn't catch every slip. A mistyped setting after `named`, such as `bags 30,`, stays in the
name with no warning, and so may a second line that has run into it.

The exit code is 1 for a mistake in the description, 2 for a wrong command line or a file that can't
be read, and 3 if the output can't be written.

## The rules

Guests ride in groups. A group is a lone guest, a party, or one part of a party that had to split.

Under every rule, riders step out before anyone steps in, and nobody boards a car that's going the
other way. Of those who fit and whom the rule lets in, whoever has waited longest boards first, and
the doors wait for them all. Doors that have started to close on riders don't open again on that floor.

- **Nearest car.** Each up or down button calls one car: the closest that has room, and is free or
  coming that way. A car also stops on its way for a button that no car has answered. Anyone going
  its way may board, and so may anyone at all if it's open with nowhere to go. Whoever doesn't fit
  calls again.
- **Keep sweeping.** Every car answers every button. It keeps its direction while anyone is ahead,
  and then turns around.
- **Group by destination.** Guests say where they're going, and board only the car that they're
  given: one that already stops at their floor, or else a free one. Room that's left goes to those
  whose floors are closest to its stops. A guest with no car yet may ride along in one that will
  have dropped them off by its first pickup.

Under the first and last rules, a busy car is only given a guest who is waiting ahead of it, and
only if they fit and all its riders and callers are going the same way as they are. A moving car's
floor is the one that it's moving to.

An empty car may have to travel against its callers' direction to fetch them, such as down to the
lobby for a guest who's going up. It turns at whichever of its present callers is furthest back.
Until it gets there, under both of those rules:
- It can only be given a guest on a floor that it has still to reach on its way to the turn. The
  turn's floor counts, and its own doesn't. It isn't enough that it will pass them after turning.
- Its distance from that guest is the floors to the turn, plus the floors back to them.

Wherever a rule picks the closest car, the earlier one wins a tie. Group by destination prefers a car
that already stops at the guest's floor to a free one, however much closer that is. A guest who can't
be given any car yet waits until they can. A call doesn't move to a closer car that comes free later.

## Porters

A line's checked bags all reach the lobby desk at its `at` time, even a bus's, each bound for its
owner's floor. Whenever bags are there, the lowest-numbered free porter at once takes as many as the
trolley holds: oldest first, then lowest floor first. They load them, and visit their floors from the
lowest up. On each they step out and drop its bags, oldest first. Then they ride back to the lobby,
and are free once they've stepped out.

On each ride, every rule treats a porter as a lone guest with the bags still aboard, who arrived when
they called. At the same moment, guests arrive before porters, and porters by number. If there's any
service car, porters ride only those, which have their own buttons under the same rule.

If any bag is checked, the report gains a line below its title and three rows. A bag waits from
reaching the desk until its drop ends, and the typical wait is the median, or the lower of two. The
rest of the report, and the chart, count only guests, the bags that they carry and `car` lines.

## What's proved

`stet prove` checks these for every input. They cover the steps from the hotel as it was read to each
guest's times. Each run leaves a record of every move, door and boarding, from which the table and the
picture are made.

- **The guests** (src/hotel.stet, src/description.stet). Each `guests` or `party` line, and each party
  on a bus, becomes groups of its own, which keep its name, time and floors. No guest or bag is lost or
  made up. A party that fits the biggest car is one group, and just the others are listed for the
  report, once each, with the parts that they ride in. An accepted hotel uses only floors that exist,
  and every group fits some car. If a bag is checked, there's a porter, who fits with a full trolley in
  a car that porters may use.
- **A bus** (src/bus.stet). Its checked bags reach the desk as it arrives, are shared among its parties
  by size, and are bound for those parties' floors. Its parties take a block's floors in turn, from the
  lowest up, and the block changes nothing else about them.
- **Every ride, by a guest or a porter** (src/history.stet). A group steps in once, on its own floor
  and not before it arrives, and steps out once, on the floor that it asked for. No car is over its
  capacity, moves with open doors or lets anyone through shut ones. It stays between the lobby and the
  top, and moves a floor at a time, always nearer to each rider's floor. It does one thing at a time,
  each for the described time, and holds its doors at least as long as described.
- **Boarding** (src/history.stet, src/controller.stet). Riders step out first, and nobody joins riders
  who are going the other way. Of those who may board, the longest wait goes first, and the doors wait
  for them all. Doors that have shut on riders don't open again before the car moves. Just those left
  on the landing are recorded as passed by, each with the first reason that's true, where "not their
  car" only means that no other is.
- **The comparison** (src/simulation.stet, src/comparison.stet). All three runs get the same hotel and
  guests, and each group's times and passes are those in its run's record. The time that's picked for a
  share of the guests, such as 9 in 10, is the shortest that covers them. A run ends with everyone
  delivered, even if doors and guests take no time. That doesn't say how soon, and doesn't rule out
  running out of memory, or an overflow in floors, spaces, porters' times or the count of their rides,
  which is checked as the program runs.
- **Porters** (src/porter.stet, src/crew.stet). Every checked bag is in exactly one place, and is
  delivered once, on its owner's floor, by a porter who has a ride there. A porter's rides are in the
  record, join up from the lobby and back, and number at most two for each bag. No trolley is over its
  limit, and no more porters work than there are. Only porters ride service cars, and the guests' run is
  then the very one that they'd have with no porters, service cars or checked bags.
- **The car that's sent,** under nearest-car and group-by-destination (src/dispatch.stet,
  src/trip.stet). A busy car is only given someone if it's heading toward their floor, or is there and
  going their way. A car that can be given someone counts as just as many floors away as it has to
  travel to them, with its present callers, and a nearest-car button calls the one with the fewest, or
  the earlier in a tie. Neither whom it can be given nor that count depends on the order of its callers,
  who under nearest-car are one group for each button.
- **Spare room,** under group-by-destination. As the rule starts to give out cars, a car's stops are
  just its riders' and callers' destinations. Among the guests that it looks at, the search finds
  the one whose floor is closest, above or below, to a stop of a car that could take them.
- **The command** (src/main.stet). It only writes under a name that ends in `.svg`. If that's a link,
  the file that it leads to has such a name too, unless the link is changed in the instant before saving.

## What's only tested

`stet test --scripts` checks the rest, on examples and generated hotels.

- **Reading a description.** Tests check that it means what this page says, that no setting is lost in
  a name, and that each line's guests and checked bags reach the hotel. They also check who is on a
  bus, that the block on its line is the one that's used, and that a party splits into the fewest parts.
- **The rest of how cars are chosen.** This includes that a car can be given everyone whom the rules
  allow, and nobody beyond its turn or behind doors that have shut on riders. Under
  group-by-destination, it includes which cars and guests are looked among, who wins a tie, and that a
  guest who wins spare room gets that car and adds a stop to it. The tests use hand-worked scenes, every
  floor of a small hotel, and a plain model of who gets spare room.
- **Porters' timing.** A plain model checks the waits for bags, which porter takes which, the order of
  floors and drops, and that a porter has stepped out before dropping bags or calling again.
- **Whole runs.** A separate model replays hotels of 2 to 12 floors, to check that no car dawdles, that
  the same description gives the same result, and the record's rules once more.
- **The report and the command.** Tests check the table's numbers and the report's words, that every
  `.svg` name is accepted, and that the picture doesn't replace its description.
- **The picture.** test/picture.py reads the SVG of the first example and of 270 made-up hotels, 120 of
  them with porters and 20 of those with blocks. It checks what's drawn against the description, and
  that nobody who steps out is seen in a shaft, and it works out the table again from the figures'
  motion. No test opens the picture in a browser.

## Size

A busload takes a few milliseconds. Time and memory grow with the square of the crowd that's waiting
at once: 5,000 guests with bags in one lobby take a few seconds, and 30,000 take over a minute and
2 GB. The SVG grows by about 5 KB a guest, and a browser is the tighter limit: Chromium took 6 seconds
to show 1,000 guests and 20 for 2,000, and hadn't shown 6,000 after two minutes. A `--still` of those
opened at once.

A checked bag adds about 5 KB too. With four porters, 100,000 take 9 seconds, and a `--still` of a
million takes 15 seconds and 3 GB. Porters who wait at once are a crowd like any other: 5,000 of
them take half a minute.
