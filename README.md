# Tour Group Meets the Elevators

Runs three elevator dispatch rules on the same hotel and the same guests. It saves an animated SVG
of the three buildings side by side, and prints a table of typical and worst waits.

    stet build
    tmp/main examples/grand-meridian.txt tmp/hotel.svg
    tmp/main examples/grand-meridian.txt tmp/hotel.svg --speed 10
    tmp/main examples/grand-meridian.txt tmp/jam.svg --still 1:30
    tmp/main examples/grand-meridian-porters.txt tmp/porters.svg

The picture's name has to end in `.svg`, in any mix of capitals. If it's a symbolic link, so does the
name of the file that it leads to. Any other name is a wrong command line, and no file is made or
changed. An existing `.svg` file is replaced, unless it's the description.

Open the picture in a browser, where it loops at five times life unless you give `--speed`. Guests
redden as they wait. When a car leaves without someone, a caption and a dot over their head say why.
Point at a guest for their story. A viewer that can't animate shows the most crowded moment, and
`--still` draws any other. Porters, their bags and service cars are green, and the lobby desk shows
how many checked bags are waiting. The film lasts until the porters are back.

## Describing a hotel

    # A line that begins with # is a comment. Lines can come in any order.
    hotel The Seaview
    floors 8
    times travel 2 open 2 hold 2 close 3 guest 1 bag 0.5
    car 10
    car 14 floor 5
    service 12 floor 3
    porters 2 trolley 6 load 3 drop 20
    bus 40 at 0:10 over 0:30 bags 10 checked 20 parties 4 seed 1 named Alpine Tours
    bus 12 at 4:00 to 5-7
    party 4 at 0:30 to 6 bags 4 named the Okafors
    guests 2 at 1:00 from 7 to 1

| Line | What it says | May be left out |
|-|-|-|
| `hotel` | The title. | The whole line |
| `floors` | How many there are. Floor 1 is the lobby. | |
| `times` | How long a car takes to `travel` one floor, its doors to `open`, `hold` for latecomers and `close`, and a `guest` or a `bag` to go through them. | Any of them. The values above are the defaults |
| `car` | Its capacity, in spaces, and the `floor` that it starts on. A guest takes one space, and so does each bag. | `floor` (1) |
| `service` | The same, for a car that only porters ride. It's lettered with the others. | The same |
| `porters` | How many there are, the most bags on each one's `trolley`, and how long one bag takes to `load`, and to `drop` at its room. Both times are above 0 and at most an hour. | The whole line, or any setting. The values above are the defaults |
| `guests` | How many reach the elevators `at` this time, to go `from` one floor `to` another, with this many `bags` between them, and this many more `checked` for the porters. Each takes whichever car they can. | `from` (1), `bags` (0), `checked` (0), `named` |
| `party` | The same, but they insist on riding together. | The same |
| `bus` | How many walk into the lobby `over` this long, in `parties` of up to this size, bound for the block of floors that `to` gives, such as `5-7` or `9`. The `seed` picks the parties' sizes, and without `to` their floors. | `over` (0:30), `to`, `bags` (0), `checked` (0), `parties` (4), `seed` (1), `named` |

A time is seconds, M:SS or H:MM:SS.

A bus's parties take its block's floors in turn, from the lowest up, in the order that they get off.
With `to 5-7` they go to 5, 6, 7 and 5 again, and a party that has to split takes one turn. Nothing
else about them changes. A block has to be above the lobby and in the hotel, with its lower floor
first and no spaces. Blocks may overlap. On other lines, `to` is one floor.

Checked bags and service cars need a `porters` line, and bags can only be checked on a line that's
from the lobby. A porter with a full trolley has to fit some car that porters may use.

`named` takes the rest of its line, so it has to come last. A name is refused if it has one of its
line's setting words directly before a whole number or a time, in range or not, unless the line gave
that setting before `named`. After a bus's `to`, a block counts too. The words are `at`, `from`, `to`,
`bags` and `checked` for `guests` and `party`, and `at`, `over`, `to`, `bags`, `checked`, `parties`
and `seed` for `bus`. Only whole words in lower case count. So `named the Okafors bags 4` is a
mistake, "the party from 3M" is a name, and so is "the couple from 412" on a line that has its own
`from`. The `hotel` line's title can be anything.

That doesn't catch every slip. A mistyped setting after `named`, such as `bags 30,`, stays in the
name with no warning, and so may a second line that has run into it.

The exit code is 1 for a mistake in the description, 2 for a wrong command line or a file that can't
be read, and 3 if the output can't be written.

## The rules

- **Nearest car.** Each up or down button calls one car: the closest that has room, and is free or
  coming that way. A car also stops on its way for a button that no car has answered. Anyone going
  its way may board, and so may anyone at all if it's open with nowhere to go. Whoever doesn't fit
  calls again.
- **Keep sweeping.** Every car answers every button. It keeps its direction while anyone is ahead,
  and then turns around.
- **Group by destination.** Guests say where they're going, and board only the car that they're
  given: one that already stops at their floor, or else a free one. Room that's left goes to those
  whose floors are closest to its stops. A guest with no car yet may ride along in one that will
  have dropped them off by its first pickup.

Under the first and last rules, a busy car is only given a guest who is waiting ahead of it, and
only if they fit and all its riders and callers are going the same way as they are. A moving car's
floor is the one that it's moving to.

An empty car may have to travel against its callers' direction to fetch them, such as down to the
lobby for a guest who's going up. It turns at whichever of its present callers is furthest back.
Until it gets there, under both of those rules:
- It can only be given a guest on a floor that it has still to reach on its way to the turn. The
  turn's floor counts, and its own doesn't. It isn't enough that it will pass them after turning.
- Its distance from that guest is the floors to the turn, plus the floors back to them.

Wherever a rule picks the closest car, the earlier one wins a tie. Group by destination prefers a car
that already stops at the guest's floor to a free one, however much closer that is. A guest who can't
be given any car yet waits until they can. A call doesn't move to a closer car that comes free later.

## Porters

A line's checked bags all reach the lobby desk at its `at` time, even a bus's, each bound for its
owner's floor. Whenever bags are there, the lowest-numbered free porter at once takes as many as the
trolley holds: oldest first, then lowest floor first. They load them, and visit their floors from the
lowest up. On each they step out and drop its bags, oldest first. Then they ride back to the lobby,
and are free once they've stepped out.

On each ride, every rule treats a porter as a lone guest with the bags still aboard, who arrived when
they called. At the same moment, guests arrive before porters, and porters by number. If there's any
service car, porters ride only those, which have their own buttons under the same rule.

If any bag is checked, the report gains a line below its title and three rows. A bag waits from
reaching the desk until its drop ends, and the typical wait is the median, or the lower of two. The
rest of the report, and the chart, count only guests, the bags that they carry and `car` lines.

## What's proved, and what's tested

A description is read into a guest list of groups. A group is a lone guest, a party, or one part of a
party that had to split. Each rule's run leaves a record of every move, door and boarding, and the
table and the picture are made from that record.

The proofs cover the steps from the hotel as it was read to each guest's times. Reading the lines,
adding their guests and checked bags to the hotel, and drawing the results are only tested.

**Proved of the guest list** (src/hotel.stet, src/description.stet):
- Each `guests` or `party` line, and each party on a bus, becomes groups of its own, which keep its
  name, its time and its two floors. There are no other groups, and no guest or bag is lost.
- A party that fits the biggest car is one group. Just those that don't are listed for the report,
  once each, with the very parts that they ride in. That there are as few parts as there could be is
  only tested.
- If a description is accepted, its cars, service cars, guests and checked bags only use floors that
  exist, and every group fits some car. If any bag is checked, there's a porter, who fits with a full
  trolley in a car that porters may use.

**Proved of a bus** (src/bus.stet):
- All its checked bags reach the desk as it arrives. They're shared among its parties by size, and
  each is bound for its party's floor.
- With a block, its parties take the block's floors in turn, from the lowest up. So every guest and
  checked bag is bound for a floor of the block.
- Its parties' names, sizes, arrival times, carried bags and numbers of checked bags are what they
  would be without the block.
- That the block on the bus's line is the one that's used, for both guests and bags, is only tested.

**Proved of the record of each run** (src/history.stet). Service cars have runs of their own, and a
porter counts as a new group on each ride:
- Every group steps into one car, once, on its own floor and not before it arrives. It steps out
  once, on the floor that it asked for.
- No car holds more than its capacity, counting bags.
- A car moves only with its doors shut, and guests come and go only while they're open.
- A car moves a floor at a time, and stays between the lobby and the top floor. Every move takes each
  rider nearer to their floor.
- A car does one thing at a time. Each move, door and boarding takes the described time, and the
  doors are held for at least the described time.
- Riders step out before anyone steps in, nobody joins riders who are going the other way, and doors
  that have shut on riders don't open again before the car moves.
- Whenever a car leaves or goes past a floor, just those left waiting there are recorded as passed by,
  each with the first reason in the table that's true. "Not their car" only means that no other
  reason is true, and not that the rule was right to give them another car.

**Proved of the runs themselves** (src/simulation.stet, src/controller.stet, src/comparison.stet):
- A run ends, with everyone delivered, even if doors and guests take no time. The proof doesn't say
  how soon, and it doesn't cover running out of memory. Nor does it rule out an overflow in the
  arithmetic on floors and spaces, or in porters' times and the count of their rides, which is
  checked as the program runs.
- Of those who fit, are going the car's way and are let in by the rule, whoever has waited longest
  boards first. The doors don't close while one of them is waiting.
- All three runs get the same hotel and the same guests. Each group's boarding time, delivery time
  and passes are those in its run's record.
- The time that's picked for a share of the guests, such as 9 in 10, is the shortest that covers them.

**Proved of porters** (src/porter.stet, src/crew.stet, src/simulation.stet, src/comparison.stet):
- Every checked bag is in exactly one place: not yet taken, on one trolley, or delivered. In the end
  each has been delivered once, on its owner's floor, by a porter who has a ride to that floor.
- A porter's rides are in the run's record. The first begins in the lobby, each other begins where
  the one before ended, and the last ends in the lobby. They take at most two rides for each bag.
- No trolley holds more than its limit, and no more porters work than there are.
- With a service car, the guests' run is the very one that the hotel would have with no porters,
  service cars or checked bags, and only porters ride the service cars.
- The porters' timing isn't proved, so neither are the waits for bags, nor that a porter has stepped
  out before dropping bags or calling again. These are tested against a plain model that ticks through
  generated hotels. So are which porter takes which bags, and the order of their floors and drops.

**Proved of the car that's sent** (src/dispatch.stet, src/trip.stet), under nearest-car and
group-by-destination, for guests and porters alike:
- Nobody is given a busy car that's going away from them. It's heading toward their floor, or else
  it's at their floor and going their way. That its doors haven't shut on its riders there is only
  tested.
- A car that can be given a guest counts as just as many floors away as it has to travel to pick
  them up, with its present callers. Under nearest-car, a button calls the one with the fewest, and
  the earlier one in a tie.
- Whom a car can be given, and how far away it counts, come out the same whatever order its callers
  are taken in. Under nearest-car, those are one group for each button that has called it.
- That a car can be given everyone whom the rules above allow, and nobody beyond its turn, is only
  tested. So is which cars group-by-destination looks among for the closest.

**Proved of spare room under group-by-destination** (src/trip.stet, src/dispatch.stet):
- Each time that the rule starts to give out cars, a car's stops are just the floors that its riders,
  and the guests who were already given it, are going to.
- The search for who gets spare room finds the guest whose floor is closest, above or below, to a stop
  of a car that could take them.
- The rest is only tested: which guests are searched, which cars could take them, who wins a tie, and
  that a guest who is chosen gets that car and adds their floor to its stops.

**Proved of the command** (src/main.stet):
- It only writes under a name that ends in `.svg`. If that name is a link, the file that it leads to
  has such a name too, unless the link is changed in the instant before saving.

**Only tested:**
- That a description means what this page says, with no setting lost in a name, and who is on a bus.
- That every `.svg` name is accepted, and that the picture doesn't replace its description.
- The rest of how each rule chooses cars, by hand-worked scenes, by trying callers and cars on every
  floor of a small hotel, and by comparing who gets spare room with a plain model.
- That a car doesn't dawdle between steps, and that the same description gives the same result. A
  separate model replays generated hotels of 2 to 12 floors to check these, and the record's rules.
- That the right numbers reach the table's cells, and the wording of the report.
- The picture. test/picture.py reads the saved SVG of the first example and of 270 made-up hotels,
  120 of them with porters and 20 of those with blocks. It checks the cars, doors, guests, porters,
  bags, desk, colors, dots, captions and charts against the description and each other, and that
  nobody who steps out is seen in a shaft. It works out the printed table again from their motion. No
  test opens it in a browser.

## Size

A busload takes a few milliseconds. Time and memory grow with the square of the crowd that's waiting
at once: 5,000 guests with bags in one lobby take a few seconds, and 30,000 take over a minute and
2 GB. The SVG grows by about 5 KB a guest, and a browser is the tighter limit: Chromium took 6 seconds
to show 1,000 guests and 20 for 2,000, and hadn't shown 6,000 after two minutes. A `--still` of those
opened at once.

A checked bag adds about 5 KB too. With four porters, 100,000 take 9 seconds, and a `--still` of a
million takes 23 seconds and 5 GB. Porters who wait at once are a crowd like any other: 5,000 of
them take half a minute.
