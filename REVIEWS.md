# Reviews

## 2027-01-09, at 6d84f7d

I found one bug, in which car the nearest-car rule sends.

### Bug: nearest-car sends a distant car, though a closer one is coming that way with room

    floors 40
    car 14
    car 8 floor 17
    car 14 floor 40
    guests 1 at 0 from 17 to 18 named Ann
    party 4 at 0 from 18 to 1 bags 4 named the Okafors
    guests 1 at 0 from 12 to 1 named Bo
    guests 1 at 0 from 16 to 1 named Cy
    guests 1 at 15 from 14 to 1 named Di

**The right answer** is that Di's button calls car A, and she waits 0:29. README.md says that a button
calls "the closest that has room, and is free or coming that way". When she calls, the Okafors have
boarded B and filled it. A is empty, about six floors below her, and climbing to fetch Cy from 16 and
then Bo from 12. They're both going down, as she is, so she's ahead of it and on its way.

**The program** sends C, from 26 floors away. A comes down past her with one rider in its 14 spaces,
and the report blames the rule:

    Nearest car: Di (1 guest), from floor 14 to 1, waited 0:54. Passed by: going the other way (1), car full (1), not their car (1).

Nearest-car's "Last guest delivered at" is 1:44, so it loses to keep-sweeping's 1:29. Swap Bo's and
Cy's lines, which leaves A with the same two callers and the same route, and the program does give Di
car A. She then waits 0:29, and the two rules tie at 1:29.

### For the owner to decide
README.md or NOTES.md allows each of these, so they aren't bugs.
- **Should a slightly mistyped setting after `named` be refused too?** `bus 40 at 0 named Alpine to 5–7`,
  with a word processor's dash, is accepted, and the bus is scattered over the whole hotel. So it is
  with `to 5-7.`, `to 5,6,7` or a non-breaking space after `to`. `named Alpine bags 30,` loses all 30
  bags. There's no warning, though before `named` each would be a mistake.
- **Should a call move to a closer car that has since come free?** It never does. With `floors 30`,
  `car 8`, `car 8 floor 30`, `guests 1 at 0 to 2` and `guests 1 at 6 to 5`, the second guest waits
  1:00 for B, while A stands idle on floor 2. Under keep-sweeping they wait 0:16. This counts against
  both nearest-car and group-by-destination.

### What I tried, and found sound
- 36,000 made-up hotels with buses, blocks, porters, service cars, up to 28 cars, and times from 0 to
  an hour, as films and stills. None crashed, lost a guest or a carried bag from the report's totals, or
  gave a malformed SVG.
- 500 buses with and without a block. The parties took its floors in turn, with the same sizes and
  carried bags. Blocks that are out of range or badly written were refused.
- Names with markup, control characters and other scripts; a byte-order mark, CR LF and repeated lines;
  and the edges of `--speed` and `--still`.
- Saving over the description by its name, a hard link, a symbolic link and standard input, which
  were all refused. Also a folder, a pipe and a loop of links as the picture, and a full standard output.
- The porters' example in Chromium, where the film paused at 1:30 looks the same as `--still 1:30`.
- A party that needs a whole car, below a steady stream of lone guests. It waited 3:13 under
  keep-sweeping, as NOTES.md allows, and the report said why.
- A convention of 3,000, a rush in a tower with 40 cars, and a day of 5,000 lines took about 2 seconds
  at most, and a week of 35,000 lines took 7. I stopped a bus of a million after 20 seconds, since
  README.md says that such a crowd is out of reach.

## 2027-01-09, at fb17a9e

I found one more bug in which car is sent. The bug above is still there, and is the opposite mistake:
it overlooks a car that's coming, and this one picks a car that's leaving.

### Bug: a guest is given a busy car that's going away from them, while a free one stands close by

    floors 20
    car 10 floor 15
    car 10 floor 19
    guests 1 at 0 to 20 named Ann
    guests 1 at 1 from 16 to 20 named Bo

**The right answer** is that Bo gets car B and waits 0:08, under both nearest-car and
group-by-destination. README.md says that under these rules "a busy car is only given a guest who is
waiting ahead of it", and that a button calls a car that's "free or coming that way". When Bo calls
from 16, A is below him and going down, to fetch Ann from the lobby. B is free, three floors away.

**The program** gives him A under both rules. A goes down to the lobby and back, 29 floors in all, and
B never moves:

    Nearest car: Bo (1 guest), from floor 16 to 20, waited 1:07. Never passed by.
    Group by destination: Bo (1 guest), from floor 16 to 20, waited 1:07. Never passed by.

That changes the winner. Keep-sweeping takes "Worst wait" with 0:55 against their 1:07, where they
should beat it with 0:30. With `car 1 floor 15`, which has no room for Bo, the program does send B, and
gives those times.

It's common. In 3,000 made-up hotels of 25 parties, my model of the rules gave someone a car that was
going away from them in 714 under nearest-car, and 814 under group-by-destination. In 282 and 323 of
those, a car that could hold them was free.

The test "a second caller is given the first one's car if it's coming their way anyway" expects this
choice, since it counts a car as coming if it will pass later, after turning around. Neither README.md
nor NOTES.md says so, and even on that reading nearest-car takes a car with 29 floors to go as closer
than one with 3.

### For the owner to decide
README.md allows this, so it isn't a bug.
- **Should a line that has run into the name before it be refused?** `guests 1 at 0 to 2 named Ann bus 40
  at 0:30`, all on one line, is accepted as one guest, and the bus is lost with no warning. The same
  happens when two descriptions are joined, and the first ends in a name with no line break after it.

### What I tried, and found sound
- Every wait in those 3,000 hotels, under all three rules, matched the model. I wrote it after reading
  the code, so it shares the code's idea of which cars can take a guest.
- 11,101 parties that were too large, against a search of every way to split them. Each rode in the
  fewest parts, and in the sizes that NOTES.md gives.
- 1,500 hotels, each turned upside down, moved 972 hours later, given unused floors above and below, and
  with its kinds of line mixed together. No guest's wait or passes changed.
- Two films with porters in Chromium, one of them starting at 15:00:00, at eight moments of their third
  loop. Every figure, door, dot and caption was where `--still` has it. The pointer reached 1,100 of
  the 1,104 guests at their middle.
- A picture's name that's a dangling link, a chain of links, a hard link to another file, or a link to
  standard output. No other file was harmed. Descriptions in UTF-16 or Latin-1, and numbers such as
  `1,000` and `0x10`, were refused.
- About 3,000 guests leaving a tower at once, riding between its floors, or in one party; 2,000 for one
  small car; and 3,000 checked bags for 40 porters. Each took under 3 seconds, and 5,000 guests with 30
  large cars took 10.
