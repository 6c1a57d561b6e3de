# Reviews

## 2027-01-09, at 6d84f7d

I found one bug, in which car the nearest-car rule sends.

### Bug: nearest-car sends a distant car, though a closer one is coming that way with room

    floors 40
    car 14
    car 8 floor 17
    car 14 floor 40
    guests 1 at 0 from 17 to 18 named Ann
    party 4 at 0 from 18 to 1 bags 4 named the Okafors
    guests 1 at 0 from 12 to 1 named Bo
    guests 1 at 0 from 16 to 1 named Cy
    guests 1 at 15 from 14 to 1 named Di

**The right answer** is that Di's button calls car A, and she waits 0:29. README.md says that a button
calls "the closest that has room, and is free or coming that way". When she calls, the Okafors have
boarded B and filled it. A is empty, about six floors below her, and climbing to fetch Cy from 16 and
then Bo from 12. They're both going down, as she is, so she's ahead of it and on its way.

**The program** sends C, from 26 floors away. A comes down past her with one rider in its 14 spaces,
and the report blames the rule:

    Nearest car: Di (1 guest), from floor 14 to 1, waited 0:54. Passed by: going the other way (1), car full (1), not their car (1).

Nearest-car's "Last guest delivered at" is 1:44, so it loses to keep-sweeping's 1:29. Swap Bo's and
Cy's lines, which leaves A with the same two callers and the same route, and the program does give Di
car A. She then waits 0:29, and the two rules tie at 1:29.

### For the owner to decide
README.md or NOTES.md allows each of these, so they aren't bugs.
- **Should a slightly mistyped setting after `named` be refused too?** `bus 40 at 0 named Alpine to 5–7`,
  with a word processor's dash, is accepted, and the bus is scattered over the whole hotel. So it is
  with `to 5-7.`, `to 5,6,7` or a non-breaking space after `to`. `named Alpine bags 30,` loses all 30
  bags. There's no warning, though before `named` each would be a mistake.
- **Should a call move to a closer car that has since come free?** It never does. With `floors 30`,
  `car 8`, `car 8 floor 30`, `guests 1 at 0 to 2` and `guests 1 at 6 to 5`, the second guest waits
  1:00 for B, while A stands idle on floor 2. Under keep-sweeping they wait 0:16. This counts against
  both nearest-car and group-by-destination.

### What I tried, and found sound
- 36,000 made-up hotels with buses, blocks, porters, service cars, up to 28 cars, and times from 0 to
  an hour, as films and stills. None crashed, lost a guest or a carried bag from the report's totals, or
  gave a malformed SVG.
- 500 buses with and without a block. The parties took its floors in turn, with the same sizes and
  carried bags. Blocks that are out of range or badly written were refused.
- Names with markup, control characters and other scripts; a byte-order mark, CR LF and repeated lines;
  and the edges of `--speed` and `--still`.
- Saving over the description by its name, a hard link, a symbolic link and standard input, which
  were all refused. Also a folder, a pipe and a loop of links as the picture, and a full standard output.
- The porters' example in Chromium, where the film paused at 1:30 looks the same as `--still 1:30`.
- A party that needs a whole car, below a steady stream of lone guests. It waited 3:13 under
  keep-sweeping, as NOTES.md allows, and the report said why.
- A convention of 3,000, a rush in a tower with 40 cars, and a day of 5,000 lines took about 2 seconds
  at most, and a week of 35,000 lines took 7. I stopped a bus of a million after 20 seconds, since
  README.md says that such a crowd is out of reach.
