# Notes

## Rules that must always hold
1. Every guest, porter and checked bag is in exactly one place. Each guest ends on the floor that they
   asked for, each checked bag is delivered once, to its owner's floor, and each porter ends in the lobby.
2. No car of either kind holds more than its capacity, counting luggage.
3. No car moves with its doors open, and nobody steps through shut doors.
4. A rider, whether guest or porter, is never carried away from the floor they asked for.
5. A party rides together unless it is too large for every car, and then the manager is told.
6. The comparison is fair: all three rules get the same guests, and the same description always
   gives the same result.
7. The table and the picture show what really happened, including why a guest was passed by.
8. A run ends, and no car goes below the lobby or above the top floor.
9. A setting that's written once on a line is either used or refused, and never silently becomes part
   of a name.
10. The command never writes a picture under a name that doesn't end in `.svg`, even through a link.
11. With a service car, guests fare exactly as if the porters, service cars and checked bags weren't
    there.
12. A bus's block puts all its guests and checked bags on floors of that block, and changes nothing
    else. Its parties' names, sizes, arrival times, carried bags and numbers of checked bags are what
    they would be without it.
13. Nobody is given a busy car that's going away from them.
14. Under nearest-car, a button calls the car that has the fewest floors to travel to it, of those that
    can be given its guest.
15. Whether a car can be given a guest, and how far away it counts, never depend on the order in which
    its callers called. A car's callers are the groups that have been given it.

## Other rules that a user would notice

### Reading a description
- A description with no guests is refused, and so is one whose only cars are service cars.
- A guest can't be split, so one with more bags than any car holds is refused, with the line's number.
- So that no sum overflows, a count is at most 1,000,000, `at` and `over` at most 1,000 hours, and
  each of the `times` at most an hour. `travel` has to be more than 0.
- `checked 0` checks no bags, so it needs no porters and may be on a line from any floor.
- A block's floors may have a sign or leading zeros, so `to 05-+7` is `to 5-7`.
- After a setting's word in a name, a whole number may have a sign and any number of digits. What
  couldn't be a time or a block anywhere else, such as 1:5, 1:60, 5- or 5-6-7, stays in the name.

### Parties and bags
- Bags are shared as evenly as they can be among a line's guests, and stay with their owners. Weight
  isn't modeled.
- A party, from a bus or not, is "too large for any car" if it's too large for even the biggest `car`
  line. One that fits only the biggest car waits for that car, however many smaller ones come.
- A party that's too large rides in as few parts as the biggest car allows. Each in turn is as full
  as that leaves possible, so 12 may ride as 8 + 4. Each part then stays together.
- A bus's checked bags are spread along its passengers in the order that they get off, so each party
  has its share to within one bag.

### Cars
- The rules know how much room a group needs, so no car is sent for a group that it can't hold.
- Nearest-car sets room aside only for the first group behind a button that can be given a car. So if
  a party of 4 and a lone guest share a button, which came first can decide whether a guest on another
  floor fits that car.
- A group that doesn't fit holds nobody up, so a large party can wait while later guests go. Under
  group-by-destination, so can a guest who hasn't been given that car yet, and they may then board
  it after a later guest at the same stop.
- An empty car may pass a guest on its way to a caller who is going the other way. Coming down for
  the lobby's up button, it passes a guest going down if another car was free, however far off.
- A car with nothing to do stays where it is. Every floor takes the same time to travel.
- Cars are lettered in the description's order.

### Porters
- A bag leaves the desk when a porter takes it, before it's loaded.
- A porter who has stepped out in the lobby at the very moment that bags are to be taken is free for
  them, even if stepping out took no time.

### The table and the picture
- "No room for bags" means that the guests would fit without them, and "party won't split" that they
  wouldn't. "Doors closing" means that they came after the doors began to shut on riders, whichever
  car the rule would have given them.
- A film covers the whole run, however long or crowded that is.
- A guest is fully red after two minutes, in every picture, and keeps their color once they board.
- Every porter who has any work is drawn. Of the others, ten are, and the desk counts the rest.
- A porter who is passed by gets no dot or caption.
- Nobody who steps out is seen crossing another shaft. They leave by the side of their car, and
  reappear in the corridor.
