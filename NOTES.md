# Notes

## Open questions about the spec
- **How much room does luggage take?** A car's capacity is counted in spaces. A guest takes one, and
  so does each bag. Weight isn't modeled.
- **What is "too large for any car"?** Too large for even the biggest. A party that fits only the
  biggest car waits for that car, however many smaller ones come.
- **What if one guest has more bags than any car holds?** A guest can't be split, so the description
  is refused, with the line's number.
- **What is a "typical" wait?** The median over guests, from reaching the landing to starting to
  step into a car.

## Rules that must always hold
1. Every guest is in exactly one place, and in the end that is the floor they asked for.
2. No car holds more than its capacity, counting luggage.
3. No car moves with its doors open, and nobody steps through shut doors.
4. A rider is never carried away from the floor they asked for.
5. A party rides together unless it is too large for every car, and then the manager is told.
6. The comparison is fair: all three rules get the same guests, and the same description always
   gives the same result.
7. The table and the picture show what really happened, including why a guest was passed by.
