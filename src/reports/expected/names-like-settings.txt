The hotel: 5 floors, 1 car, 8 guests

                         Nearest car  Keep sweeping  Group by destination
Typical wait                    0:26           0:26                  0:26
9 in 10 wait at most            1:24           1:24                  1:24
Worst wait                      1:24           1:24                  1:24
Typical wait and ride           0:43           0:43                  0:43
Worst wait and ride             1:43           1:43                  1:43
Last guest delivered at         1:43           1:43                  1:43

Guests passed by                   4              4                     4
  going the other way              0              0                     0
  car full                         4              4                     4
  no room for bags                 0              0                     0
  party won't split                0              0                     0
  doors closing                    0              0                     0
  not their car                    0              0                     0

Who waited longest
  Nearest car: dinner at 7:30 (2 guests), from floor 1 to 5, waited 1:24. Passed by: car full (2).
  Keep sweeping: dinner at 7:30 (2 guests), from floor 1 to 5, waited 1:24. Passed by: car full (2).
  Group by destination: dinner at 7:30 (2 guests), from floor 1 to 5, waited 1:24. Passed by: car full (2).

Parties too large for any car
  dinner at 7:30 (3 guests) would need 3 spaces, and had to split into 2 + 1.
