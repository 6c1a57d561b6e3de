The hotel: 40 floors, 3 cars, 8 guests with 4 bags

                         Nearest car  Keep sweeping  Group by destination
Typical wait                    0:13           0:13                  0:36
9 in 10 wait at most            0:56           0:56                  1:17
Worst wait                      0:56           0:56                  1:17
Typical wait and ride           1:06           1:06                  1:53
Worst wait and ride             1:29           1:29                  1:56
Last guest delivered at         1:29           1:29                  1:56

Guests passed by                   3              3                     3
  going the other way              2              2                     3
  car full                         3              3                     0
  no room for bags                 0              0                     0
  party won't split                0              0                     0
  doors closing                    0              0                     0
  not their car                    0              0                     0

Who waited longest
  Nearest car: Bo (1 guest), from floor 12 to 1, waited 0:56. Passed by: going the other way (1), car full (1).
  Keep sweeping: Bo (1 guest), from floor 12 to 1, waited 0:56. Passed by: going the other way (1), car full (1).
  Group by destination: Bo (1 guest), from floor 12 to 1, waited 1:17. Passed by: going the other way (1).
