The hotel: 12 floors, 2 cars, 6 guests

                         Nearest car  Keep sweeping  Group by destination
Typical wait                    0:06           0:06                  0:06
9 in 10 wait at most            0:48           0:32                  0:32
Worst wait                      0:48           0:32                  0:32
Typical wait and ride           0:31           0:31                  0:31
Worst wait and ride             1:07           0:48                  0:48
Last guest delivered at         1:07           0:48                  0:48

Guests passed by                   1              2                     2
  going the other way              0              1                     1
  car full                         1              2                     2
  no room for bags                 0              0                     0
  party won't split                0              0                     0
  doors closing                    0              0                     0
  not their car                    0              0                     0

Who waited longest
  Nearest car: Ann (1 guest), from floor 3 to 8, waited 0:48. Passed by: car full (1).
  Keep sweeping: Bo (1 guest), from floor 5 to 8, waited 0:32. Passed by: going the other way (1), car full (1).
  Group by destination: Bo (1 guest), from floor 5 to 8, waited 0:32. Passed by: going the other way (1), car full (1).
