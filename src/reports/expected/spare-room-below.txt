The hotel: 9 floors, 1 car, 3 guests

                         Nearest car  Keep sweeping  Group by destination
Typical wait                    0:03           0:03                  0:03
9 in 10 wait at most            0:59           0:59                  0:43
Worst wait                      0:59           0:59                  0:43
Typical wait and ride           0:36           0:36                  0:28
Worst wait and ride             1:14           1:14                  1:08
Last guest delivered at         1:14           1:14                  1:08

Guests passed by                   1              1                     1
  going the other way              0              0                     0
  car full                         1              1                     1
  no room for bags                 0              0                     0
  party won't split                0              0                     0
  doors closing                    0              0                     0
  not their car                    0              0                     0

Who waited longest
  Nearest car: Cy (1 guest), from floor 1 to 4, waited 0:59. Passed by: car full (1).
  Keep sweeping: Cy (1 guest), from floor 1 to 4, waited 0:59. Passed by: car full (1).
  Group by destination: Ben (1 guest), from floor 1 to 9, waited 0:43. Passed by: car full (1).
