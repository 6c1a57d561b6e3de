The hotel: 12 floors, 2 cars, 3 guests

                         Nearest car  Keep sweeping  Group by destination
Typical wait                    0:12           0:20                  0:12
9 in 10 wait at most            0:28           0:36                  0:28
Worst wait                      0:28           0:36                  0:28
Typical wait and ride           0:49           0:57                  0:49
Worst wait and ride             0:50           0:58                  0:50
Last guest delivered at         0:50           0:58                  0:50

Guests passed by                   2              1                     2
  going the other way              2              1                     2
  car full                         0              0                     0
  no room for bags                 0              0                     0
  party won't split                0              0                     0
  doors closing                    0              0                     0
  not their car                    0              0                     0

Who waited longest
  Nearest car: Cy (1 guest), from floor 7 to 1, waited 0:28. Passed by: going the other way (1).
  Keep sweeping: Cy (1 guest), from floor 7 to 1, waited 0:36. Passed by: going the other way (1).
  Group by destination: Cy (1 guest), from floor 7 to 1, waited 0:28. Passed by: going the other way (1).
