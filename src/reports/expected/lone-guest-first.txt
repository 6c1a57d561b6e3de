The hotel: 12 floors, 2 cars, 6 guests

                         Nearest car  Keep sweeping  Group by destination
Typical wait                    0:26           0:20                  0:20
9 in 10 wait at most            0:26           0:20                  0:20
Worst wait                      0:26           0:20                  0:20
Typical wait and ride           0:51           0:45                  0:45
Worst wait and ride             0:51           0:45                  0:45
Last guest delivered at         0:51           0:45                  0:45

Guests passed by                   4              5                     5
  going the other way              0              1                     1
  car full                         0              0                     0
  no room for bags                 0              0                     0
  party won't split                4              4                     4
  doors closing                    0              0                     0
  not their car                    0              0                     0

Who waited longest
  Nearest car: the Okafors (4 guests), from floor 3 to 8, waited 0:26. Passed by: party won't split (1).
  Keep sweeping: the Okafors (4 guests), from floor 3 to 8, waited 0:20. Passed by: party won't split (1).
  Group by destination: the Okafors (4 guests), from floor 3 to 8, waited 0:20. Passed by: party won't split (1).
