The hotel: 12 floors, 2 cars, 2 guests

                         Nearest car  Keep sweeping  Group by destination
Typical wait                    0:10           0:10                  0:10
9 in 10 wait at most            0:16           0:16                  0:16
Worst wait                      0:16           0:16                  0:16
Typical wait and ride           0:33           0:33                  0:33
Worst wait and ride             0:35           0:35                  0:35
Last guest delivered at         0:35           0:35                  0:35

Guests passed by                   1              1                     1
  going the other way              1              1                     1
  car full                         0              0                     0
  no room for bags                 0              0                     0
  party won't split                0              0                     0
  doors closing                    0              0                     0
  not their car                    0              0                     0

Who waited longest
  Nearest car: Bo (1 guest), from floor 4 to 8, waited 0:16. Passed by: going the other way (1).
  Keep sweeping: Bo (1 guest), from floor 4 to 8, waited 0:16. Passed by: going the other way (1).
  Group by destination: Bo (1 guest), from floor 4 to 8, waited 0:16. Passed by: going the other way (1).
