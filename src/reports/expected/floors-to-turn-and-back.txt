The hotel: 20 floors, 2 cars, 2 guests

                         Nearest car  Keep sweeping  Group by destination
Typical wait                    0:16           0:30                  0:30
9 in 10 wait at most            0:30           0:47                  0:59
Worst wait                      0:30           0:47                  0:59
Typical wait and ride           0:41           1:12                  1:25
Worst wait and ride             1:17           1:17                  1:25
Last guest delivered at         1:17           1:17                  1:26

Guests passed by                   1              1                     1
  going the other way              1              1                     1
  car full                         0              0                     0
  no room for bags                 0              0                     0
  party won't split                0              0                     0
  doors closing                    0              0                     0
  not their car                    0              0                     0

Who waited longest
  Nearest car: Ann (1 guest), from floor 1 to 20, waited 0:30. Never passed by.
  Keep sweeping: Bo (1 guest), from floor 12 to 20, waited 0:47. Passed by: going the other way (2).
  Group by destination: Bo (1 guest), from floor 12 to 20, waited 0:59. Passed by: going the other way (1).
