The hotel: 20 floors, 2 cars, 2 guests

                         Nearest car  Keep sweeping  Group by destination
Typical wait                    0:08           0:30                  0:08
9 in 10 wait at most            0:30           0:55                  0:30
Worst wait                      0:30           0:55                  0:30
Typical wait and ride           0:25           1:12                  0:25
Worst wait and ride             1:17           1:17                  1:17
Last guest delivered at         1:17           1:17                  1:17

Guests passed by                   0              1                     0
  going the other way              0              1                     0
  car full                         0              0                     0
  no room for bags                 0              0                     0
  party won't split                0              0                     0
  doors closing                    0              0                     0
  not their car                    0              0                     0

Who waited longest
  Nearest car: Ann (1 guest), from floor 1 to 20, waited 0:30. Never passed by.
  Keep sweeping: Bo (1 guest), from floor 16 to 20, waited 0:55. Passed by: going the other way (1).
  Group by destination: Ann (1 guest), from floor 1 to 20, waited 0:30. Never passed by.
