The hotel: 8 floors, 1 car, 7 guests

                         Nearest car  Keep sweeping  Group by destination
Typical wait                    0:02           0:02                  0:02
9 in 10 wait at most            0:55           0:55                  0:55
Worst wait                      0:55           0:55                  0:55
Typical wait and ride           0:40           0:40                  0:40
Worst wait and ride             1:32           1:32                  1:32
Last guest delivered at         1:42           1:42                  1:42

Guests passed by                   3              3                     3
  going the other way              0              0                     0
  car full                         3              3                     3
  no room for bags                 0              0                     0
  party won't split                0              0                     0
  doors closing                    0              0                     0
  not their car                    0              0                     0

Who waited longest
  Nearest car: the bus on line 3, party 5 (1 guest), from floor 1 to 6, waited 0:55. Passed by: car full (1).
  Keep sweeping: the bus on line 3, party 5 (1 guest), from floor 1 to 6, waited 0:55. Passed by: car full (1).
  Group by destination: the bus on line 3, party 5 (1 guest), from floor 1 to 6, waited 0:55. Passed by: car full (1).
