The hotel: 9 floors, 2 cars, 23 guests with 6 bags

                         Nearest car  Keep sweeping  Group by destination
Typical wait                    0:10           0:08                  0:10
9 in 10 wait at most            0:56           0:54                  0:56
Worst wait                      0:59           0:57                  0:59
Typical wait and ride           0:53           0:51                  0:53
Worst wait and ride             1:39           1:37                  1:39
Last guest delivered at         2:11           2:09                  2:11

Guests passed by                  12             12                    12
  going the other way              0              0                     0
  car full                         7              7                     7
  no room for bags                 0              0                     0
  party won't split                6              6                     6
  doors closing                    1              1                     1
  not their car                    0              0                     0

Who waited longest
  Nearest car: Nordic Coaches, party 4 (2 guests), from floor 1 to 9, waited 0:59. Passed by: car full (1), party won't split (1).
  Keep sweeping: Nordic Coaches, party 4 (2 guests), from floor 1 to 9, waited 0:57. Passed by: car full (1), party won't split (1).
  Group by destination: Nordic Coaches, party 4 (2 guests), from floor 1 to 9, waited 0:59. Passed by: car full (1), party won't split (1).
