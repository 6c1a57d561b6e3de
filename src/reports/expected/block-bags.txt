The hotel: 7 floors, 1 car, 13 guests
2 porters, 10 checked bags, 0 service cars

                         Nearest car  Keep sweeping  Group by destination
Typical wait                    0:17           0:17                  0:17
9 in 10 wait at most            1:09           1:09                  1:09
Worst wait                      1:09           1:09                  1:09
Typical wait and ride           0:45           0:45                  0:45
Worst wait and ride             1:34           1:34                  1:34
Last guest delivered at         2:28           2:28                  2:28

Guests passed by                   8              8                     8
  going the other way              0              0                     0
  car full                         6              6                     6
  no room for bags                 0              0                     0
  party won't split                0              0                     0
  doors closing                    2              2                     2
  not their car                    0              0                     0

Typical wait for a bag          2:26           2:26                  2:26
Worst wait for a bag            3:57           3:57                  3:57
Last bag delivered at           4:57           4:57                  4:57

Who waited longest
  Nearest car: the bus on line 5, party 1 (3 guests), from floor 1 to 4, waited 1:09. Passed by: car full (1).
  Keep sweeping: the bus on line 5, party 1 (3 guests), from floor 1 to 4, waited 1:09. Passed by: car full (1).
  Group by destination: the bus on line 5, party 1 (3 guests), from floor 1 to 4, waited 1:09. Passed by: car full (1).
