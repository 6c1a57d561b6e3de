The hotel: 5 floors, 1 car, 4 guests with 2 bags

                         Nearest car  Keep sweeping  Group by destination
Typical wait                    0:02           0:02                  0:02
9 in 10 wait at most            0:35           0:35                  0:35
Worst wait                      0:35           0:35                  0:35
Typical wait and ride           0:21           0:21                  0:21
Worst wait and ride             0:59           0:59                  0:59
Last guest delivered at         1:00           1:00                  1:00

Guests passed by                   2              2                     2
  going the other way              0              0                     0
  car full                         0              0                     0
  no room for bags                 1              1                     1
  party won't split                0              0                     0
  doors closing                    1              1                     1
  not their car                    0              0                     0

Who waited longest
  Nearest car: Ann (1 guest with 2 bags), from floor 1 to 3, waited 0:35. Passed by: no room for bags (1).
  Keep sweeping: Ann (1 guest with 2 bags), from floor 1 to 3, waited 0:35. Passed by: no room for bags (1).
  Group by destination: Ann (1 guest with 2 bags), from floor 1 to 3, waited 0:35. Passed by: no room for bags (1).
