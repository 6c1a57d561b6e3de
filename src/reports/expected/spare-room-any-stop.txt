The hotel: 9 floors, 1 car, 4 guests

                         Nearest car  Keep sweeping  Group by destination
Typical wait                    0:03           0:03                  0:03
9 in 10 wait at most            1:07           1:07                  1:07
Worst wait                      1:07           1:07                  1:07
Typical wait and ride           0:28           0:28                  0:34
Worst wait and ride             1:30           1:30                  1:24
Last guest delivered at         1:31           1:31                  1:25

Guests passed by                   1              1                     1
  going the other way              0              0                     0
  car full                         1              1                     1
  no room for bags                 0              0                     0
  party won't split                0              0                     0
  doors closing                    0              0                     0
  not their car                    0              0                     0

Who waited longest
  Nearest car: Di (1 guest), from floor 1 to 8, waited 1:07. Passed by: car full (1).
  Keep sweeping: Di (1 guest), from floor 1 to 8, waited 1:07. Passed by: car full (1).
  Group by destination: Cy (1 guest), from floor 1 to 5, waited 1:07. Passed by: car full (1).
