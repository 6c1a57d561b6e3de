The hotel: 6 floors, 1 car, 6 guests with 4 bags

                         Nearest car  Keep sweeping  Group by destination
Typical wait                    0:02           0:02                  0:02
9 in 10 wait at most            0:08           0:08                  0:08
Worst wait                      0:08           0:08                  0:08
Typical wait and ride           0:42           0:42                  0:42
Worst wait and ride             0:42           0:42                  0:42
Last guest delivered at         0:42           0:42                  0:42

Guests passed by                   0              0                     0
  going the other way              0              0                     0
  car full                         0              0                     0
  no room for bags                 0              0                     0
  party won't split                0              0                     0
  doors closing                    0              0                     0
  not their car                    0              0                     0

Who waited longest
  Nearest car: the Lees (2 guests), from floor 1 to 4, waited 0:08. Never passed by.
  Keep sweeping: the Lees (2 guests), from floor 1 to 4, waited 0:08. Never passed by.
  Group by destination: the Lees (2 guests), from floor 1 to 4, waited 0:08. Never passed by.
