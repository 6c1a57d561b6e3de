Sea & Sky: 4 floors, 1 car, 3 guests with 1 bag

                         Nearest car  Keep sweeping  Group by destination
Typical wait                    0:04           0:04                  0:04
9 in 10 wait at most            0:12           0:12                  0:12
Worst wait                      0:12           0:12                  0:12
Typical wait and ride           0:14           0:14                  0:14
Worst wait and ride             0:19           0:19                  0:19
Last guest delivered at      7:30:21        7:30:21               7:30:21

Guests passed by                   0              0                     0
  going the other way              0              0                     0
  car full                         0              0                     0
  no room for bags                 0              0                     0
  party won't split                0              0                     0
  doors closing                    0              0                     0
  not their car                    0              0                     0

Who waited longest
  Nearest car: a guest on line 3 (1 guest), from floor 1 to 3, waited 0:12. Never passed by.
  Keep sweeping: a guest on line 3 (1 guest), from floor 1 to 3, waited 0:12. Never passed by.
  Group by destination: a guest on line 3 (1 guest), from floor 1 to 3, waited 0:12. Never passed by.
