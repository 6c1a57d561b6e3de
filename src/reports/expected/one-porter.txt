The hotel: 4 floors, 1 car, 2 guests
1 porter, 2 checked bags, 0 service cars

                         Nearest car  Keep sweeping  Group by destination
Typical wait                    0:02           0:02                  0:02
9 in 10 wait at most            0:02           0:02                  0:02
Worst wait                      0:02           0:02                  0:02
Typical wait and ride           0:21           0:21                  0:21
Worst wait and ride             0:21           0:21                  0:21
Last guest delivered at         0:21           0:21                  0:21

Guests passed by                   0              0                     0
  going the other way              0              0                     0
  car full                         0              0                     0
  no room for bags                 0              0                     0
  party won't split                0              0                     0
  doors closing                    0              0                     0
  not their car                    0              0                     0

Typical wait for a bag          0:43           0:43                  0:43
Worst wait for a bag            1:03           1:03                  1:03
Last bag delivered at           1:03           1:03                  1:03

Who waited longest
  Nearest car: the Lees (2 guests), from floor 1 to 3, waited 0:02. Never passed by.
  Keep sweeping: the Lees (2 guests), from floor 1 to 3, waited 0:02. Never passed by.
  Group by destination: the Lees (2 guests), from floor 1 to 3, waited 0:02. Never passed by.
