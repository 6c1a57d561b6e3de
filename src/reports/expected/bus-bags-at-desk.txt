The hotel: 2 floors, 1 car, 4 guests
1 porter, 4 checked bags, 0 service cars

                         Nearest car  Keep sweeping  Group by destination
Typical wait                    0:04           0:04                  0:04
9 in 10 wait at most            0:15           0:15                  0:15
Worst wait                      0:15           0:15                  0:15
Typical wait and ride           0:16           0:16                  0:16
Worst wait and ride             0:26           0:26                  0:26
Last guest delivered at         1:59           1:59                  1:59

Guests passed by                   0              0                     0
  going the other way              0              0                     0
  car full                         0              0                     0
  no room for bags                 0              0                     0
  party won't split                0              0                     0
  doors closing                    0              0                     0
  not their car                    0              0                     0

Typical wait for a bag          1:06           1:06                  1:06
Worst wait for a bag            2:05           2:05                  2:05
Last bag delivered at           2:15           2:15                  2:15

Who waited longest
  Nearest car: Alpine Tours, party 2 (1 guest), from floor 1 to 2, waited 0:15. Never passed by.
  Keep sweeping: Alpine Tours, party 2 (1 guest), from floor 1 to 2, waited 0:15. Never passed by.
  Group by destination: Alpine Tours, party 2 (1 guest), from floor 1 to 2, waited 0:15. Never passed by.
