The hotel: 10 floors, 1 car, 6 guests
2 porters, 4 checked bags, 2 service cars

                         Nearest car  Keep sweeping  Group by destination
Typical wait                    0:04           0:04                  0:04
9 in 10 wait at most            0:12           0:12                  0:12
Worst wait                      0:12           0:12                  0:12
Typical wait and ride           0:25           0:25                  0:25
Worst wait and ride             0:34           0:34                  0:34
Last guest delivered at         1:25           1:25                  1:25

Guests passed by                   0              0                     0
  going the other way              0              0                     0
  car full                         0              0                     0
  no room for bags                 0              0                     0
  party won't split                0              0                     0
  doors closing                    0              0                     0
  not their car                    0              0                     0

Typical wait for a bag          1:01           1:01                  1:01
Worst wait for a bag            1:41           1:39                  1:41
Last bag delivered at           2:09           2:01                  2:09

Who waited longest
  Nearest car: the Bergs (2 guests), from floor 1 to 2, waited 0:12. Never passed by.
  Keep sweeping: the Bergs (2 guests), from floor 1 to 2, waited 0:12. Never passed by.
  Group by destination: the Bergs (2 guests), from floor 1 to 2, waited 0:12. Never passed by.
