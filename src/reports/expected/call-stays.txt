The hotel: 30 floors, 2 cars, 2 guests

                         Nearest car  Keep sweeping  Group by destination
Typical wait                    0:02           0:02                  0:02
9 in 10 wait at most            1:00           0:16                  1:00
Worst wait                      1:00           0:16                  1:00
Typical wait and ride           0:13           0:13                  0:13
Worst wait and ride             1:17           0:33                  1:17
Last guest delivered at         1:23           0:39                  1:23

Guests passed by                   1              1                     1
  going the other way              0              0                     0
  car full                         0              0                     0
  no room for bags                 0              0                     0
  party won't split                0              0                     0
  doors closing                    1              1                     1
  not their car                    0              0                     0

Who waited longest
  Nearest car: Bo (1 guest), from floor 1 to 5, waited 1:00. Passed by: doors closing (1).
  Keep sweeping: Bo (1 guest), from floor 1 to 5, waited 0:16. Passed by: doors closing (1).
  Group by destination: Bo (1 guest), from floor 1 to 5, waited 1:00. Passed by: doors closing (1).
