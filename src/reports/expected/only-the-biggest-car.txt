The hotel: 6 floors, 2 cars, 4 guests with 2 bags

                         Nearest car  Keep sweeping  Group by destination
Typical wait                    0:12           0:28                  0:12
9 in 10 wait at most            0:12           0:28                  0:12
Worst wait                      0:12           0:28                  0:12
Typical wait and ride           0:33           0:49                  0:33
Worst wait and ride             0:33           0:49                  0:33
Last guest delivered at         0:33           0:49                  0:33

Guests passed by                   4              3                     4
  going the other way              0              0                     0
  car full                         0              0                     0
  no room for bags                 0              0                     0
  party won't split                3              3                     3
  doors closing                    0              0                     0
  not their car                    1              0                     1

Who waited longest
  Nearest car: the Bergs (3 guests with 2 bags), from floor 1 to 4, waited 0:12. Passed by: party won't split (1).
  Keep sweeping: the Bergs (3 guests with 2 bags), from floor 1 to 4, waited 0:28. Passed by: party won't split (1).
  Group by destination: the Bergs (3 guests with 2 bags), from floor 1 to 4, waited 0:12. Passed by: party won't split (1).
