The hotel: 12 floors, 1 car, 14 guests with 7 bags

                         Nearest car  Keep sweeping  Group by destination
Typical wait                    0:33           0:33                  0:33
9 in 10 wait at most            1:31           1:31                  1:31
Worst wait                      1:31           1:31                  1:31
Typical wait and ride           0:53           0:53                  0:53
Worst wait and ride             1:58           1:58                  1:58
Last guest delivered at         2:19           2:19                  2:19

Guests passed by                  11             11                    11
  going the other way              0              0                     0
  car full                        11             11                    11
  no room for bags                 0              0                     0
  party won't split                4              4                     4
  doors closing                    0              0                     0
  not their car                    0              0                     0

Who waited longest
  Nearest car: the choir, party 4 (4 guests with 2 bags), from floor 1 to 6, waited 1:31. Passed by: car full (1), party won't split (1).
  Keep sweeping: the choir, party 4 (4 guests with 2 bags), from floor 1 to 6, waited 1:31. Passed by: car full (1), party won't split (1).
  Group by destination: the choir, party 4 (4 guests with 2 bags), from floor 1 to 6, waited 1:31. Passed by: car full (1), party won't split (1).

Parties too large for any car
  the choir, party 1 (5 guests with 3 bags) would need 8 spaces, and had to split into 3 + 2.
