The hotel: 6 floors, 2 cars, 17 guests with 3 bags
2 porters, 10 checked bags, 1 service car

                         Nearest car  Keep sweeping  Group by destination
Typical wait                    0:10           0:08                  0:08
9 in 10 wait at most            0:33           0:33                  0:33
Worst wait                      0:33           0:33                  0:33
Typical wait and ride           0:32           0:32                  0:32
Worst wait and ride             0:56           0:56                  0:56
Last guest delivered at         1:42           1:42                  1:42

Guests passed by                   8              7                     7
  going the other way              3              3                     3
  car full                         5              4                     4
  no room for bags                 0              0                     0
  party won't split                0              0                     0
  doors closing                    0              0                     0
  not their car                    0              0                     0

Typical wait for a bag          1:07           1:07                  1:07
Worst wait for a bag            2:55           2:55                  2:55
Last bag delivered at           3:05           3:05                  3:05

Who waited longest
  Nearest car: the Okafors (3 guests with 2 bags), from floor 1 to 5, waited 0:33. Passed by: car full (1).
  Keep sweeping: the Okafors (3 guests with 2 bags), from floor 1 to 5, waited 0:33. Passed by: car full (1).
  Group by destination: the Okafors (3 guests with 2 bags), from floor 1 to 5, waited 0:33. Passed by: car full (1).

Parties too large for any car
  the choir (7 guests with 1 bag) would need 8 spaces, and had to split into 5 + 2.
