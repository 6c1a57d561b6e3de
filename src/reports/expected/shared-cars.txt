The hotel: 6 floors, 2 cars, 17 guests with 3 bags
2 porters, 10 checked bags, 0 service cars

                         Nearest car  Keep sweeping  Group by destination
Typical wait                    0:10           0:08                  0:08
9 in 10 wait at most            1:33           1:12                  1:12
Worst wait                      1:33           1:12                  1:12
Typical wait and ride           0:33           0:36                  0:36
Worst wait and ride             1:56           1:35                  1:35
Last guest delivered at         2:10           2:02                  2:02

Guests passed by                   8              7                     7
  going the other way              3              3                     3
  car full                         5              4                     4
  no room for bags                 0              0                     0
  party won't split                3              5                     5
  doors closing                    0              0                     0
  not their car                    0              0                     0

Typical wait for a bag          1:56           1:54                  1:54
Worst wait for a bag            2:59           2:59                  2:59
Last bag delivered at           3:09           3:09                  3:09

Who waited longest
  Nearest car: the Okafors (3 guests with 2 bags), from floor 1 to 5, waited 1:33. Passed by: car full (1), party won't split (2).
  Keep sweeping: the Okafors (3 guests with 2 bags), from floor 1 to 5, waited 1:12. Passed by: car full (1), party won't split (2).
  Group by destination: the Okafors (3 guests with 2 bags), from floor 1 to 5, waited 1:12. Passed by: car full (1), party won't split (2).

Parties too large for any car
  the choir (7 guests with 1 bag) would need 8 spaces, and had to split into 5 + 2.
