# The same evening as in grand-meridian.txt, but those who arrive leave their bags with the porters.
hotel The Grand Meridian
floors 9
times travel 2 open 2 hold 2 close 3 guest 1 bag 0.5

car 10
car 10 floor 5
car 14 floor 8
service 14 floor 3
porters 4 trolley 6 load 3 drop 10

guests 1 at 0:00 from 6 to 1 named Dr. Lindqvist
guests 2 at 0:04 to 4 bags 1 named a sales rep
bus 46 at 0:15 over 0:40 checked 38 parties 3 seed 3 named Alpine Tours

party 6 at 0:28 to 7 checked 6 named the Okafors
party 2 at 0:35 from 8 to 1 named the honeymooners
guests 3 at 0:50 from 4 to 1 bags 3 named a guest checking out
party 12 at 1:05 to 5 checked 6 named the Bergen Youth Choir
guests 1 at 1:10 from 3 to 9 named a swimmer
party 4 at 1:25 from 7 to 2 named the bridge club
guests 1 at 1:40 from 2 to 6 bags 3 named room service
party 3 at 2:00 from 9 to 1 bags 2 named the Tanakas
guests 2 at 2:30 from 5 to 1 named a late diner
