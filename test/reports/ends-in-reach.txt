Assignment rules over the week
Rule      Uncovered trips  Uncovered trip days  Chance all covered
tightest              1/3                  1/3                 3/4
roomiest              1/3                  1/3                 3/4
matching              1/3                  1/3                 3/4
shortest             7/24                55/72                 3/4  best
  tightest: longest trip first, to the person with the fewest days left
  roomiest: longest trip first, to the person with the most days left
  matching: longest trip first, to an exact fit, or else the most days left
  shortest: shortest trip first, to the person with the fewest days left

Expected trips by day (rule: matching)
Day   Openings  Covered  Uncovered  Chance all covered
Mon          0        0          0                   1
Tue          0        0          0                   1
Wed          0        0          0                   1
Thu          0        0          0                   1
Fri        1/2      1/2          0                   1
Sat        3/2    17/12       1/12               11/12
Sun        3/2      5/4        1/4               19/24
Week       7/2     19/6        1/3                 3/4

Share of openings covered, by trip length
Day   1-day  3-day
Mon       -      -
Tue       -      -
Wed       -      -
Thu       -      -
Fri       -      1
Sat   11/12      1
Sun     3/4      1
Week    5/6      1

Expected people free each morning, by days left
Day  3 left  4+ left  Total
Mon       0        2      2
Tue       0        2      2
Wed       0        3      3
Thu       0        3      3
Fri       0        3      3
Sat       0      5/2    5/2
Sun       1        1      2

Chance each morning that somebody can take a trip
Day  1-day  3-day
Mon      1      1
Tue      1      1
Wed      1      1
Thu      1      1
Fri      1      1
Sat      1      1
Sun      1      1

One extra 17-day block (rule: matching)
Start  Uncovered trips  Uncovered trip days  Chance all covered
None               1/3                  1/3                 3/4
Mon               1/24                 1/24               23/24  best
Tue               1/24                 1/24               23/24  best
Wed               1/24                 1/24               23/24  best
Thu               1/24                 1/24               23/24  best
Fri               1/24                 1/24               23/24  best
Sat               1/24                 1/24               23/24  best
Sun                1/8                  1/8                 8/9
Start it on Mon: expected uncovered trips fall from 1/3 to 1/24.
