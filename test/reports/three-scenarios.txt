Assignment rules over the week
Rule      Uncovered trips  Uncovered trip days  Chance all covered
tightest            11/16                 11/8                 5/8  best
roomiest            11/16                 11/8                 5/8  best
matching            11/16                 11/8                 5/8  best
shortest            11/16                 11/8                 5/8  best
  tightest: longest trip first, to the person with the fewest days left
  roomiest: longest trip first, to the person with the most days left
  matching: longest trip first, to an exact fit, or else the most days left
  shortest: shortest trip first, to the person with the fewest days left

Expected trips by day (rule: roomiest)
Day   Openings  Covered  Uncovered  Chance all covered
Mon        5/6      5/6          0                   1
Tue        7/8    13/24        1/3                 3/4
Wed        7/8    25/48      17/48               35/48
Thu          0        0          0                   1
Fri          0        0          0                   1
Sat          0        0          0                   1
Sun          0        0          0                   1
Week     31/12    91/48      11/16                 5/8

Share of openings covered, by trip length
Day   2-day  3-day
Mon       1      1
Tue   13/21      -
Wed   25/42      -
Thu       -      -
Fri       -      -
Sat       -      -
Sun       -      -
Week  25/36      1

Expected people free each morning, by days left
Day  1 left  2 left  3 left  4 left  Total
Mon       0       0       0       2      2
Tue       0       0     7/6       0    7/6
Wed       0     9/8       0       0    9/8
Thu   71/48       0       0       0  71/48
Fri       0       0       0       0      0
Sat       0       0       0       0      0
Sun       0       0       0       0      0

Chance each morning that somebody can take a trip
Day  2-day  3-day
Mon      1      1
Tue    5/6    5/6
Wed    5/6      0
Thu      0      0
Fri      0      0
Sat      0      0
Sun      0      0

One extra 1-day block (rule: roomiest)
Start  Uncovered trips  Uncovered trip days  Chance all covered
None             11/16                 11/8                 5/8
Mon              11/16                 11/8                 5/8
Tue              11/16                 11/8                 5/8
Wed              11/16                 11/8                 5/8
Thu              11/16                 11/8                 5/8
Fri              11/16                 11/8                 5/8
Sat              11/16                 11/8                 5/8
Sun              11/16                 11/8                 5/8
No start leaves fewer trips uncovered.

By scenario (rule: roomiest)
Scenario  Chance  Openings  Uncovered trips  Uncovered trip days  Chance all covered  With extra block
storm        1/6         3            13/16                 13/8                7/16                 -
calm         1/2       3/2                0                    0                   1                 -
flu-2        1/3         4            53/32                53/16                5/32                 -
All            1     31/12            11/16                 11/8                 5/8                 -
