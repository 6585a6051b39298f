Assignment rules over the week
Rule      Uncovered trips  Uncovered trip days  Chance all covered
tightest              7/4                  7/4                3/16  best
roomiest              7/4                  7/4                3/16  best
matching              7/4                  7/4                3/16  best
shortest              7/4                  7/4                3/16  best
  tightest: longest trip first, to the person with the fewest days left
  roomiest: longest trip first, to the person with the most days left
  matching: longest trip first, to an exact fit, or else the most days left
  shortest: shortest trip first, to the person with the fewest days left

Expected trips by day (rule: roomiest)
Day   Openings  Covered  Uncovered  Chance all covered
Mon        3/4        0        3/4                 1/2
Tue        3/4      1/2        1/4                 3/4
Wed        5/4      5/4          0                   1
Thu        3/4      3/4          0                   1
Fri        3/4      3/4          0                   1
Sat        3/4        0        3/4                 1/2
Sun        3/4      3/4          0                   1
Week      23/4        4        7/4                3/16

Share of openings covered, by trip length
Day   1-day  2-day
Mon       0      -
Tue     2/3      -
Wed       1      1
Thu       1      -
Fri       1      -
Sat       0      -
Sun       1      -
Week    2/3      1

Expected people free each morning, by days left
Day  1 left  2 left  3 left  4 left  Total
Mon       0       0       0       0      0
Tue       0       0       0       1      1
Wed       0       0       3       0      3
Thu       0     5/2       0       0    5/2
Fri       3       0       0       0      3
Sat       0       0       0       0      0
Sun       2       0       0       0      2

Chance each morning that somebody can take a trip
Day  1-day  2-day
Mon      0      0
Tue      1      1
Wed      1      1
Thu      1      1
Fri      1      0
Sat      0      0
Sun      1      0

One extra 7-day block (rule: roomiest)
Start  Uncovered trips  Uncovered trip days  Chance all covered
None               7/4                  7/4                3/16
Mon                1/2                  1/2                9/16  best
Tue                  1                    1                 3/8
Wed                5/4                  5/4                9/32
Thu                5/4                  5/4                9/32
Fri                5/4                  5/4                9/32
Sat                5/4                  5/4                9/32
Sun                7/4                  7/4                3/16
Start it on Mon: expected uncovered trips fall from 7/4 to 1/2.
