Assignment rules over the week
Rule      Uncovered trips  Uncovered trip days  Chance all covered
tightest           0.8047               1.6094              36.72%
roomiest           0.8047               1.6094              36.72%
matching           0.7188               1.4375              40.63%  best
shortest           0.8047               1.6094              36.72%
  tightest: longest trip first, to the person with the fewest days left
  roomiest: longest trip first, to the person with the most days left
  matching: longest trip first, to an exact fit, or else the most days left
  shortest: shortest trip first, to the person with the fewest days left

Expected trips by day (rule: matching)
Day   Openings  Covered  Uncovered  Chance all covered
Mon     0.5000   0.5000     0.0000             100.00%
Tue     0.5000   0.5000     0.0000             100.00%
Wed     0.5000   0.5000     0.0000             100.00%
Thu     0.5000   0.2500     0.2500              75.00%
Fri     0.5000   0.3750     0.1250              87.50%
Sat     0.5000   0.3125     0.1875              81.25%
Sun     0.5000   0.3437     0.1563              84.38%
Week    3.5000   2.7812     0.7188              40.63%

Share of openings covered, by trip length
Day     2-day
Mon   100.00%
Tue   100.00%
Wed   100.00%
Thu    50.00%
Fri    75.00%
Sat    62.50%
Sun    68.75%
Week   79.46%

Expected people free each morning, by days left
Day  1 left  2 left  3+ left   Total
Mon  0.0000  0.0000   2.0000  2.0000
Tue  0.0000  1.0000   0.5000  1.5000
Wed  0.5000  0.0000   1.0000  1.5000
Thu  0.0000  0.0000   0.5000  0.5000
Fri  0.0000  0.0000   0.7500  0.7500
Sat  0.0000  0.0000   0.6250  0.6250
Sun  0.0000  0.6875   0.0000  0.6875

Chance each morning that somebody can take a trip
Day    2-day
Mon  100.00%
Tue  100.00%
Wed  100.00%
Thu   50.00%
Fri   75.00%
Sat   62.50%
Sun   68.75%

One extra 8-day block (rule: matching)
Start  Uncovered trips  Uncovered trip days  Chance all covered
None            0.7188               1.4375              40.63%
Mon             0.0000               0.0000             100.00%  best
Tue             0.0000               0.0000             100.00%  best
Wed             0.0000               0.0000             100.00%  best
Thu             0.0000               0.0000             100.00%  best
Fri             0.2500               0.5000              75.00%
Sat             0.3750               0.7500              62.50%
Sun             0.5625               1.1250              50.00%
Start it on Mon: expected uncovered trips fall from 0.7188 to 0.0000.
