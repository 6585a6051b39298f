Assignment rules over the week
Rule      Uncovered trips  Uncovered trip days  Chance all covered
tightest           1.1406               2.2813              22.66%
roomiest           1.1406               2.2813              22.66%
matching           1.0625               2.1250              25.00%  best
shortest           1.1406               2.2813              22.66%
  tightest: longest trip first, to the person with the fewest days left
  roomiest: longest trip first, to the person with the most days left
  matching: longest trip first, to an exact fit, or else the most days left
  shortest: shortest trip first, to the person with the fewest days left

Expected trips by day (rule: matching)
Day   Openings  Covered  Uncovered  Chance all covered
Mon     0.5000   0.5000     0.0000             100.00%
Tue     0.5000   0.5000     0.0000             100.00%
Wed     0.5000   0.5000     0.0000             100.00%
Thu     0.5000   0.2500     0.2500              75.00%
Fri     0.5000   0.3750     0.1250              87.50%
Sat     0.5000   0.3125     0.1875              81.25%
Sun     0.5000   0.0000     0.5000              50.00%
Week    3.5000   2.4375     1.0625              25.00%

Share of openings covered, by trip length
Day     2-day
Mon   100.00%
Tue   100.00%
Wed   100.00%
Thu    50.00%
Fri    75.00%
Sat    62.50%
Sun     0.00%
Week   69.64%

Expected people free each morning, by days left
Day  1 left  2 left  3 left  4 left  5 left  6 left  7 left   Total
Mon  0.0000  0.0000  1.0000  0.0000  0.0000  0.0000  1.0000  2.0000
Tue  0.0000  1.0000  0.0000  0.0000  0.0000  0.5000  0.0000  1.5000
Wed  0.5000  0.0000  0.0000  0.0000  1.0000  0.0000  0.0000  1.5000
Thu  0.0000  0.0000  0.0000  0.5000  0.0000  0.0000  0.0000  0.5000
Fri  0.0000  0.0000  0.7500  0.0000  0.0000  0.0000  0.0000  0.7500
Sat  0.0000  0.6250  0.0000  0.0000  0.0000  0.0000  0.0000  0.6250
Sun  0.6875  0.0000  0.0000  0.0000  0.0000  0.0000  0.0000  0.6875

Chance each morning that somebody can take a trip
Day    2-day
Mon  100.00%
Tue  100.00%
Wed  100.00%
Thu   50.00%
Fri   75.00%
Sat   62.50%
Sun    0.00%

One extra 12-day block (rule: matching)
Start  Uncovered trips  Uncovered trip days  Chance all covered
None            1.0625               2.1250              25.00%
Mon             0.0313               0.0625              96.88%  best
Tue             0.0313               0.0625              96.88%  best
Wed             0.0313               0.0625              96.88%  best
Thu             0.0625               0.1250              93.75%
Fri             0.2500               0.5000              75.00%
Sat             0.4688               0.9375              56.25%
Sun             0.5625               1.1250              50.00%
Start it on Mon: expected uncovered trips fall from 1.0625 to 0.0313.
