Assignment rules over the week
Rule      Uncovered trips  Uncovered trip days  Chance all covered
tightest           0.5000               2.5000              60.94%  best
roomiest           0.5000               2.5000              60.94%  best
matching           0.5000               2.5000              60.94%  best
shortest           0.5000               2.5000              60.94%  best
  tightest: longest trip first, to the person with the fewest days left
  roomiest: longest trip first, to the person with the most days left
  matching: longest trip first, to an exact fit, or else the most days left
  shortest: shortest trip first, to the person with the fewest days left

Expected trips by day (rule: tightest)
Day   Openings  Covered  Uncovered  Chance all covered
Mon     0.2500   0.2500     0.0000             100.00%
Tue     0.2500   0.0000     0.2500              75.00%
Wed     0.5000   0.5000     0.0000             100.00%
Thu     0.5000   0.5000     0.0000             100.00%
Fri     0.5000   0.5000     0.0000             100.00%
Sat     0.5000   0.3750     0.1250              87.50%
Sun     0.5000   0.3750     0.1250              87.50%
Week    3.0000   2.5000     0.5000              60.94%

Share of openings covered, by trip length
Day     1-day    9-day
Mon         -  100.00%
Tue         -    0.00%
Wed   100.00%        -
Thu   100.00%        -
Fri   100.00%        -
Sat    75.00%        -
Sun    75.00%        -
Week   90.00%   50.00%

Expected people free each morning, by days left
Day  1 left  2 left  3 left  4 left  5 left  6 left  7 left  8 left  9 left   Total
Mon  0.0000  0.0000  0.0000  0.0000  0.0000  0.0000  0.0000  0.0000  1.0000  1.0000
Tue  0.0000  0.0000  0.0000  1.0000  0.0000  0.0000  0.0000  0.7500  0.0000  1.7500
Wed  0.0000  0.0000  1.0000  0.0000  0.0000  0.0000  0.7500  0.0000  0.0000  1.7500
Thu  0.0000  1.0000  0.0000  0.0000  0.0000  0.7500  0.0000  0.0000  0.0000  1.7500
Fri  1.0000  0.0000  0.0000  0.0000  0.7500  0.0000  0.0000  0.0000  0.0000  1.7500
Sat  0.0000  0.0000  0.0000  0.7500  0.0000  0.0000  0.0000  0.0000  0.0000  0.7500
Sun  0.0000  0.0000  0.7500  0.0000  0.0000  0.0000  0.0000  0.0000  0.0000  0.7500

Chance each morning that somebody can take a trip
Day    1-day    9-day
Mon  100.00%  100.00%
Tue  100.00%    0.00%
Wed  100.00%    0.00%
Thu  100.00%    0.00%
Fri  100.00%    0.00%
Sat   75.00%    0.00%
Sun   75.00%    0.00%

One extra 9-day block (rule: tightest)
Start  Uncovered trips  Uncovered trip days  Chance all covered
None            0.5000               2.5000              60.94%
Mon             0.2500               2.2500              75.00%
Tue             0.0625               0.0625              95.31%  best
Wed             0.2500               2.2500              75.00%
Thu             0.2500               2.2500              75.00%
Fri             0.2500               2.2500              75.00%
Sat             0.2500               2.2500              75.00%
Sun             0.3750               2.3750              65.63%
Start it on Tue: expected uncovered trips fall from 0.5000 to 0.0625.
