Assignment rules over the week
Rule      Uncovered trips  Uncovered trip days  Chance all covered
tightest           0.6406               1.2813              45.31%
roomiest           0.6797               1.3594              42.97%
matching           0.6016               1.2031              47.66%  best
shortest           0.6406               1.2813              45.31%
  tightest: longest trip first, to the person with the fewest days left
  roomiest: longest trip first, to the person with the most days left
  matching: longest trip first, to an exact fit, or else the most days left
  shortest: shortest trip first, to the person with the fewest days left

Expected trips by day (rule: matching)
Day   Openings  Covered  Uncovered  Chance all covered
Mon     0.5000   0.5000     0.0000             100.00%
Tue     0.5000   0.5000     0.0000             100.00%
Wed     0.5000   0.5000     0.0000             100.00%
Thu     0.5000   0.4375     0.0625              93.75%
Fri     0.5000   0.2812     0.2188              78.13%
Sat     0.5000   0.3594     0.1406              85.94%
Sun     0.5000   0.3203     0.1797              82.03%
Week    3.5000   2.8984     0.6016              47.66%

Share of openings covered, by trip length
Day     2-day  4-day
Mon   100.00%      -
Tue   100.00%      -
Wed   100.00%      -
Thu    87.50%      -
Fri    56.25%      -
Sat    71.88%      -
Sun    64.06%      -
Week   82.81%      -

Expected people free each morning, by days left
Day  1 left  2 left  3 left  4 left  5+ left   Total
Mon  0.0000  0.0000  0.0000  0.0000   1.0000  1.0000
Tue  0.0000  0.0000  1.0000  0.0000   0.5000  1.5000
Wed  0.0000  0.7500  0.0000  0.0000   0.7500  1.5000
Thu  0.6250  0.0000  0.0000  0.0000   0.8750  1.5000
Fri  0.0000  0.0000  0.0000  0.0000   0.5625  0.5625
Sat  0.0000  0.0000  0.0000  0.7188   0.0000  0.7188
Sun  0.0000  0.0000  0.6406  0.0000   0.0000  0.6406

Chance each morning that somebody can take a trip
Day    2-day    4-day
Mon  100.00%  100.00%
Tue  100.00%   50.00%
Wed  100.00%   75.00%
Thu   87.50%   87.50%
Fri   56.25%   56.25%
Sat   71.88%   71.88%
Sun   64.06%    0.00%

One extra 9-day block (rule: matching)
Start  Uncovered trips  Uncovered trip days  Chance all covered
None            0.6016               1.2031              47.66%
Mon             0.0000               0.0000             100.00%  best
Tue             0.0000               0.0000             100.00%  best
Wed             0.0000               0.0000             100.00%  best
Thu             0.0000               0.0000             100.00%  best
Fri             0.0625               0.1250              93.75%
Sat             0.2813               0.5625              71.88%
Sun             0.4219               0.8438              59.38%
Start it on Mon: expected uncovered trips fall from 0.6016 to 0.0000.
