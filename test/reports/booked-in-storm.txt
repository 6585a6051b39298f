Assignment rules over the week
Rule      Uncovered trips  Uncovered trip days  Chance all covered
tightest           0.2263               0.3513              83.45%
roomiest           0.2263               0.3513              83.45%
matching           0.2263               0.3513              83.45%
shortest           0.2161               0.4323              83.45%  best
  tightest: longest trip first, to the person with the fewest days left
  roomiest: longest trip first, to the person with the most days left
  matching: longest trip first, to an exact fit, or else the most days left
  shortest: shortest trip first, to the person with the fewest days left

Expected trips by day (rule: shortest)
Day   Openings  Covered  Uncovered  Chance all covered
Mon     0.3000   0.3000     0.0000             100.00%
Tue     0.3000   0.3000     0.0000             100.00%
Wed     0.3000   0.3000     0.0000             100.00%
Thu     0.6500   0.4575     0.1925              84.50%
Fri     0.6500   0.6264     0.0236              97.64%
Sat     0.3000   0.3000     0.0000             100.00%
Sun     0.3000   0.3000     0.0000             100.00%
Week    2.8000   2.5839     0.2161              83.45%

Share of openings covered, by trip length
Day     1-day   2-day
Mon   100.00%       -
Tue   100.00%       -
Wed   100.00%       -
Thu   100.00%  45.00%
Fri   100.00%  93.25%
Sat   100.00%       -
Sun   100.00%       -
Week  100.00%  69.13%

Expected people free each morning, by days left
Day  1 left  2 left  3 left  4 left   Total
Mon  0.0000  0.0000  1.0000  0.0000  1.0000
Tue  0.0000  1.0000  0.0000  0.0000  1.0000
Wed  1.0000  0.0000  0.0000  1.0000  2.0000
Thu  0.0000  0.0000  1.0000  0.0000  1.0000
Fri  0.0000  0.8425  2.0000  0.0000  2.8425
Sat  0.9417  1.7319  0.0000  0.0000  2.6736
Sun  2.0000  0.0000  0.0000  0.0000  2.0000

Chance each morning that somebody can take a trip
Day    1-day    2-day
Mon  100.00%  100.00%
Tue  100.00%  100.00%
Wed  100.00%  100.00%
Thu  100.00%  100.00%
Fri  100.00%  100.00%
Sat  100.00%   93.10%
Sun  100.00%    0.00%

One extra 3-day block (rule: shortest)
Start  Uncovered trips  Uncovered trip days  Chance all covered
None            0.2161               0.4323              83.45%
Mon             0.2161               0.4323              83.45%
Tue             0.1588               0.3175              86.00%
Wed             0.0506               0.1013              94.94%  best
Thu             0.0506               0.1013              94.94%  best
Fri             0.1925               0.3850              84.50%
Sat             0.2161               0.4323              83.45%
Sun             0.2161               0.4323              83.45%
Start it on Wed: expected uncovered trips fall from 0.2161 to 0.0506.

By scenario (rule: shortest)
Scenario   Chance  Openings  Uncovered trips  Uncovered trip days  Chance all covered  With extra block
calm       75.00%    2.1000           0.0000               0.0000             100.00%            0.0000
storm      25.00%    4.9000           0.8645               1.7290              33.80%            0.2025
All       100.00%    2.8000           0.2161               0.4323              83.45%            0.0506
