Assignment rules over the week
Rule      Uncovered trips  Uncovered trip days  Chance all covered
tightest           3.3660               5.7160               1.02%
roomiest           3.2860               5.9560               0.99%  best
matching           3.3660               5.7160               1.02%
shortest           3.3017               6.5349               1.01%
  tightest: longest trip first, to the person with the fewest days left
  roomiest: longest trip first, to the person with the most days left
  matching: longest trip first, to an exact fit, or else the most days left
  shortest: shortest trip first, to the person with the fewest days left

Expected trips by day (rule: roomiest)
Day   Openings  Covered  Uncovered  Chance all covered
Mon     0.7000   0.7000     0.0000             100.00%
Tue     0.7000   0.5400     0.1600              84.00%
Wed     0.7000   0.3000     0.4000              60.00%
Thu     2.5500   0.6840     1.8660               6.06%
Fri     1.8000   0.9400     0.8600              34.00%
Sat     0.3000   0.3000     0.0000             100.00%
Sun     0.3000   0.3000     0.0000             100.00%
Week    7.0500   3.7640     3.2860               0.99%

Share of openings covered, by trip length
Day     1-day  2-day    3-day
Mon   100.00%      -  100.00%
Tue   100.00%      -   60.00%
Wed   100.00%      -    0.00%
Thu    48.86%  0.00%    0.00%
Fri    38.57%      -  100.00%
Sat   100.00%      -        -
Sun   100.00%      -        -
Week   63.35%  0.00%   52.00%

Expected people free each morning, by days left
Day  1 left  2 left  3 left  4 left  5 left   Total
Mon  0.0000  0.0000  1.0000  1.0000  0.0000  2.0000
Tue  0.0000  1.0000  0.6000  0.0000  0.0000  1.6000
Wed  1.0000  0.3600  0.0000  0.0000  0.0000  1.3600
Thu  0.7600  0.0000  0.0000  0.0000  0.0000  0.7600
Fri  0.0000  0.0000  1.0000  0.0000  0.0000  1.0000
Sat  0.0000  0.6000  0.0000  0.0000  1.0000  1.6000
Sun  0.6000  0.0000  0.0000  1.0000  0.0000  1.6000

Chance each morning that somebody can take a trip
Day    1-day    2-day    3-day
Mon  100.00%  100.00%  100.00%
Tue  100.00%  100.00%   60.00%
Wed  100.00%   36.00%    0.00%
Thu   76.00%    0.00%    0.00%
Fri  100.00%  100.00%  100.00%
Sat  100.00%  100.00%  100.00%
Sun  100.00%  100.00%  100.00%

One extra 3-day block (rule: roomiest)
Start  Uncovered trips  Uncovered trip days  Chance all covered
None            3.2860               5.9560               0.99%
Mon             3.2860               5.9560               0.99%
Tue             2.6100               4.9600               2.45%
Wed             2.2476               3.6676               8.82%  best
Thu             2.2476               3.6676               8.82%  best
Fri             2.6260               5.2960               2.33%
Sat             3.2860               5.9560               0.99%
Sun             3.2860               5.9560               0.99%
Start it on Wed: expected uncovered trips fall from 3.2860 to 2.2476.
