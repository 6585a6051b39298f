Assignment rules over the week
Rule      Uncovered trips  Uncovered trip days  Chance all covered
tightest           0.9500               1.4500              30.00%  best
roomiest           0.9500               1.4500              30.00%  best
matching           0.9500               1.4500              30.00%  best
shortest           0.9500               1.4500              30.00%  best
  tightest: longest trip first, to the person with the fewest days left
  roomiest: longest trip first, to the person with the most days left
  matching: longest trip first, to an exact fit, or else the most days left
  shortest: shortest trip first, to the person with the fewest days left

Expected trips by day (rule: tightest)
Day   Openings  Covered  Uncovered  Chance all covered
Mon     0.2500   0.0000     0.2500              75.00%
Tue     0.0000   0.0000     0.0000             100.00%
Wed     0.5000   0.0000     0.5000              50.00%
Thu     0.2000   0.0000     0.2000              80.00%
Fri     0.0000   0.0000     0.0000             100.00%
Sat     0.0000   0.0000     0.0000             100.00%
Sun     0.0000   0.0000     0.0000             100.00%
Week    0.9500   0.0000     0.9500              30.00%

Share of openings covered, by trip length
Day   1-day  2-day
Mon   0.00%      -
Tue       -      -
Wed       -  0.00%
Thu   0.00%      -
Fri       -      -
Sat       -      -
Sun       -      -
Week  0.00%  0.00%

Expected people free each morning, by days left
Day   Total
Mon  0.0000
Tue  0.0000
Wed  0.0000
Thu  0.0000
Fri  0.0000
Sat  0.0000
Sun  0.0000

Chance each morning that somebody can take a trip
Day  1-day  2-day
Mon  0.00%  0.00%
Tue  0.00%  0.00%
Wed  0.00%  0.00%
Thu  0.00%  0.00%
Fri  0.00%  0.00%
Sat  0.00%  0.00%
Sun  0.00%  0.00%

One extra 2-day block (rule: tightest)
Start  Uncovered trips  Uncovered trip days  Chance all covered
None            0.9500               1.4500              30.00%
Mon             0.7000               1.2000              40.00%
Tue             0.9500               1.4500              30.00%
Wed             0.3500               0.3500              67.50%  best
Thu             0.7500               1.2500              37.50%
Fri             0.9500               1.4500              30.00%
Sat             0.9500               1.4500              30.00%
Sun             0.9500               1.4500              30.00%
Start it on Wed: expected uncovered trips fall from 0.9500 to 0.3500.
