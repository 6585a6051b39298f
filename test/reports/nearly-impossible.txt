Assignment rules over the week
Rule      Uncovered trips  Uncovered trip days  Chance all covered
tightest           1.0000               1.0000              <0.01%  best
roomiest           1.0000               1.0000              <0.01%  best
matching           1.0000               1.0000              <0.01%  best
shortest           1.0000               1.0000              <0.01%  best
  tightest: longest trip first, to the person with the fewest days left
  roomiest: longest trip first, to the person with the most days left
  matching: longest trip first, to an exact fit, or else the most days left
  shortest: shortest trip first, to the person with the fewest days left

Expected trips by day (rule: shortest)
Day   Openings  Covered  Uncovered  Chance all covered
Mon     2.0000   1.0000     1.0000              <0.01%
Tue     0.0000   0.0000     0.0000             100.00%
Wed     0.0000   0.0000     0.0000             100.00%
Thu     0.0000   0.0000     0.0000             100.00%
Fri     0.0000   0.0000     0.0000             100.00%
Sat     0.0000   0.0000     0.0000             100.00%
Sun     0.0000   0.0000     0.0000             100.00%
Week    2.0000   1.0000     1.0000              <0.01%

Share of openings covered, by trip length
Day    1-day  3-day
Mon   50.00%      -
Tue        -      -
Wed        -      -
Thu        -      -
Fri        -      -
Sat        -      -
Sun        -      -
Week  50.00%      -

Expected people free each morning, by days left
Day  1 left  2 left   Total
Mon  0.0000  1.0000  1.0000
Tue  1.0000  0.0000  1.0000
Wed  0.0000  0.0000  0.0000
Thu  0.0000  0.0000  0.0000
Fri  0.0000  0.0000  0.0000
Sat  0.0000  0.0000  0.0000
Sun  0.0000  0.0000  0.0000

Chance each morning that somebody can take a trip
Day    1-day  3-day
Mon  100.00%  0.00%
Tue  100.00%  0.00%
Wed    0.00%  0.00%
Thu    0.00%  0.00%
Fri    0.00%  0.00%
Sat    0.00%  0.00%
Sun    0.00%  0.00%

One extra 3-day block (rule: shortest)
Start  Uncovered trips  Uncovered trip days  Chance all covered
None            1.0000               1.0000              <0.01%
Mon             0.0000               0.0000             100.00%  best
Tue             1.0000               1.0000              <0.01%
Wed             1.0000               1.0000              <0.01%
Thu             1.0000               1.0000              <0.01%
Fri             1.0000               1.0000              <0.01%
Sat             1.0000               1.0000              <0.01%
Sun             1.0000               1.0000              <0.01%
Start it on Mon: expected uncovered trips fall from 1.0000 to 0.0000.
