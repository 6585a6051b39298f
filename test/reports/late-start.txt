Assignment rules over the week
Rule      Uncovered trips  Uncovered trip days  Chance all covered
tightest           1.2400               1.2400              31.00%  best
roomiest           1.2400               1.2400              31.00%  best
matching           1.2400               1.2400              31.00%  best
shortest           1.2400               1.2400              31.00%  best
  tightest: longest trip first, to the person with the fewest days left
  roomiest: longest trip first, to the person with the most days left
  matching: longest trip first, to an exact fit, or else the most days left
  shortest: shortest trip first, to the person with the fewest days left

Expected trips by day (rule: roomiest)
Day   Openings  Covered  Uncovered  Chance all covered
Mon     0.4000   0.4000     0.0000             100.00%
Tue     1.1000   0.4800     0.6200              50.00%
Wed     1.1000   0.4800     0.6200              50.00%
Thu     1.1000   1.1000     0.0000             100.00%
Fri     1.1000   1.1000     0.0000             100.00%
Sat     1.1000   1.1000     0.0000             100.00%
Sun     1.1000   1.1000     0.0000             100.00%
Week    7.0000   5.7600     1.2400              31.00%

Share of openings covered, by trip length
Day     1-day    3-day
Mon         -  100.00%
Tue    43.64%        -
Wed    43.64%        -
Thu   100.00%        -
Fri   100.00%        -
Sat   100.00%        -
Sun   100.00%        -
Week   81.21%  100.00%

Expected people free each morning, by days left
Day  1 left  2 left  3 left  4+ left   Total
Mon  0.0000  0.0000  0.0000   1.0000  1.0000
Tue  0.0000  0.0000  0.0000   0.6000  0.6000
Wed  0.0000  0.0000  0.6000   0.0000  0.6000
Thu  0.0000  1.0000  0.0000   2.0000  3.0000
Fri  1.0000  0.0000  0.0000   2.0000  3.0000
Sat  0.0000  0.0000  0.0000   3.0000  3.0000
Sun  0.0000  0.0000  1.0000   2.0000  3.0000

Chance each morning that somebody can take a trip
Day    1-day    3-day
Mon  100.00%  100.00%
Tue   60.00%   60.00%
Wed   60.00%   60.00%
Thu  100.00%  100.00%
Fri  100.00%  100.00%
Sat  100.00%  100.00%
Sun  100.00%  100.00%

One extra 3-day block (rule: roomiest)
Start  Uncovered trips  Uncovered trip days  Chance all covered
None            1.2400               1.2400              31.00%
Mon             0.2400               0.2400              79.60%  best
Tue             0.2400               0.2400              79.60%  best
Wed             0.7400               0.7400              47.60%
Thu             1.2400               1.2400              31.00%
Fri             1.2400               1.2400              31.00%
Sat             1.2400               1.2400              31.00%
Sun             1.2400               1.2400              31.00%
Start it on Mon: expected uncovered trips fall from 1.2400 to 0.2400.
