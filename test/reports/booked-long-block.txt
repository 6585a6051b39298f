Assignment rules over the week
Rule      Uncovered trips  Uncovered trip days  Chance all covered
tightest           1.5500               1.8000              17.64%
roomiest           1.5500               1.8000              17.64%
matching           1.5500               1.8000              17.64%
shortest           1.4100               1.9000              17.64%  best
  tightest: longest trip first, to the person with the fewest days left
  roomiest: longest trip first, to the person with the most days left
  matching: longest trip first, to an exact fit, or else the most days left
  shortest: shortest trip first, to the person with the fewest days left

Expected trips by day (rule: matching)
Day   Openings  Covered  Uncovered  Chance all covered
Mon     0.4000   0.4000     0.0000             100.00%
Tue     0.4000   0.4000     0.0000             100.00%
Wed     0.4000   0.4000     0.0000             100.00%
Thu     0.4000   0.0000     0.4000              60.00%
Fri     0.4000   0.0000     0.4000              60.00%
Sat     0.9000   0.7000     0.2000              80.00%
Sun     0.9000   0.3500     0.5500              55.00%
Week    3.8000   2.2500     1.5500              17.64%

Share of openings covered, by trip length
Day     1-day    2-day
Mon   100.00%        -
Tue   100.00%        -
Wed   100.00%        -
Thu     0.00%        -
Fri     0.00%        -
Sat    50.00%  100.00%
Sun    25.00%   50.00%
Week   53.57%   75.00%

Expected people free each morning, by days left
Day  1 left  2 left  3+ left   Total
Mon  1.0000  0.0000   1.0000  2.0000
Tue  0.0000  1.0000   0.0000  1.0000
Wed  1.0000  0.0000   0.0000  1.0000
Thu  0.0000  0.0000   0.0000  0.0000
Fri  0.0000  0.0000   0.0000  0.0000
Sat  0.0000  0.0000   1.0000  1.0000
Sun  0.0000  0.0000   0.5000  0.5000

Chance each morning that somebody can take a trip
Day    1-day    2-day
Mon  100.00%  100.00%
Tue  100.00%  100.00%
Wed  100.00%    0.00%
Thu    0.00%    0.00%
Fri    0.00%    0.00%
Sat  100.00%  100.00%
Sun   50.00%   50.00%

One extra 10-day block (rule: matching)
Start  Uncovered trips  Uncovered trip days  Chance all covered
None            1.5500               1.8000              17.64%
Mon             0.1000               0.1000              90.00%  best
Tue             0.1000               0.1000              90.00%  best
Wed             0.1000               0.1000              90.00%  best
Thu             0.1000               0.1000              90.00%  best
Fri             0.5000               0.5000              54.00%
Sat             0.9000               0.9000              32.40%
Sun             1.1000               1.1000              26.64%
Start it on Mon: expected uncovered trips fall from 1.5500 to 0.1000.
