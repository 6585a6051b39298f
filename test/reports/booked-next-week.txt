Assignment rules over the week
Rule      Uncovered trips  Uncovered trip days  Chance all covered
tightest           0.1250               0.1250              87.50%  best
roomiest           0.1250               0.1250              87.50%  best
matching           0.1250               0.1250              87.50%  best
shortest           0.1250               0.1250              87.50%  best
  tightest: longest trip first, to the person with the fewest days left
  roomiest: longest trip first, to the person with the most days left
  matching: longest trip first, to an exact fit, or else the most days left
  shortest: shortest trip first, to the person with the fewest days left

Expected trips by day (rule: tightest)
Day   Openings  Covered  Uncovered  Chance all covered
Mon     0.0000   0.0000     0.0000             100.00%
Tue     0.0000   0.0000     0.0000             100.00%
Wed     0.0000   0.0000     0.0000             100.00%
Thu     0.0000   0.0000     0.0000             100.00%
Fri     0.0000   0.0000     0.0000             100.00%
Sat     1.0000   1.0000     0.0000             100.00%
Sun     0.5000   0.3750     0.1250              87.50%
Week    1.5000   1.3750     0.1250              87.50%

Share of openings covered, by trip length
Day    1-day    2-day
Mon        -        -
Tue        -        -
Wed        -        -
Thu        -        -
Fri        -        -
Sat        -  100.00%
Sun   75.00%        -
Week  75.00%  100.00%

Expected people free each morning, by days left
Day  1 left  2 left  3 left  4 left   Total
Mon  0.0000  0.0000  0.0000  0.0000  0.0000
Tue  0.0000  0.0000  0.0000  0.0000  0.0000
Wed  0.0000  0.0000  0.0000  0.0000  0.0000
Thu  0.0000  0.0000  0.0000  0.0000  0.0000
Fri  0.0000  0.0000  0.0000  1.0000  1.0000
Sat  0.0000  1.0000  1.0000  0.0000  2.0000
Sun  0.2500  0.7500  0.0000  0.0000  1.0000

Chance each morning that somebody can take a trip
Day    1-day    2-day
Mon    0.00%    0.00%
Tue    0.00%    0.00%
Wed    0.00%    0.00%
Thu    0.00%    0.00%
Fri  100.00%  100.00%
Sat  100.00%  100.00%
Sun   75.00%   75.00%

One extra 5-day block (rule: tightest)
Start  Uncovered trips  Uncovered trip days  Chance all covered
None            0.1250               0.1250              87.50%
Mon             0.1250               0.1250              87.50%
Tue             0.1250               0.1250              87.50%
Wed             0.0000               0.0000             100.00%  best
Thu             0.0000               0.0000             100.00%  best
Fri             0.0000               0.0000             100.00%  best
Sat             0.0000               0.0000             100.00%  best
Sun             0.0000               0.0000             100.00%  best
Start it on Wed: expected uncovered trips fall from 0.1250 to 0.0000.
