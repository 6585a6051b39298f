Assignment rules over the week
Rule      Uncovered trips  Uncovered trip days  Chance all covered
tightest           0.6250               0.6250              43.75%  best
roomiest           0.6250               0.6250              43.75%  best
matching           0.6250               0.6250              43.75%  best
shortest           0.6250               0.6250              43.75%  best
  tightest: longest trip first, to the person with the fewest days left
  roomiest: longest trip first, to the person with the most days left
  matching: longest trip first, to an exact fit, or else the most days left
  shortest: shortest trip first, to the person with the fewest days left

Expected trips by day (rule: tightest)
Day   Openings  Covered  Uncovered  Chance all covered
Mon     0.5000   0.0000     0.5000              50.00%
Tue     0.0000   0.0000     0.0000             100.00%
Wed     0.0000   0.0000     0.0000             100.00%
Thu     0.0000   0.0000     0.0000             100.00%
Fri     0.0000   0.0000     0.0000             100.00%
Sat     0.2500   0.2500     0.0000             100.00%
Sun     0.5000   0.3750     0.1250              87.50%
Week    1.2500   0.6250     0.6250              43.75%

Share of openings covered, by trip length
Day    1-day    2-day
Mon    0.00%        -
Tue        -        -
Wed        -        -
Thu        -        -
Fri        -        -
Sat        -  100.00%
Sun   75.00%        -
Week  37.50%  100.00%

Expected people free each morning, by days left
Day  2 left  3+ left   Total
Mon  0.0000   0.0000  0.0000
Tue  0.0000   0.0000  0.0000
Wed  0.0000   0.0000  0.0000
Thu  0.0000   0.0000  0.0000
Fri  0.0000   0.0000  0.0000
Sat  0.0000   1.0000  1.0000
Sun  0.7500   0.0000  0.7500

Chance each morning that somebody can take a trip
Day    1-day    2-day
Mon    0.00%    0.00%
Tue    0.00%    0.00%
Wed    0.00%    0.00%
Thu    0.00%    0.00%
Fri    0.00%    0.00%
Sat  100.00%  100.00%
Sun   75.00%   75.00%

One extra 9-day block (rule: tightest)
Start  Uncovered trips  Uncovered trip days  Chance all covered
None            0.6250               0.6250              43.75%
Mon             0.0000               0.0000             100.00%  best
Tue             0.5000               0.5000              50.00%
Wed             0.5000               0.5000              50.00%
Thu             0.5000               0.5000              50.00%
Fri             0.5000               0.5000              50.00%
Sat             0.5000               0.5000              50.00%
Sun             0.5000               0.5000              50.00%
Start it on Mon: expected uncovered trips fall from 0.6250 to 0.0000.

By scenario (rule: tightest)
Scenario   Chance  Openings  Uncovered trips  Uncovered trip days  Chance all covered  With extra block
usual     100.00%    1.2500           0.6250               0.6250              43.75%            0.0000
All       100.00%    1.2500           0.6250               0.6250              43.75%            0.0000
