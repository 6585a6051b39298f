Assignment rules over the week
Rule      Uncovered trips  Uncovered trip days  Chance all covered
tightest           0.6828               1.3656              43.66%
roomiest           0.7136               1.4672              41.23%
matching           0.6420               1.3241              45.58%  best
shortest           0.6728               1.3856              43.66%
  tightest: longest trip first, to the person with the fewest days left
  roomiest: longest trip first, to the person with the most days left
  matching: longest trip first, to an exact fit, or else the most days left
  shortest: shortest trip first, to the person with the fewest days left

Expected trips by day (rule: matching)
Day   Openings  Covered  Uncovered  Chance all covered
Mon     0.5000   0.5000     0.0000             100.00%
Tue     0.5000   0.5000     0.0000             100.00%
Wed     0.5800   0.5500     0.0300              97.00%
Thu     0.5000   0.4125     0.0875              91.25%
Fri     0.5000   0.2637     0.2363              76.38%
Sat     0.4500   0.3234     0.1266              87.34%
Sun     0.4500   0.2883     0.1617              83.83%
Week    3.4800   2.8380     0.6420              45.58%

Share of openings covered, by trip length
Day     2-day   4-day
Mon   100.00%       -
Tue   100.00%       -
Wed    98.00%  75.00%
Thu    82.50%       -
Fri    52.75%       -
Sat    71.88%       -
Sun    64.06%       -
Week   81.70%  75.00%

Expected people free each morning, by days left
Day  1 left  2 left  3 left  4 left  5+ left   Total
Mon  0.0000  0.0000  0.0000  0.0000   1.0000  1.0000
Tue  0.0000  0.0000  1.0000  0.0000   0.5000  1.5000
Wed  0.0000  0.7500  0.0000  0.0000   0.7500  1.5000
Thu  0.6250  0.0000  0.0000  0.0000   0.8250  1.4500
Fri  0.0000  0.0000  0.0000  0.0000   0.5275  0.5275
Sat  0.0000  0.0000  0.0000  0.6763   0.0000  0.6763
Sun  0.0000  0.0000  0.6766  0.0000   0.0000  0.6766

Chance each morning that somebody can take a trip
Day    2-day    4-day
Mon  100.00%  100.00%
Tue  100.00%   50.00%
Wed  100.00%   75.00%
Thu   82.50%   82.50%
Fri   52.75%   52.75%
Sat   67.63%   67.63%
Sun   67.66%    0.00%

One extra 9-day block (rule: matching)
Start  Uncovered trips  Uncovered trip days  Chance all covered
None            0.6420               1.3241              45.58%
Mon             0.0200               0.0400              98.00%  best
Tue             0.0200               0.0400              98.00%  best
Wed             0.0225               0.0450              97.75%
Thu             0.0450               0.1300              95.75%
Fri             0.1175               0.2750              88.75%
Sat             0.3538               0.7475              67.38%
Sun             0.4803               1.0006              56.13%
Start it on Mon: expected uncovered trips fall from 0.6420 to 0.0200.

By scenario (rule: matching)
Scenario   Chance  Openings  Uncovered trips  Uncovered trip days  Chance all covered  With extra block
calm       90.00%    3.5000           0.6016               1.2031              47.66%            0.0000
charter    10.00%    3.3000           1.0063               2.4125              26.88%            0.2000
All       100.00%    3.4800           0.6420               1.3241              45.58%            0.0200
