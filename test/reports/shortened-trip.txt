Assignment rules over the week
Rule      Uncovered trips  Uncovered trip days  Chance all covered
tightest           1.5000               2.2656              17.58%
roomiest           1.5000               2.3125              17.09%
matching           1.5000               2.2500              17.77%
shortest           1.3737               2.4960              17.37%  best
  tightest: longest trip first, to the person with the fewest days left
  roomiest: longest trip first, to the person with the most days left
  matching: longest trip first, to an exact fit, or else the most days left
  shortest: shortest trip first, to the person with the fewest days left

Expected trips by day (rule: shortest)
Day   Openings  Covered  Uncovered  Chance all covered
Mon     1.0000   1.0000     0.0000             100.00%
Tue     1.0000   0.8750     0.1250              87.50%
Wed     1.0000   1.0000     0.0000             100.00%
Thu     1.0000   1.0000     0.0000             100.00%
Fri     1.0000   0.8369     0.1631              83.69%
Sat     1.0000   0.4973     0.5027              58.15%
Sun     1.0000   0.4171     0.5829              45.86%
Week    7.0000   5.6263     1.3737              17.37%

Share of openings covered, by trip length
Day     1-day    2-day
Mon   100.00%  100.00%
Tue   100.00%   75.00%
Wed   100.00%  100.00%
Thu   100.00%  100.00%
Fri   100.00%   67.38%
Sat    66.31%   33.15%
Sun    83.42%    0.00%
Week   92.82%   67.93%

Expected people free each morning, by days left
Day  1 left  2 left  3 left  4 left  5 left   Total
Mon  0.0000  0.0000  0.0000  1.0000  1.0000  2.0000
Tue  0.0000  0.0000  0.7500  0.7500  0.0000  1.5000
Wed  0.0000  0.8125  0.8125  0.0000  1.0000  2.6250
Thu  0.7969  0.7969  0.0000  0.9063  0.0000  2.5000
Fri  0.6523  0.0000  0.8477  0.0000  0.0000  1.5000
Sat  0.0000  0.6631  0.0000  0.0000  0.0000  0.6631
Sun  0.8342  0.0000  0.0000  0.0000  0.0000  0.8342

Chance each morning that somebody can take a trip
Day    1-day    2-day
Mon  100.00%  100.00%
Tue  100.00%  100.00%
Wed  100.00%  100.00%
Thu  100.00%  100.00%
Fri  100.00%   84.77%
Sat   66.31%   66.31%
Sun   83.42%    0.00%

One extra 5-day block (rule: shortest)
Start  Uncovered trips  Uncovered trip days  Chance all covered
None            1.3737               2.4960              17.37%
Mon             1.1875               2.0625              21.88%
Tue             0.8329               1.4987              33.36%
Wed             0.7500               1.5000              38.28%
Thu             0.3961               0.7921              63.78%  best
Fri             0.3961               0.7921              63.78%  best
Sat             0.5388               1.0775              54.04%
Sun             0.8322               1.4960              37.48%
Start it on Thu: expected uncovered trips fall from 1.3737 to 0.3961.
