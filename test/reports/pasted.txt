Assignment rules over the week
Rule      Uncovered trips  Uncovered trip days  Chance all covered
tightest           1.0563               1.7125              41.48%
roomiest           1.0563               1.7125              41.48%
matching           1.0563               1.7125              41.48%
shortest           0.9763               1.8325              41.48%  best
  tightest: longest trip first, to the person with the fewest days left
  roomiest: longest trip first, to the person with the most days left
  matching: longest trip first, to an exact fit, or else the most days left
  shortest: shortest trip first, to the person with the fewest days left

Expected trips by day (rule: shortest)
Day   Openings  Covered  Uncovered  Chance all covered
Mon     0.7500   0.7500     0.0000             100.00%
Tue     0.7500   0.5000     0.2500              81.25%
Wed     0.7500   0.5937     0.1563              87.50%
Thu     0.4000   0.4000     0.0000             100.00%
Fri     0.4000   0.4000     0.0000             100.00%
Sat     1.1500   0.7000     0.4500              65.00%
Sun     0.4000   0.2800     0.1200              88.00%
Week    4.6000   3.6237     0.9763              41.48%

Share of openings covered, by trip length
Day     1-day    2-day
Mon         -  100.00%
Tue         -   66.67%
Wed         -   79.17%
Thu   100.00%        -
Fri   100.00%        -
Sat   100.00%   40.00%
Sun    70.00%        -
Week   92.50%   71.46%

Expected people free each morning, by days left
Day  1 left  2 left  3 left  4 left   Total
Mon  0.0000  0.0000  0.0000  2.0000  2.0000
Tue  0.0000  0.0000  1.2500  0.0000  1.2500
Wed  0.0000  1.5000  0.0000  0.0000  1.5000
Thu  1.4063  0.0000  0.0000  1.0000  2.4063
Fri  0.0000  0.0000  1.0000  0.0000  1.0000
Sat  0.0000  1.0000  0.0000  0.0000  1.0000
Sun  0.7000  0.0000  0.0000  0.0000  0.7000

Chance each morning that somebody can take a trip
Day    1-day    2-day
Mon  100.00%  100.00%
Tue   75.00%   75.00%
Wed   87.50%   87.50%
Thu  100.00%  100.00%
Fri  100.00%  100.00%
Sat  100.00%  100.00%
Sun   70.00%    0.00%

One extra 4-day block (rule: shortest)
Start  Uncovered trips  Uncovered trip days  Chance all covered
None            0.9763               1.8325              41.48%
Mon             0.6794               1.2388              52.55%
Tue             0.6794               1.2388              52.55%
Wed             0.7313               1.2625              50.78%
Thu             0.5663               1.0725              59.06%  best
Fri             0.5663               1.0725              59.06%  best
Sat             0.5663               1.0725              59.06%  best
Sun             0.8563               1.7125              45.70%
Start it on Thu: expected uncovered trips fall from 0.9763 to 0.5663.
