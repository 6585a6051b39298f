Assignment rules over the week
Rule      Uncovered trips  Uncovered trip days  Chance all covered
tightest           1.1573               2.3146              25.88%  best
roomiest           1.1573               2.3146              25.88%  best
matching           1.1573               2.3146              25.88%  best
shortest           1.1573               2.3146              25.88%  best
  tightest: longest trip first, to the person with the fewest days left
  roomiest: longest trip first, to the person with the most days left
  matching: longest trip first, to an exact fit, or else the most days left
  shortest: shortest trip first, to the person with the fewest days left

Expected trips by day (rule: tightest)
Day   Openings  Covered  Uncovered  Chance all covered
Mon     0.3000   0.3000     0.0000             100.00%
Tue     0.3000   0.2100     0.0900              91.00%
Wed     0.3000   0.2370     0.0630              93.70%
Thu     0.4400   0.3357     0.1043              89.57%
Fri     0.3000   0.0000     0.3000              70.00%
Sat     0.3000   0.0000     0.3000              70.00%
Sun     0.3000   0.0000     0.3000              70.00%
Week    2.2400   1.0827     1.1573              25.88%

Share of openings covered, by trip length
Day     2-day
Mon   100.00%
Tue    70.00%
Wed    79.00%
Thu    76.30%
Fri     0.00%
Sat     0.00%
Sun     0.00%
Week   48.34%

Expected people free each morning, by days left
Day  1 left  2 left  3 left  4 left  5 left   Total
Mon  0.0000  0.0000  0.0000  0.0000  1.0000  1.0000
Tue  0.0000  0.0000  0.0000  0.7000  0.0000  0.7000
Wed  0.0000  0.0000  0.7900  0.0000  0.0000  0.7900
Thu  0.0000  0.7630  0.0000  0.0000  0.0000  0.7630
Fri  0.6643  0.0000  0.0000  0.0000  0.0000  0.6643
Sat  0.0000  0.0000  0.0000  0.0000  0.0000  0.0000
Sun  0.0000  0.0000  0.0000  0.0000  0.0000  0.0000

Chance each morning that somebody can take a trip
Day    2-day
Mon  100.00%
Tue   70.00%
Wed   79.00%
Thu   76.30%
Fri    0.00%
Sat    0.00%
Sun    0.00%

One extra 5-day block (rule: tightest)
Start  Uncovered trips  Uncovered trip days  Chance all covered
None            1.1573               2.3146              25.88%
Mon             0.9000               1.8000              34.30%
Tue             0.6313               1.2626              47.47%
Wed             0.5019               1.0038              56.61%
Thu             0.3307               0.6614              69.80%  best
Fri             0.4103               0.8206              63.91%
Sat             0.6473               1.2946              48.07%
Sun             0.8573               1.7146              36.98%
Start it on Thu: expected uncovered trips fall from 1.1573 to 0.3307.

By scenario (rule: tightest)
Scenario   Chance  Openings  Uncovered trips  Uncovered trip days  Chance all covered  With extra block
calm       80.00%    2.1000           1.1241               2.2482              26.89%            0.3229
storm      20.00%    2.8000           1.2900               2.5800              21.85%            0.3622
All       100.00%    2.2400           1.1573               2.3146              25.88%            0.3307
