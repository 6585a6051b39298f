Assignment rules over the week
Rule      Uncovered trips  Uncovered trip days  Chance all covered
tightest           0.0000               0.0000             >99.99%
roomiest           0.0000               0.0000             >99.99%
matching           0.0000               0.0000             >99.99%
shortest           0.0000               0.0000             >99.99%  best
  tightest: longest trip first, to the person with the fewest days left
  roomiest: longest trip first, to the person with the most days left
  matching: longest trip first, to an exact fit, or else the most days left
  shortest: shortest trip first, to the person with the fewest days left

Expected trips by day (rule: shortest)
Day   Openings  Covered  Uncovered  Chance all covered
Mon     2.2600   2.2600     0.0000             100.00%
Tue     2.2600   2.2600     0.0000             >99.99%
Wed     2.2600   2.2600     0.0000             >99.99%
Thu     2.2600   2.2600     0.0000             >99.99%
Fri     2.2600   2.2600     0.0000             >99.99%
Sat     2.2600   2.2600     0.0000             >99.99%
Sun     2.2600   2.2600     0.0000             >99.99%
Week   15.8200  15.8200     0.0000             >99.99%

Share of openings covered, by trip length
Day     1-day    2-day    3-day    4-day
Mon   100.00%  100.00%  100.00%  100.00%
Tue   100.00%  100.00%  100.00%  >99.99%
Wed   100.00%  >99.99%  >99.99%  >99.99%
Thu   >99.99%  >99.99%  >99.99%  >99.99%
Fri   >99.99%  >99.99%  >99.99%  >99.99%
Sat   >99.99%  >99.99%  >99.99%  >99.99%
Sun   >99.99%  >99.99%  >99.99%  >99.99%
Week  >99.99%  >99.99%  >99.99%  >99.99%

Expected people free each morning, by days left
Day  4 left  5+ left    Total
Mon  0.0000  20.0000  20.0000
Tue  0.0000  18.3300  18.3300
Wed  0.0000  17.2500  17.2500
Thu  0.0000  16.7600  16.7600
Fri  0.0000  16.7600  16.7600
Sat  0.0000  16.7600  16.7600
Sun  0.5822  16.1778  16.7600

Chance each morning that somebody can take a trip
Day    1-day    2-day    3-day    4-day
Mon  100.00%  100.00%  100.00%  100.00%
Tue  100.00%  100.00%  100.00%  100.00%
Wed  100.00%  100.00%  100.00%  100.00%
Thu  100.00%  100.00%  100.00%  100.00%
Fri  100.00%  100.00%  100.00%  100.00%
Sat  100.00%  100.00%  100.00%  100.00%
Sun  100.00%  100.00%  100.00%  100.00%

One extra 29-day block (rule: shortest)
Start  Uncovered trips  Uncovered trip days  Chance all covered
None            0.0000               0.0000             >99.99%
Mon             0.0000               0.0000             >99.99%  best
Tue             0.0000               0.0000             >99.99%  best
Wed             0.0000               0.0000             >99.99%
Thu             0.0000               0.0000             >99.99%
Fri             0.0000               0.0000             >99.99%
Sat             0.0000               0.0000             >99.99%
Sun             0.0000               0.0000             >99.99%
Start it on Mon: expected uncovered trips fall by less than 0.0001.
