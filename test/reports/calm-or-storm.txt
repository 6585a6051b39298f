Assignment rules over the week
Rule      Uncovered trips  Uncovered trip days  Chance all covered
tightest           1.6935               3.4810              19.81%
roomiest           1.6855               3.7930              18.50%
matching           1.6935               3.4810              19.81%
shortest           1.6659               3.9766              19.41%  best
  tightest: longest trip first, to the person with the fewest days left
  roomiest: longest trip first, to the person with the most days left
  matching: longest trip first, to an exact fit, or else the most days left
  shortest: shortest trip first, to the person with the fewest days left

Expected trips by day (rule: shortest)
Day   Openings  Covered  Uncovered  Chance all covered
Mon     0.7000   0.7000     0.0000             100.00%
Tue     0.7000   0.6184     0.0816              91.84%
Wed     0.7000   0.2765     0.4235              58.59%
Thu     1.1625   0.3067     0.8558              42.10%
Fri     0.9750   0.6700     0.3050              74.50%
Sat     0.3000   0.3000     0.0000             100.00%
Sun     0.3000   0.3000     0.0000             100.00%
Week    4.8375   3.1716     1.6659              19.41%

Share of openings covered, by trip length
Day     1-day  2-day    3-day
Mon   100.00%      -  100.00%
Tue   100.00%      -   79.60%
Wed    92.16%      -    0.00%
Thu    53.34%  0.00%    0.00%
Fri    78.26%      -   55.00%
Sat   100.00%      -        -
Sun   100.00%      -        -
Week   84.27%  0.00%   46.92%

Expected people free each morning, by days left
Day  1 left  2 left  3 left  4 left  5 left   Total
Mon  0.0000  0.0000  1.0000  1.0000  0.0000  2.0000
Tue  0.0000  0.7200  0.8800  0.0000  0.0000  1.6000
Wed  0.7200  0.5616  0.0000  0.0000  0.0000  1.2816
Thu  0.6816  0.0000  0.0000  0.0000  0.0000  0.6816
Fri  0.0000  0.0000  1.0000  0.0000  0.0000  1.0000
Sat  0.0000  0.7800  0.0000  0.0000  1.0000  1.7800
Sun  0.7800  0.0000  0.0000  1.0000  0.0000  1.7800

Chance each morning that somebody can take a trip
Day    1-day    2-day    3-day
Mon  100.00%  100.00%  100.00%
Tue  100.00%  100.00%   88.00%
Wed   92.16%   56.16%    0.00%
Thu   68.16%    0.00%    0.00%
Fri  100.00%  100.00%  100.00%
Sat  100.00%  100.00%  100.00%
Sun  100.00%  100.00%  100.00%

One extra 3-day block (rule: shortest)
Start  Uncovered trips  Uncovered trip days  Chance all covered
None            1.6659               3.9766              19.41%
Mon             1.5975               3.7450              21.17%
Tue             1.3425               3.4900              24.37%
Wed             0.9408               2.2832              39.87%
Thu             0.9167               2.4267              39.20%  best
Fri             1.4109               3.4616              22.37%
Sat             1.6659               3.9766              19.41%
Sun             1.6659               3.9766              19.41%
Start it on Thu: expected uncovered trips fall from 1.6659 to 0.9167.

By scenario (rule: shortest)
Scenario   Chance  Openings  Uncovered trips  Uncovered trip days  Chance all covered  With extra block
calm       75.00%    4.1000           1.1206               3.1238              25.55%            0.5867
storm      25.00%    7.0500           3.3017               6.5349               1.01%            1.9066
All       100.00%    4.8375           1.6659               3.9766              19.41%            0.9167
