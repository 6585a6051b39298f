# block START LENGTH [xPEOPLE]
block Mon 2-day      # Began last week, and has two days left.
block Mon 3-day
block Mon 5-day x2
block Tue 4-day
block Wed 5-day
block Fri 5-day x2
block Sat 2-day

# trips DAYS LENGTH, and then the chances that 0, 1, 2... of them open
trips Mon-Thu 1-day  60% 30% 10%
trips Fri-Sun 1-day  40% 40% 20%
trips Mon-Sun 2-day  70% 25% 5%
trips Mon-Sun 3-day  80% 20%
trips Mon,Fri 4-day  3/4 1/4
