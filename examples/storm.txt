block Mon 3-day
block Mon 5-day x2
block Wed 5-day
block Fri 5-day x2
block Sat 2-day

# scenario NAME CHANCE. Exactly one of them happens, for the whole week.
scenario calm 80%
scenario storm 20%

trips Mon-Sun 1-day  60% 30% 10%
trips Mon-Sun 2-day  70% 30%
trips Thu-Fri 2-day  10% 40% 50% in storm  # Replaces the line above, on these days in a storm.
