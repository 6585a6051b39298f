block Mon 3-day
block Mon 5-day
block Thu 4-day
trips Mon-Sun 1-day 70% 30%
trips Mon-Fri 3-day 60% 40%
