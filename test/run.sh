#!/bin/sh
# Runs the built program, $PROGRAM, on a base of some size and on the largest numbers it accepts.
set -eu

expect_line() {
  tr -s ' ' < out | grep -qE -- "^$1" || { echo "expected '$1' in:"; cat out; exit 1; }
}

# 33 people, and up to three trips of each of four lengths on every day.
for day in Mon Tue Wed Thu Fri Sat Sun; do echo "block $day 5-day x3"; done > busy
for length in 1 2 3 4; do
  echo "block Mon $length-day x3"
  echo "trips Mon-Sun $length-day 41% 33% 19% 7%"
done >> busy

"$PROGRAM" busy > out
expect_line 'Week 25.7600 25.6119 0.1481 '  # 28 draws of 0.92 trips each.
expect_line 'Start it on Wed: expected uncovered trips fall from 0.1481 to 0.0665.$'

# 20 people whose long blocks all end on different days.
for days in $(seq 10 29); do echo "block Mon $days-day"; done > long
for length in 1 2 3; do echo "trips Mon-Sun $length-day 55% 33% 10% 2%"; done >> long
echo "trips Mon-Sun 4-day 61% 30% 8% 1%" >> long

timeout 5 "$PROGRAM" long > out
expect_line 'Sun 0.5822 16.1778 16.7600$'

most=4294967295
printf '%s\n' "block Sun $most-day x$most" "block Sun $most-day x$most" \
  "trips Sat-Sun $most-day 0 1" | "$PROGRAM" - --exact > out
expect_line 'Week 2 1 1 0$'
expect_line 'Sun 8589934590 8589934590$'
expect_line 'Start it on Sat: expected uncovered trips fall from 1 to 0.$'

# The first line is free only on Sunday. The second has a trip for every weekday, and is never free.
flying=$(printf ' flying %s 1-day' Mon Tue Wed Thu Fri Sat)
printf '%s\n' "block Sun $most-day x$most$flying" "trips Sun 1-day 0 1" \
  "block Mon $most-day x$most flying Sun $((most - 6))-day$flying" | "$PROGRAM" - --exact > out
expect_line 'Day 1 left Total$'
expect_line "Sun $most $most$"
expect_line "One extra $most-day block"

code=0
echo "block Sun 4294967296-day" | "$PROGRAM" - > out 2>&1 || code=$?
[ "$code" = 2 ]
expect_line 'standby: line 1: expected a length'
