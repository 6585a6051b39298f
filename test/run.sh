#!/bin/sh
# Runs the built program, $PROGRAM, on a base of some size and on the largest numbers it accepts.
set -eu
. "$(dirname "$0")/helpers.sh"

# 33 people, and up to three trips of each of four lengths on every day.
busy_base 3 '41% 33% 19% 7%' > plan
run plan
expect_line 'Week   25.7600  25.6119     0.1481              92.64%'  # 28 draws of 0.92 trips each.
expect_line 'Start it on Wed: expected uncovered trips fall from 0.1481 to 0.0665.'

# 20 people whose long blocks all end on different days.
for days in $(seq 10 29); do echo "block Mon $days-day"; done > plan
for length in 1 2 3; do echo "trips Mon-Sun $length-day 55% 33% 10% 2%"; done >> plan
echo "trips Mon-Sun 4-day 61% 30% 8% 1%" >> plan

output=$(timeout 5 "$PROGRAM" plan)
expect_line 'Sun  0.5822  16.1778  16.7600'

most=4294967295
printf '%s\n' "block Sun $most-day x$most" "block Sun $most-day x$most" \
  "trips Sat-Sun $most-day 0 1" > plan
run - --exact < plan
expect_line 'Week         2        1          1                   0'
expect_line 'Sun       8589934590  8589934590'
expect_line 'Start it on Sat: expected uncovered trips fall from 1 to 0.'

# The first line is free only on Sunday. The second has a trip for every weekday, and is never free.
flying=$(printf ' flying %s 1-day' Mon Tue Wed Thu Fri Sat)
printf '%s\n' "block Sun $most-day x$most$flying" "trips Sun 1-day 0 1" \
  "block Mon $most-day x$most flying Sun $((most - 6))-day$flying" > plan
run - --exact < plan
expect_line 'Day      1 left       Total'
expect_line "Sun  $most  $most"
expect_line "One extra $most-day block (rule: tightest)"

echo "block Sun 4294967296-day" > plan
run_refused - < plan
expect_line 'standby: line 1: expected a length, such as 3-day, but found "4294967296-day"'
