#!/bin/sh
# Runs the built program, $PROGRAM, on a base that's past the limit only in a storm. It takes about
# 2.2 GB.
set -eu

printf '%s\n' "scenario calm 99%" "scenario storm 1%" "trips Mon-Sun 2-day 50% 50%" > plan
for day in Mon Tue Wed Thu Fri Sat Sun; do echo "block $day 5-day x12"; done >> plan
for length in 1 2 3 4; do
  echo "block Mon $length-day x12"
  echo "trips Mon-Sun $length-day 10% 10% 10% 10% 10% 10% 10% 10% 10% 10% in storm"
done >> plan

code=0
"$PROGRAM" plan > out 2> message || code=$?
cat message
[ "$code" = 2 ]
[ ! -s out ]
grep -q 'too big' message

"$PROGRAM" plan --scenario calm > out
tr -s ' ' < out | grep -Fx 'Week 3.5000 3.5000 0.0000 100.00%'
