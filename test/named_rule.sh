#!/bin/sh
# Runs the built program, $PROGRAM, on a base that's past the limit only under a rule that isn't the
# named one. It takes about 2.1 GB.
set -eu

for days in $(seq 1 21); do echo "block Mon $days-day"; done > plan
for length in 1 2 3 4 5; do echo "trips Mon-Sun $length-day 70% 25% 5%"; done >> plan

"$PROGRAM" plan --rule matching > out
cat out
tr -s ' ' < out > squeezed
grep -Fx 'matching 0.0001 0.0001 >99.99%' squeezed
grep -Fx 'shortest too big - -' squeezed
[ "$(head -n 6 squeezed | grep -c 'best$')" = 0 ]
grep -Fx 'One extra 21-day block (rule: matching)' squeezed
