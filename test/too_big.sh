#!/bin/sh
# Runs the built program, $PROGRAM, on a base that's past the limit. It takes about 2.2 GB.
set -eu

for day in Mon Tue Wed Thu Fri Sat Sun; do echo "block $day 5-day x12"; done > plan
for length in 1 2 3 4; do
  echo "block Mon $length-day x12"
  echo "trips Mon-Sun $length-day 10% 10% 10% 10% 10% 10% 10% 10% 10% 10%"
done >> plan

code=0
"$PROGRAM" plan > out 2> message || code=$?
cat message
[ "$code" = 2 ]
[ ! -s out ]
grep -q 'too big: .* 3,000,000 states .* Cut down the people' message
grep -qF 'Naming a rule with --rule may help.' message

# It's too big for the named rule too, so there's no such hint.
code=0
"$PROGRAM" plan --rule matching > out 2> message || code=$?
cat message
[ "$code" = 2 ]
[ ! -s out ]
grep -q 'too big: .* the chances on a line\.$' message
