#!/bin/sh
# Runs the built program, $PROGRAM, on a base that's past the limit only under a rule that isn't the
# named one. It takes about 2.1 GB.
set -eu
. "$(dirname "$0")/helpers.sh"

for days in $(seq 1 21); do echo "block Mon $days-day"; done > plan
for length in 1 2 3 4 5; do echo "trips Mon-Sun $length-day 70% 25% 5%"; done >> plan

# No rule's row ends in "best".
run plan --rule matching
expect_line 'tightest           0.0001               0.0001              99.99%'
expect_line 'roomiest           0.0003               0.0012              99.97%'
expect_line 'matching           0.0001               0.0001             >99.99%'
expect_line 'shortest          too big                    -                   -'
expect_line 'One extra 21-day block (rule: matching)'
