#!/bin/sh
# Runs the built program, $PROGRAM, on a base that's past the limit only in a storm. It takes about
# 2.2 GB.
set -eu
. "$(dirname "$0")/helpers.sh"

printf '%s\n' "scenario calm 99%" "scenario storm 1%" "trips Mon-Sun 2-day 50% 50%" > plan
busy_base 12 "$up_to_nine in storm" >> plan
run_refused plan
expect_line "$too_big $rule_hint"

run plan --scenario calm
expect_line 'Week    3.5000   3.5000     0.0000             100.00%'
