#!/bin/sh
# Runs the built program, $PROGRAM, on a base that's past the limit. It takes about 2.2 GB.
set -eu
. "$(dirname "$0")/helpers.sh"

busy_base 12 "$up_to_nine" > plan
run_refused plan
expect_line "$too_big $rule_hint"

# It's too big for the named rule too, so there's no such hint.
run_refused plan --rule matching
expect_line "$too_big"
