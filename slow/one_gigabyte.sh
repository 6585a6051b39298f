#!/bin/sh
# Runs the built program on a base that takes 1 GB and about a minute, and has to be answered.
#     PROGRAM=./standby slow/one_gigabyte.sh
set -eu
. "$(dirname "$0")/../test/helpers.sh"

output=$(busy_base 4 "$up_to_nine" | "$PROGRAM" -)
expect_line 'Start it on Wed: expected uncovered trips fall from 52.6245 to 50.7654.'
