#!/bin/sh
# Runs the built program on a base that takes 1 GB and about a minute, and has to be answered.
#     PROGRAM=./standby slow/one_gigabyte.sh
set -eu

plan() {
  for day in Mon Tue Wed Thu Fri Sat Sun; do echo "block $day 5-day x4"; done
  for length in 1 2 3 4; do
    echo "block Mon $length-day x4"
    echo "trips Mon-Sun $length-day 10% 10% 10% 10% 10% 10% 10% 10% 10% 10%"
  done
}

report=$(plan | "$PROGRAM" -)
echo "$report" | grep -Fx 'Start it on Wed: expected uncovered trips fall from 52.6245 to 50.7654.'
