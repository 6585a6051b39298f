# Shared by the scripts in test/ and slow/, which run the built program, $PROGRAM.

# The odds that 0 to 9 trips open, all equally likely.
up_to_nine='10% 10% 10% 10% 10% 10% 10% 10% 10% 10%'

# busy_base PEOPLE ODDS
# Prints a plan with 11 blocks of up to five days, each for that many people. Trips of 1 to 4 days
# have those odds on every day.
busy_base() {
  for day in Mon Tue Wed Thu Fri Sat Sun; do echo "block $day 5-day x$1"; done
  for length in 1 2 3 4; do
    echo "block Mon $length-day x$1"
    echo "trips Mon-Sun $length-day $2"
  done
}

# run ARGUMENT...
# Runs the program, which has to succeed, and keeps its report in $output.
run() {
  output=$("$PROGRAM" "$@")
}

# run_refused ARGUMENT...
# Runs the program, which has to exit with 2 and print no report, and keeps its message in $output.
run_refused() {
  code=0
  output=$("$PROGRAM" "$@" 2>&1 > report) || code=$?
  [ "$code" = 2 ] && [ ! -s report ] || fail "expected a refusal, but it exited with $code"
}

# expect_line LINE
# $output has to have that whole line, exactly as it's written.
expect_line() {
  printf '%s\n' "$output" | grep -qFx -- "$1" || fail "expected the line '$1'"
}

fail() {
  printf '%s\n' "$1:" "$output"
  exit 1
}

too_big='standby: the base is too big: its crew could be in more than 3,000,000 states at once.'
too_big="$too_big Cut down the people, the different blocks, the lengths of trip or the chances on a line."
rule_hint='Naming a rule with --rule may help.'
