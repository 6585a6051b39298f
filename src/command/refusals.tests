// How the command refuses a plan or an option. src/parse.tests has the rest of the messages.
import server/scenarios { run_command, write_file }
import /src/main { refusal, with_tool }
import ./plans { calm_or_charter, calm_or_storm, two_people, usual_two_day_trips }

test "a plan that can't be used is refused" with scenarios {
  with_tool(() => {
    expect run_command("x") == refusal(`"x": no such file or folder`)
    expect run_command("-", input: "block Mon 3")
      == refusal(`line 1: expected a length, such as 3-day, but found "3"`)

    write_file("latin", [u8(0xe9), '\n'])
    expect run_command("latin") == refusal("the plan isn't UTF-8 text")

    expect run_command("- --extra 0", input: two_people).exit_code == 2
    expect run_command("- --rule fair", input: two_people).exit_code == 2
  })
}

test "a pasted line is refused with the code of the character that can't be seen" with scenarios {
  with_tool(() => {
    expect run_command("-", input: "block Mon\u{a0}5-day\ntrips Mon 1-day 50% 50%\n") == refusal(
      "line 1: expected a line such as: block Mon 5-day x2 (the line has U+00A0, which isn't ASCII)"
    )

    joined =
      run_command("-", input: "block Mon 5-day  # Zoë\n\u{feff}trips Mon 1\u{2011}day 50% 50%\n")
    expect joined.exit_code == 2 and joined.stdout == ""
    expect joined.stderr.starts_with("standby: line 2: expected block, trips or scenario, ")
    expect joined.stderr.ends_with(" (the line has U+FEFF, which isn't ASCII)\n")
  })
}

test "a malformed `flying` part is refused with its line" with scenarios {
  plan = "block Mon 3-day\nblock Mon 5-day x2 flying Wed\ntrips Mon 1-day 50% 50%\n"
  with_tool(() => {
    expect run_command("-", input: plan)
      == refusal("line 2: expected a line such as: block Mon 5-day x2 flying Wed 2-day")
  })
}

test "booked trips that overlap are refused with their line" with scenarios {
  plan = """
    block Mon 5-day
    block Mon 9-day flying Thu 1-day flying Wed 2-day
    trips Mon 1-day 50% 50%
    """
  with_tool(() => {
    expect run_command("-", input: plan)
      == refusal("line 2: the 2-day trip booked for Wed overlaps another booked trip")
  })
}

test "chances that nearly add up to 100% are refused with their total" with scenarios {
  with_tool(() => {
    expect run_command("-", input: "block Mon 5-day\ntrips Mon-Fri 1-day 33.3% 33.3% 33.3%\n")
      == refusal("line 2: the chances of 0, 1, 2... trips add up to 99.9%, and not to 100%")
  })
}

const lone_chance = "a lone 100% could be read either way, so write 100% 0% for no trip, "
  + "or 0% 100% for one certain trip"

test "a lone 100% is refused, and the message says what to write" with scenarios {
  with_tool(() => {
    expect run_command("-", input: "{usual_two_day_trips}\ntrips Thu 2-day 100% in storm\n")
      == refusal("line 5: {lone_chance}")

    plan = "block Mon 5-day\nscenario calm 100%\ntrips Mon 1-day 2/2  # One for sure.\n"
    expect run_command("-", input: plan) == refusal("line 3: {lone_chance}")

    // That's so even in a scenario that isn't reported.
    charter = calm_or_charter.replace("100% 0%", "100%")
    expect run_command(each("-", "- --scenario calm"), input: charter)
      == refusal("line 7: {lone_chance}")
  })
}

test "--scenario needs a declared name, and no mistake in any scenario" with scenarios {
  unused = "block Mon 5-day\nscenario calm 80%\nscenario storm 20%\ntrips Mon 1-day 50% 50%\n"
  with_tool(() => {
    expect run_command("- --scenario flu", input: each(calm_or_storm, two_people, unused))
      == refusal(`the plan doesn't declare a scenario "flu"`)

    expect run_command("- --scenario calm", input: "{calm_or_storm}\ntrips Thu 2-day 1 0 in storm")
      == refusal("line 11: Thu already has odds for 2-day trips in storm")
  })
}

test "a malformed line is reported before an undeclared name or a wrong total" with scenarios {
  plan = """
    scenario calm 70%
    trips Mon 1-day 50% 50% in fog
    scenario storm 20%
    block Mon 5-day
    trips Sat-Mon 2-day 50% 50%
    """
  with_tool(() => {
    expect run_command("-", input: plan) == refusal(
      `line 5: expected a range that runs forward between Mon and Sun, but found "Sat-Mon"`
    )
  })
}
