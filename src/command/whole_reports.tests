// Whole reports, compared to the byte with the files in test/reports/.
import server/scenarios { CommandResult, run_command }
import /src/main { with_tool }
import ./plans { calm_or_charter, calm_or_storm, usual_two_day_trips }

const reports = embed "../../test/reports/"

pub fn expect_report(arguments: Str, plan: Str, file: Str) {
  (_, expected) = reports.first_where(report => report.0 == file) else panic("there's no {file}")
  with_tool(() => {
    expect run_command("- {arguments}", input: plan)
      == CommandResult { exit_code: 0, stdout: expected.utf8_lossy() }
  })
}

// Unusual plans

test "a whole report for a plan that mixes line ends, spellings and notations" with scenarios {
  plan = "# Pasted from a spreadsheet\r\nblock MONDAY 4-day x2\r\n\r\n"
    + "block\tthursday\t4-day  # Cover for the weekend.\r"
    + "trips mon-Wed,Saturday 2-day .5 1/4 25%\r\ntrips Thu-Sunday 1-day 0.6 40%"
  expect_report("", plan, "pasted.txt")
}

test "a whole report for a plan with no blocks" with scenarios {
  plan = """
    trips Mon 1-day 3/4 1/4
    trips Wed 2-day 1/2 1/2
    trips Thu 1-day 4/5 1/5
    """
  expect_report("", plan, "no-blocks.txt")
}

test "a whole report with a chance below 0.01%, and a length that never opens" with scenarios {
  plan = """
    block Mon 2-day
    trips Mon 1-day 1/100000 0 99999/100000
    trips Tue 3-day 100% 0%
    """
  expect_report("--rule shortest", plan, "nearly-impossible.txt")
}

// Long blocks

test "a whole report for a block of 8 days" with scenarios {
  plan = """
    block Mon 8-day
    block Mon 3-day
    trips Mon-Sun 2-day 50% 50%
    """
  expect_report("", plan, "eight-days.txt")
}

test "a whole report for a block of 7 days and a longer extra one" with scenarios {
  plan = """
    block Mon 7-day
    block Mon 3-day
    trips Mon-Sun 2-day 50% 50%
    """
  expect_report("--extra 12", plan, "seven-days.txt")
}

test "a whole report in which a long block comes within reach of a trip on Sunday" with scenarios {
  plan = """
    block Mon 9-day
    block Mon 10-day
    block Wed 17-day
    trips Fri-Sun 3-day 1/2 1/2
    trips Sat,Sun 1-day 1/3 1/3 1/3
    """
  expect_report("--rule matching --exact", plan, "ends-in-reach.txt")
}

test "a whole report in which no block outlasts the longest trip" with scenarios {
  plan = """
    block Mon 9-day
    block Tue 4-day
    trips Mon,Tue 9-day 75% 25%
    trips Wed-Sun 1-day 50% 50%
    """
  expect_report("", plan, "long-trip.txt")
}

test "a whole report for long blocks that start late in the week" with scenarios {
  plan = """
    block Thu 21-day x2
    block Mon 5-day
    block Sat 4-day
    trips Mon 3-day 60% 40%
    trips Tue-Sun 1-day 20% 50% 30%
    """
  expect_report("--rule roomiest --extra 3", plan, "late-start.txt")
}

test "a whole report for twenty people with blocks of 10 to 29 days" with scenarios {
  var plan = """
    trips Mon-Sun 1-day 55% 33% 10% 2%
    trips Mon-Sun 2-day 55% 33% 10% 2%
    trips Mon-Sun 3-day 55% 33% 10% 2%
    trips Mon-Sun 4-day 61% 30% 8% 1%
    """
  for days in 10..=29 { plan.add("\nblock Mon {days}-day") }
  expect_report("", plan, "twenty-people.txt")
}

// Scenarios

test "a whole report has the table of scenarios even if only one is declared" with scenarios {
  plan = """
    scenario usual 100%
    block Sat 3-day
    block Mon 9-day flying Mon 9-day
    trips Mon,Sun 1-day 1/2 1/2
    trips Sat 2-day 75% 25% in usual
    """
  expect_report("", plan, "one-scenario.txt")
}

test "a whole report in which one scenario has no trips" with scenarios {
  plan = """
    block Mon 2-day
    scenario calm 50%
    scenario storm 50%
    trips Mon 2-day 0% 100% in storm
    trips Tue 1-day 0% 100% in storm
    """
  expect_report("", plan, "empty-calm.txt")
}

test "a whole report for three scenarios, in which no start helps" with scenarios {
  plan = """
    trips Tue-Wed 2-day 1/4 1/4 1/2 in storm,flu-2  # Replaces the usual odds.
    scenario storm 1/6
    block Mon 4-day x2
    trips Mon-Wed 2-day 50% 50%
    scenario calm 0.5
    trips Mon 3-day 0 1 in flu-2
    scenario flu-2 1/3
    """
  expect_report("--rule roomiest --extra 1 --exact", plan, "three-scenarios.txt")
}

test "a whole report whose rule and start aren't the best for the storm" with scenarios {
  expect_report("--extra 3", calm_or_storm, "calm-or-storm.txt")
}

test "a whole report in which only one scenario has the longest trip" with scenarios {
  expect_report("", calm_or_charter, "calm-or-charter.txt")
}

test "a whole report for a trip that's certain in a storm" with scenarios {
  plan = "{usual_two_day_trips}\ntrips Thu 2-day 0% 100% in storm\n"
  expect_report("", plan, "certain-in-storm.txt")
}

test "--scenario reports one scenario, with its own best rule and start" with scenarios {
  expect_report("--extra 3 --scenario storm", calm_or_storm, "only-storm.txt")
}

test "--scenario keeps the whole plan's lengths and longest trip" with scenarios {
  expect_report("--scenario calm", calm_or_charter, "only-calm.txt")
}

// Booked trips

test "a whole report for a trip that's booked in the middle of a block" with scenarios {
  plan = """
    block Mon 5-day flying Wed 2-day
    trips Mon-Fri 1-day 50% 50%
    """
  expect_report("", plan, "booked-midweek.txt")
}

test "a whole report for two people who each have two booked trips" with scenarios {
  plan = """
    block Mon 7-day x2 flying Sat 1-day flying Mon 2-day
    block Tue 4-day
    trips Mon-Sun 1-day 1/2 1/4 1/4
    trips Wed 2-day 1/2 1/2
    """
  expect_report("--rule roomiest --exact", plan, "booked-twice.txt")
}

test "a whole report for a booked trip that leaves next week" with scenarios {
  plan = """
    block Sat 5-day flying Mon 1-day
    block Fri 4-day
    trips Sat 2-day 25% 50% 25%
    trips Sun 1-day 50% 50%
    """
  expect_report("", plan, "booked-next-week.txt")
}

test "a whole report for a long block with a long booked trip" with scenarios {
  plan = """
    block Mon 10-day flying tuesday 4-day  # Back on Saturday.
    block Mon 3-day
    trips Mon-Sun 1-day 60% 40%
    trips Sat,Sun 2-day 50% 50%
    """
  expect_report("--rule matching", plan, "booked-long-block.txt")
}

test "a whole report for booked trips in every scenario" with scenarios {
  plan = """
    block Mon 6-day flying Mon 2-day
    block Thu 4-day x2 flying Thu 1-day
    block Mon 3-day
    scenario calm 75%
    scenario storm 25%
    trips Mon-Sun 1-day 70% 30%
    trips Thu-Fri 2-day 10% 40% 50% in storm
    """
  expect_report("--extra 3", plan, "booked-in-storm.txt")
}
