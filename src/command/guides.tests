// What README.md and `--help` show and advise.
import server/scenarios { run_command, write_file }
import /src/main { refusal, section_of, with_tool }
import ./whole_reports { expect_report }

const readme: [u8] = embed "../../README.md"
const three_people: [u8] = embed "../../examples/three-people.txt"
const small_base: [u8] = embed "../../examples/small-base.txt"
const stormy_base: [u8] = embed "../../examples/storm.txt"

// Whether the README shows this text as a whole indented block.
fn is_in_readme(text: Str) -> Bool {
  indented = text.lines().map(line => if line.is_empty() { "" } else { "    {line}" })
  readme.contains("\n\n{indented.join("\n")}\n\n")
}

test "the README's first plan gets the report that it shows" with scenarios {
  expect is_in_readme(three_people.utf8_lossy())
  with_tool(() => {
    write_file("plan", three_people)
    outcome = run_command("plan")
    expect outcome.exit_code == 0 and is_in_readme(outcome.stdout)
  })
}

test "the larger example is answered" with scenarios {
  with_tool(() => {
    write_file("base", small_base)
    report = run_command("base").stdout
    expect report.contains("\nWeek    8.7500   8.4552     0.2948              79.99%\n")
    expect report.ends_with(
      "Start it on Thu: expected uncovered trips fall from 0.2948 to 0.0814.\n"
    )
  })
}

test "the README's example of scenarios" with scenarios {
  with_tool(() => {
    expect section_of("", stormy_base.utf8_lossy(), "By scenario")[2..] == [
      "calm 80.00% 5.6000 0.0180 0.0360 98.21% 0.0000",
      "storm 20.00% 7.8000 0.1656 0.3313 85.22% 0.0150",
      "All 100.00% 6.0400 0.0475 0.0951 95.61% 0.0030",
    ]
  })
}

test "a booked trip that outlasts its block is refused until it's shortened" with scenarios {
  plan = "\u{feff}block Mon 5-day\nblock Wed 5-day\n"
    + "block Mon 5-day flying Fri 1-day  # Zoë’s trip really lasts 4\u{a0}days.\n"
    + "trips Mon-Sun 1-day 50% 50%\ntrips Mon-Sun 2-day 50% 50%\n"
  expect_report("", plan, "shortened-trip.txt")

  with_tool(() => {
    expect run_command("-", input: plan.replace("Fri 1-day", "Fri 4-day"))
      == refusal("line 3: the 4-day trip booked for Fri doesn't fit inside the block")
  })
}

test "a trip that's booked for a block's second week is given by ending the block" with scenarios {
  trips = "trips Tue 1-day 0 1"
  with_tool(() => {
    this_week = section_of("", "block Mon 14-day flying Tue 2-day\n{trips}", "One extra")
    expect this_week[0] == "One extra 14-day block (rule: tightest)"
    expect this_week[2] == "None 1.0000 1.0000 0.00%"

    next_week = section_of("--extra 14", "block Mon 8-day\n{trips}", "One extra")
    expect next_week[0] == this_week[0]
    expect next_week[2] == "None 0.0000 0.0000 100.00%"
  })
}

test "--help shows how to write no trip, and a certain one" with scenarios {
  with_tool(() => expect run_command("--help").stdout.contains(each("100% 0%", "0% 100%")))
}
