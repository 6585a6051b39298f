// Each table of the report in turn, on plans that are small enough to work out by hand.
import server/scenarios
import /src/main { section_of, with_tool }
import ./plans { two_people }

test "the rules are compared, and the first of the best is the one that's reported" with scenarios {
  with_tool(() => {
    expect section_of("", two_people, "Assignment rules")[1..] == [
      "Rule Uncovered trips Uncovered trip days Chance all covered",
      "tightest 0.0000 0.0000 100.00% best",
      "roomiest 0.1667 0.3333 83.33%",
      "matching 0.0000 0.0000 100.00% best",
      "shortest 0.0000 0.0000 100.00% best",
      "tightest: longest trip first, to the person with the fewest days left",
      "roomiest: longest trip first, to the person with the most days left",
      "matching: longest trip first, to an exact fit, or else the most days left",
      "shortest: shortest trip first, to the person with the fewest days left",
    ]

    expect section_of("", two_people, "Expected trips")[0].ends_with("(rule: tightest)")
  })
}

test "the best rule needn't be the first" with scenarios {
  // One person can fly either the long trip or all three short ones.
  plan = "block Mon 3-day\ntrips Mon 3-day 0 1\ntrips Mon-Wed 1-day 0 1"
  with_tool(() => expect section_of("", plan, "Expected trips")[0].ends_with("(rule: shortest)"))
}

test "trips are reported by day and by length" with scenarios {
  with_tool(() => {
    expect section_of("--rule roomiest --exact", two_people, "Expected trips") == [
      "Expected trips by day (rule: roomiest)",
      "Day Openings Covered Uncovered Chance all covered",
      "Mon 1/2 1/2 0 1",
      "Tue 1/3 1/6 1/6 5/6",
      "Wed 0 0 0 1",
      "Thu 0 0 0 1",
      "Fri 0 0 0 1",
      "Sat 0 0 0 1",
      "Sun 0 0 0 1",
      "Week 5/6 2/3 1/6 5/6",
    ]

    expect section_of("--rule roomiest", two_people, "Share")[1..].join(", ")
      == "Day 2-day, Mon 100.00%, Tue 50.00%, Wed -, Thu -, Fri -, Sat -, Sun -, Week 80.00%"
  })
}

test "each morning's people are counted by the days that they have left" with scenarios {
  with_tool(() => {
    expect section_of("--rule roomiest --exact", two_people, "Expected people")[1..6] == [
      "Day 1 left 2 left 3 left Total",
      "Mon 0 1 1 2",
      "Tue 1 1/2 0 3/2",
      "Wed 5/6 0 0 5/6",
      "Thu 0 0 0 0",
    ]

    expect section_of("--rule roomiest", two_people, "Chance each morning")[1..5]
      == ["Day 2-day", "Mon 100.00%", "Tue 50.00%", "Wed 0.00%"]
  })
}

fn days_left_header(arguments: Str, plan: Str) -> Text {
  section_of(arguments, plan, "Expected people")[1]
}

test "a block of over 7 days puts everybody who outlasts any trip in one column" with scenarios {
  with_tool(() => {
    trips = "trips Mon 2-day 0 1\n"
    expect days_left_header("", trips + "block Sun 8-day") == "Day 3+ left Total"
    expect days_left_header("--extra 12", trips + "block Sun 7-day") == "Day 7 left Total"

    // A line names its length even if no such trip can open.
    never_opens = "trips Tue 7-day 1 0\nblock Sat 8-day"
    expect days_left_header("", trips + never_opens) == "Day 7 left 8+ left Total"

    // Nobody has more days than the longest trip, so there's no such column.
    expect days_left_header("", "trips Mon 8-day 0 1\nblock Sun 8-day") == "Day 8 left Total"
  })
}

test "blocks count at their written lengths, and booked trips' lengths don't count" with scenarios {
  with_tool(() => {
    // No stretch of standby here has more than 3 days.
    plan = "trips Mon 1-day 0 1\nblock Mon 8-day flying Thu 5-day"
    expect days_left_header("", plan) == "Day 1 left 2+ left Total"
    expect section_of("", plan, "Share")[1] == "Day 1-day"
    expect section_of("", plan, "One extra")[0] == "One extra 8-day block (rule: tightest)"

    // A block counts even if its people are never free.
    never_free = "trips Mon 1-day 0 1\nblock Sun 3-day\nblock Mon 9-day flying Mon 9-day"
    expect days_left_header("", never_free) == "Day 2+ left Total"
    expect section_of("", never_free, "One extra")[0] == "One extra 9-day block (rule: tightest)"
  })
}

test "each start is tried for the extra block" with scenarios {
  // A block from Tuesday ends too soon for Wednesday's trip, and one from Thursday starts too late.
  plan = "trips Mon 1-day 3/4 1/4\ntrips Wed 2-day 1/2 1/2\ntrips Thu 1-day 4/5 1/5"
  with_tool(() => {
    expect section_of("--exact", plan, "One extra") == [
      "One extra 2-day block (rule: tightest)",
      "Start Uncovered trips Uncovered trip days Chance all covered",
      "None 19/20 29/20 3/10",
      "Mon 7/10 6/5 2/5",
      "Tue 19/20 29/20 3/10",
      "Wed 7/20 7/20 27/40 best",
      "Thu 3/4 5/4 3/8",
      "Fri 19/20 29/20 3/10",
      "Sat 19/20 29/20 3/10",
      "Sun 19/20 29/20 3/10",
      "Start it on Wed: expected uncovered trips fall from 19/20 to 7/20.",
    ]

    expect section_of("--extra 4", plan, "One extra").last()
      == "Start it on Mon: expected uncovered trips fall from 0.9500 to 0.1000."
  })
}

test "no start is recommended if none helps" with scenarios {
  with_tool(() => {
    lines = section_of("", two_people, "One extra")
    expect lines[0] == "One extra 3-day block (rule: tightest)"
    expect lines.last() == "No start leaves fewer trips uncovered."
    expect not lines.any(line => line.ends_with("best"))
  })
}
