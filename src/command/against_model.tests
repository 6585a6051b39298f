// Compares every table of `--exact` with the slow model's, on generated plans.
import server/scenarios { run_command }
import /src/main { squeezed, with_tool }
import /src/model {
  Block, BlockLength, Blocks, BusyWeek, Draw, Draws, Flights, Scenario, SmallDraw, bookable,
  busy_base, usable,
}
import /src/model_report { plan_text, tables }
import /src/rules { Rule }

fn expect_as_in_model(
  blocks: [Block],
  draws: [Draw],
  rule: Rule?,
  extra: BlockLength?,
  declared: List<Scenario> = [],
  only: Scenario? = none,
) {
  var arguments = "- --exact"
  if rule is some(named) { arguments.add(" --rule {named.name}") }
  if extra is some(days) { arguments.add(" --extra {days}") }
  if only is some(scenario) { arguments.add(" --scenario {scenario.name}") }
  outcome = run_command(arguments, input: plan_text(blocks, draws, declared))
  has_no_trips = draws.is_empty() and declared.all(scenario => scenario.draws.is_empty())
  expect outcome.exit_code == if has_no_trips { 2 } else { 0 }
  if has_no_trips { return }

  var printed = outcome.stdout.split_text("\n\n").map(section => squeezed(section))
  printed[0].truncate(6)  // The rules' summaries come after their table.
  expect printed == tables(blocks, draws, rule?.name, extra, declared, only)
}

test "every table matches the model at a small base" (
  blocks: Blocks,
  draws: Draws,
  rule: Rule?,
  extra: BlockLength?,
) with scenarios {
  with_tool(() => expect_as_in_model(bookable(blocks), usable(draws), rule, extra))
}

test "every table matches the model at a busy base" (
  week: BusyWeek,
  rule: Rule?,
  extra: BlockLength?,
) with scenarios {
  (blocks, draws) = busy_base(week)
  with_tool(() => expect_as_in_model(blocks, draws, rule, extra))
}

test "every table matches the model at a busy base with booked trips" (
  week: BusyWeek,
  flying: [Flights; 14],
  rule: Rule?,
) with scenarios {
  var (blocks, draws) = busy_base(week)
  for at, trips in flying { blocks[at].flying = trips }
  with_tool(() => expect_as_in_model(bookable(blocks), draws, rule, none))
}

type UpToThree = Int where 1 <= it <= 3

// Each line says which of three scenarios it's in. One that's in none of the plan's has no `in`.
type Lines = List<(SmallDraw, [Bool; 3])> where it.size <= 6

test "every table matches the model with scenarios, together and one at a time" (
  blocks: Blocks,
  lines: Lines,
  shares: [UpToThree; 3],
  count: UpToThree,
  rule: Rule?,
  extra: BlockLength?,
) with scenarios {
  usual = usable(lines.filter(line => not line.1[..count].has(true)).map(line => line.0))
  declared = List.filled_by(count, at => {
    draws = usable(lines.filter(line => line.1[at]).map(line => line.0))
    Scenario { name: ["storm", "calm", "flu"][at], share: shares[at], draws }
  })

  with_tool(() => {
    expect_as_in_model(bookable(blocks), usual, rule, extra, declared)
    for only in declared {
      expect_as_in_model(bookable(blocks), usual, rule, extra, declared, only)
    }
  })
}

test "every table matches the model at a busy base, where a storm replaces some days' odds" (
  week: BusyWeek,
  storm: BusyWeek,
  is_stormy: [Bool; 7],
  share: UpToThree,
) with scenarios {
  (blocks, usual) = busy_base(week)
  declared: List<Scenario> = [
    Scenario { name: "calm", share: 2, draws: [] },
    Scenario {
      name: "storm",
      share,
      draws: busy_base(storm).1.filter(draw => is_stormy[draw.day]),
    },
  ]

  with_tool(() => expect_as_in_model(blocks, usual, none, none, declared))
}

test "the first line whose booked trips can't be flown is refused" (blocks: Blocks) with scenarios {
  with_tool(() => {
    outcome = run_command("-", input: plan_text(blocks, []) + "trips Mon 1-day 1 0")
    if blocks.find_where(block => block.person() is none) is some(at) {
      expect outcome.exit_code == 2 and outcome.stdout == ""
      expect outcome.stderr.starts_with("standby: line {at + 1}: the ")
    } else {
      expect outcome.exit_code == 0
    }
  })
}
