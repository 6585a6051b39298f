// Which forecasts can refuse a report. These tests call `full_report` with small limits on states,
// and the scripts in test/ run the program at the real one.
import ./main { squeezed }
import ./model { BusyWeek, busy_base }
import ./model_report { plan_text }
import ./parse { parse_plan }
import ./spread { TooBig, max_states }

fn fits(plan: WholePlan, rule: Rule, limit: StateLimit) -> Bool {
  _ = Blend(plan, rule, limit) catch TooBig {} { return false }
  true
}

// Compares the report under a small limit with the one that has all the room it needs.
fn expect_whole_or_refused(plan: WholePlan, named: Rule?, style: Style, limit: StateLimit) {
  whole = squeezed(full_report(plan, named, 3, style, max_states))
  reported = Rule.all.first_where(rule => whole.has("One extra 3-day block (rule: {rule.name})"))
    else panic("a rule is reported")
  too_big = Rule.all.filter(rule => not fits(plan, rule, limit))
  needed = [plan] + List.filled_by(7, start => plan.with_block(start, 3))
  if needed.any(each => not fits(each, reported, limit)) or (named is none and too_big.size > 0) {
    expect full_report(plan, named, 3, style, limit) fails TooBig {}
    return
  }

  var expected = whole
  for at, rule in Rule.all {
    edit row = expected[2 + at]
    if not too_big.is_empty() { row = row.trim_suffix(" best") }
    if too_big.has(rule) { row = "{rule.name} too big - -" }
  }

  expect squeezed(full_report(plan, named, 3, style, limit)) == expected
}

type SmallLimit = Int where 1 <= it <= 24

test "only the named rule can refuse a plan, and no rule is best unless all four fit" (
  week: BusyWeek,
  rule: Rule?,
  style: Style,
  limit: SmallLimit,
) {
  (blocks, draws) = busy_base(week)
  expect_whole_or_refused(parse_plan(plan_text(blocks, draws)), rule, style, limit)
}

test "a report is whole or refused at every limit, where the rules need different room in a storm" {
  var text = "scenario calm 80%\nscenario storm 20%\ntrips Mon 1-day 50% 50%\n"
  for days in 1..=6 { text.add("block Mon {days}-day\n") }
  for days in 2..=3 { text.add("trips Mon-Tue {days}-day 70% 25% 5% in storm\n") }

  named = each(none, Rule.tightest, Rule.roomiest, Rule.matching, Rule.shortest)
  for limit in 1..=60 {
    expect_whole_or_refused(parse_plan(text), named, :exact, limit)
  }
}
