// Lemmas for the claims about a forecast.
part of forecast

proof fn days_add_up(days: [DayForecast]) {
  claim openings_in(days.flat_map(day => day.outcomes))
    == Ratio.sum(days.map(day => openings_in(day.outcomes)))
  claim uncovered_in(days.flat_map(day => day.outcomes))
    == Ratio.sum(days.map(day => uncovered_in(day.outcomes)))

  if days.last() is some(last) {
    earlier = days[..days.size - 1].flat_map(day => day.outcomes)
    days_add_up(days[..days.size - 1])
    prove days.flat_map(day => day.outcomes) == earlier + last.outcomes
    sums_join(
      earlier.map(outcome => outcome.tally.openings_ratio()),
      last.outcomes.map(outcome => outcome.tally.openings_ratio()),
    )
    sums_join(
      earlier.map(outcome => outcome.tally.uncovered_ratio()),
      last.outcomes.map(outcome => outcome.tally.uncovered_ratio()),
    )
  }
}

proof fn same_days_same_history(a: Plan, b: Plan, rule: Rule, today: Int) {
  require 0 <= today <= days_in_week, every day in 0..today { a.days[day] == b.days[day] }
  claim history_before(today, a, rule)
    == History { ..history_before(today, b, rule), people: people_in(a.blocks.value) }
  claim history_before(today, b, rule).rule == rule

  if today > 0 { same_days_same_history(a, b, rule, today - 1) }
}

proof fn exact_outcomes_agree(a: Outcome, b: Outcome, past: History, draw: history.Draw) {
  require a.is_exact(past, draw), b.is_exact(past, draw)
  claim a == b

  prove a.tally.openings.value() == b.tally.openings.value()

  a.tally.openings.equals_by_value(b.tally.openings)
  a.tally.covered.equals_by_value(b.tally.covered)
  a.tally.uncovered.equals_by_value(b.tally.uncovered)
  a.tally.scale.equals_by_value(b.tally.scale)
}

proof fn same_value_same_fraction(a: Fraction, b: Fraction) {
  require a.value() == b.value()
  claim a == b

  a.top.equals_by_value(b.top)
  a.bottom.equals_by_value(b.bottom)
}

proof fn exact_days_agree(
  a: DayForecast,
  b: DayForecast,
  past: History,
  today: Day,
  draws: [history.Draw],
  a_merged_from: Length?,
  b_merged_from: Length?,
) {
  require a.is_exact(past, today, draws, a_merged_from),
    b.is_exact(past, today, draws, b_merged_from)
  claim a.outcomes == b.outcomes
  claim a.all_covered == b.all_covered and a.all_covered_so_far == b.all_covered_so_far

  prove every at, draw in draws { a.outcomes[at] == b.outcomes[at] } by {
    exact_outcomes_agree(a.outcomes[at], b.outcomes[at], past.then(draws[..at]), draw)
  }

  same_value_same_fraction(a.all_covered, b.all_covered)
  same_value_same_fraction(a.all_covered_so_far, b.all_covered_so_far)
}

// Whether they're all for `today`, and for trips of fewer than `from` days.
spec fn are_short(draws: [history.Draw], today: Day, from: Int) -> Bool {
  every draw in draws { draw.trip.day == today and draw.trip.length < from }
}

proof fn draws_are_short(plan: Plan, rule: Rule, today: Day, from: Int) {
  require plan.has_trips_up_to(from - 1)
  claim are_short(draws_on(today, plan, rule), today, from)
}

proof fn history_comes_first(plan: Plan, rule: Rule, today: Day, from: Int, later: Question) {
  spec end = days_in_week - 1 + from
  spec whole = later.after(history_before(today, plan, rule).draws)

  require plan.has_trips_up_to(from - 1), later.is_from(today), later.is_until(end)

  claim whole.is_from(0) and whole.is_until(end)

  if today > 0 {
    draws = draws_on(today - 1, plan, rule)
    draws_are_short(plan, rule, today - 1, from)
    history.one_day_comes_first(draws, today - 1, later)
    history_comes_first(plan, rule, today - 1, from, later.after(draws))
  }
}

// The plan's history, with these groups in place of its people.
spec fn counted_before(today: Int, groups: [Group], plan: Plan, rule: Rule) -> History {
  History { ..history_before(today, plan, rule), people: people_of(groups) }
}

// Whether the groups differ from the plan only in days that come after `from` days from Sunday.
spec fn is_grouped_as(plan: Plan, groups: [Group], from: Int) -> Bool {
  plan.has_trips_up_to(from - 1) and every day: Day, length: Length {
    if day + length < days_in_week + from {
      able(groups, day, length) == free_for(plan.blocks.value, day, length)
    }
  }
}

proof fn grouping_keeps_answer(
  plan: Plan,
  groups: [Group],
  rule: Rule,
  today: Day,
  from: Int,
  draws: [history.Draw],
  subject: Subject,
) {
  require is_grouped_as(plan, groups, from), are_short(draws, today, from), subject.reach() <= from
  claim counted_before(today, groups, plan, rule).then(draws).expected(today, subject)
    == history_before(today, plan, rule).then(draws).expected(today, subject)

  now = Question { draws: [], day: today, subject }
  past = history_before(today, plan, rule)
  history.one_day_comes_first(draws, today, now)
  history_comes_first(plan, rule, today, from, now.after(draws))
  same_days_same_history(plan, plan, rule, today)
  roster.blocks_count_their_people(plan.blocks.value)
  roster.groups_count_their_people(groups)
  history.alike_until_weigh_the_same(
    people_of(groups),
    people_in(plan.blocks.value),
    rule,
    0,
    days_in_week - 1 + from,
    now.after(draws).after(past.draws),
  )
}

proof fn grouping_keeps_exact(
  day: DayForecast,
  plan: Plan,
  groups: [Group],
  rule: Rule,
  today: Day,
  merged_from: Length?,
) {
  // If nobody is counted together, it's as if that began beyond any block or trip.
  spec from = if merged_from is some(days) { Int(days) } else { max_length + 1 }
  spec past = history_before(today, plan, rule)
  spec draws = draws_on(today, plan, rule)

  require is_grouped_as(plan, groups, from)
  require day.is_exact(counted_before(today, groups, plan, rule), today, draws, none)

  claim day.is_exact(past, today, draws, merged_from)

  draws_are_short(plan, rule, today, from)
  prove every headcount: Headcount {
    if headcount.is_kept(merged_from) {
      day.morning.expected(headcount) == past.expected(today, :free(headcount))
    }
  } by {
    grouping_keeps_answer(plan, groups, rule, today, from, [], :free(headcount))
  }

  prove every at, draw in draws { day.outcomes[at].is_exact(past.then(draws[..at]), draw) } by {
    subject = Subject.covered(draw.trip.length, draw.odds)
    grouping_keeps_answer(plan, groups, rule, today, from, draws[..at], subject)
  }

  grouping_keeps_answer(plan, groups, rule, today, from, draws, :clear_today)
  grouping_keeps_answer(plan, groups, rule, today, from, draws, :clear_week)
}
