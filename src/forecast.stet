// Plays out a week under one rule, in every way that it could go.
part proofs/forecast

import ./block { free_for }
import ./crew { Crew, Group, able }
import ./fraction { Fraction }
import ./history { History, Question, Subject, draw_of }
import ./morning { Headcount, Morning }
import ./odds { expected }
import ./plan { Demand, Plan }
import ./ratio { Ratio, sum_goes_on, sums_join }
import ./roster { people_in, people_of }
import ./rules { Rule }
import ./spread { Spread, StateLimit }
import ./tally { Tally }
import ./week { Day, Length, days_in_week, max_length }

// What happens to the trips of one length.
pub data Outcome { length: Length, tally: Tally }

pub data DayForecast {
  morning: Morning,
  outcomes: List<Outcome>,
  all_covered: Fraction,         // The chance that none of the day's trips is uncovered.
  all_covered_so_far: Fraction,  // The same, for this day and all before it.
}

pub data Forecast { rule: Rule, days: List<DayForecast> } where days.size == days_in_week

// Puts a day's demands in the order in which the rule fills them.
fn in_turn(demands: [Demand], rule: Rule) -> List<Demand> {
  claim is_permutation(result, demands)
  claim every at in 1..result.size {
    if rule is :shortest {
      result[at - 1].length <= result[at].length
    } else {
      result[at - 1].length >= result[at].length
    }
  }

  demands.sorted_by(each => rule.turn(each.length))
}

spec fn draws_of(today: Day, demands: [Demand]) -> [history.Draw] {
  demands.map(demand => draw_of(today, demand.length, demand.odds))
}

spec fn draws_on(today: Day, plan: Plan, rule: Rule) -> [history.Draw] {
  draws_of(today, in_turn(plan.days[today], rule))
}

// The plan's people, and all that's drawn before `today`.
spec fn history_before(today: Int, plan: Plan, rule: Rule) -> History {
  if not (0 < today <= days_in_week) {
    return History { people: people_in(plan.blocks.value), rule, draws: [] }
  }

  history_before(today - 1, plan, rule).then(draws_on(today - 1, plan, rule))
}

// Whether it has the expected openings and covered trips of a draw that comes after `past`.
spec fn Outcome.is_exact(self, past: History, draw: history.Draw) -> Bool {
  covered = past.expected(draw.trip.day, :covered(draw.trip.length, draw.odds))
  @length == draw.trip.length
    and @tally.openings_ratio().equals(Ratio(expected(draw.odds.weights), draw.odds.total.value()))
    and Ratio(@tally.covered.value(), @tally.scale.value())
      == Ratio(covered.top, covered.bottom * draw.odds.total.value())
}

// Whether each of its numbers is the expected value, for a day of these draws after `past`.
spec fn DayForecast.is_exact(
  self,
  past: History,
  today: Day,
  draws: [history.Draw],
  merged_from: Length?,
) -> Bool {
  (every headcount: Headcount {
    if headcount.is_kept(merged_from) {
      @morning.expected(headcount) == past.expected(today, :free(headcount))
    }
  })
    and @outcomes.size == draws.size
    and (every at, draw in draws { @outcomes[at].is_exact(past.then(draws[..at]), draw) })
    and @all_covered.value() == past.then(draws).expected(today, :clear_today)
    and @all_covered_so_far.value() == past.then(draws).expected(today, :clear_week)
}

// People who have at least `merged_from` days left on a morning are counted together, so a Morning
// can't say how many more than that they have. Fails if the crew could be in more than `limit`
// states at any point in the week.
pub fn Forecast.new(plan: Plan, rule: Rule, merged_from: Length?, limit: StateLimit) -> Forecast {
  proved require plan.can_merge(merged_from)
  claim if succeeds { result.rule == rule }

  // Every number is what you'd get by playing out every possible week, person by person, with
  // the blocks at their full lengths and the booked trips in the diaries.
  claim if succeeds {
    every today: Day {
      result.days[today].is_exact(
        history_before(today, plan, rule),
        today,
        draws_on(today, plan, rule),
        merged_from,
      )
    }
  }

  groups = plan.starting_groups(merged_from)
  crew = Crew(groups)
  proof roster.groups_count_their_people(groups)
  proof roster.groups_count_their_people(crew.groups)
  var spread = Spread.certain(crew, limit), days = List<DayForecast>()
  for today, demands in plan.days {
    invariant spread.follows(counted_before(today, groups, plan, rule), today - 1)
    invariant every day in 0..today {
      days[day].is_exact(
        counted_before(day, groups, plan, rule),
        day,
        draws_on(day, plan, rule),
        none,
      )
    }

    days.push(play_day(edit spread, rule, today, in_turn(demands, rule)))
  }

  prove every today: Day {
    days[today].is_exact(
      history_before(today, plan, rule),
      today,
      draws_on(today, plan, rule),
      merged_from,
    )
  } by {
    grouping_keeps_exact(days[today], plan, groups, rule, today, merged_from)
  }

  Forecast { rule, days }
}

// Two plans that differ only in the odds after `today` have the same forecast up to then. A longer
// trip on a later day can only change who is counted together in the morning.
pub proof fn later_days_are_unseen(
  a: Plan,
  b: Plan,
  a_merged_from: Length?,
  b_merged_from: Length?,
  rule: Rule,
  limit: StateLimit,
  today: Day,
) {
  require a.blocks == b.blocks
  require every day in 0..=today { a.days[day] == b.days[day] }
  require a.can_merge(a_merged_from), b.can_merge(b_merged_from)
  require Forecast(a, rule, a_merged_from, limit) succeeds,
    Forecast(b, rule, b_merged_from, limit) succeeds

  spec ours = Forecast(a, rule, a_merged_from, limit).days[today]
  spec theirs = Forecast(b, rule, b_merged_from, limit).days[today]
  claim ours.outcomes == theirs.outcomes
  claim ours.all_covered == theirs.all_covered
  claim ours.all_covered_so_far == theirs.all_covered_so_far
  claim every headcount: Headcount {
    if headcount.is_kept(a_merged_from) and headcount.is_kept(b_merged_from) {
      ours.morning.expected(headcount) == theirs.morning.expected(headcount)
    }
  }

  // Both are exact for the same history, which has none of the later days in it.
  same_days_same_history(a, b, rule, today)
  same_days_same_history(b, b, rule, today)
  exact_days_agree(
    ours,
    theirs,
    history_before(today, a, rule),
    today,
    draws_on(today, a, rule),
    a_merged_from,
    b_merged_from,
  )
}

// Fills the demands in the order that they're given.
fn play_day(edit spread: Spread, rule: Rule, today: Day, demands: [Demand]) -> DayForecast {
  claim every past: History {
    if succeeds and past.rule == rule and (old spread).follows(past, today - 1) {
      result.is_exact(past, today, draws_of(today, demands), none)
        and spread.follows(past.then(draws_of(today, demands)), today)
    }
  }

  spec draws = draws_of(today, demands)
  spread.start_day(today)
  spec at_dawn = spread
  morning = spread.morning(today)
  var outcomes = List<Outcome>()
  for done, demand in demands {
    invariant outcomes.size == done
    invariant every past: History {
      if past.rule == rule and at_dawn.follows(past, today) {
        spread.follows(past.then(draws[..done]), today)
      }
    }

    invariant every past: History {
      if past.rule == rule and at_dawn.follows(past, today) {
        every at in 0..done { outcomes[at].is_exact(past.then(draws[..at]), draws[at]) }
      }
    }

    prove every past: History {
      past.then(draws[..done]).then([draws[done]]) == past.then(draws[..done + 1])
    }

    prove draws[done] == draw_of(today, demand.length, demand.odds)
    tally = spread.open(rule, today, demand.length, demand.odds)
    outcomes.push(Outcome { length: demand.length, tally })
  }

  DayForecast {
    morning,
    outcomes,
    all_covered: spread.clear_today(),
    all_covered_so_far: spread.clear_week(),
  }
}

pub spec fn openings_in(outcomes: [Outcome]) -> Ratio {
  Ratio.sum(outcomes.map(outcome => outcome.tally.openings_ratio()))
}

pub spec fn uncovered_in(outcomes: [Outcome]) -> Ratio {
  Ratio.sum(outcomes.map(outcome => outcome.tally.uncovered_ratio()))
}

pub fn total(outcomes: [Outcome]) -> Tally {
  claim result.openings_ratio().equals(openings_in(outcomes))
  claim result.uncovered_ratio().equals(uncovered_in(outcomes))

  Tally.sum(outcomes.map(outcome => outcome.tally))
}

pub fn Forecast.outcomes(self) -> List<Outcome> {
  // The week's trips add up to the same as its days' do.
  claim openings_in(result) == Ratio.sum(@days.map(day => openings_in(day.outcomes)))
  claim uncovered_in(result) == Ratio.sum(@days.map(day => uncovered_in(day.outcomes)))

  proof days_add_up(@days)
  @days.flat_map(day => day.outcomes)
}

// Returns the expected number of uncovered trips in the week.
pub fn Forecast.uncovered(self) -> Fraction {
  claim result.value().equals(Ratio.sum(@days.map(day => uncovered_in(day.outcomes))))

  total(@outcomes()).expected_uncovered()
}

spec fn Outcome.uncovered_days(self) -> Ratio {
  Ratio(@tally.uncovered_ratio().top * @length, @tally.uncovered_ratio().bottom)
}

// Returns the expected total length of the week's uncovered trips.
pub fn Forecast.uncovered_days(self) -> Fraction {
  claim result.value().equals(Ratio.sum(@outcomes().map(outcome => outcome.uncovered_days())))

  outcomes = @outcomes()
  var sum = Fraction(0)
  for done, outcome in outcomes {
    invariant sum.value().equals(Ratio.sum(outcomes[..done].map(each => each.uncovered_days())))

    spec before = sum
    sum = sum.add(outcome.tally.expected_uncovered().times(outcome.length))
    proof sum_goes_on(
      outcomes[..done].map(each => each.uncovered_days()),
      outcome.uncovered_days(),
      before.value(),
      sum.value(),
    )
  }

  sum
}

// Returns the chance that no trip goes uncovered all week.
pub fn Forecast.all_covered(self) -> Fraction {
  claim @days.last() is some(sunday) and result == sunday.all_covered_so_far

  @days[days_in_week - 1].all_covered_so_far
}
