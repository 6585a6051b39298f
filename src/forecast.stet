// Plays out a week under one rule, in every way that it could go.
part proofs/forecast

import ./crew { Crew }
import ./fraction { Fraction }
import ./morning { Morning }
import ./plan { Demand, Plan }
import ./ratio { Ratio, sum_goes_on, sums_join }
import ./rules { Rule }
import ./spread { Spread }
import ./tally { Tally }
import ./week { Day, Length, days_in_week }

// What happens to the trips of one length.
pub data Outcome { length: Length, tally: Tally }

pub data DayForecast {
  morning: Morning,
  outcomes: List<Outcome>,
  all_covered: Fraction,         // The chance that none of the day's trips is uncovered.
  all_covered_so_far: Fraction,  // The same, for this day and all before it.
}

pub data Forecast { rule: Rule, days: List<DayForecast> } where days.size == days_in_week

pub fn Forecast.new(plan: Plan, rule: Rule) -> Forecast {
  claim result.rule == rule

  var spread = Spread.certain(Crew(plan.blocks)), days = List<DayForecast>()
  for today, demands in plan.days { days.push(play_day(edit spread, rule, today, demands)) }
  Forecast { rule, days }
}

// Two plans that differ only in the odds after `today` have the same forecast up to then.
pub proof fn later_days_are_unseen(a: Plan, b: Plan, rule: Rule, today: Day) {
  require a.blocks == b.blocks
  require every day in 0..=today { a.days[day] == b.days[day] }

  claim identical(Forecast(a, rule).days[today], Forecast(b, rule).days[today])
}

fn play_day(edit spread: Spread, rule: Rule, today: Day, demands: [Demand]) -> DayForecast {
  spread.start_day(today)
  morning = spread.morning(today)
  var outcomes = List<Outcome>()
  for demand in demands.sorted_by(each => rule.turn(each.length)) {
    tally = spread.open(rule, today, demand.length, demand.odds)
    outcomes.push(Outcome { length: demand.length, tally })
  }

  DayForecast {
    morning,
    outcomes,
    all_covered: spread.clear_today(),
    all_covered_so_far: spread.clear_week(),
  }
}

pub spec fn opened_in(outcomes: [Outcome]) -> Ratio {
  Ratio.sum(outcomes.map(outcome => outcome.tally.opened()))
}

pub spec fn lost_in(outcomes: [Outcome]) -> Ratio {
  Ratio.sum(outcomes.map(outcome => outcome.tally.lost()))
}

pub fn total(outcomes: [Outcome]) -> Tally {
  claim result.opened().equals(opened_in(outcomes))
  claim result.lost().equals(lost_in(outcomes))

  Tally.sum(outcomes.map(outcome => outcome.tally))
}

pub fn Forecast.outcomes(self) -> List<Outcome> {
  // The week's trips add up to the same as its days' do.
  claim opened_in(result) == Ratio.sum(@days.map(day => opened_in(day.outcomes)))
  claim lost_in(result) == Ratio.sum(@days.map(day => lost_in(day.outcomes)))

  proof days_add_up(@days)
  @days.flat_map(day => day.outcomes)
}

// Returns the expected number of uncovered trips in the week.
pub fn Forecast.uncovered(self) -> Fraction {
  claim result.value().equals(Ratio.sum(@days.map(day => lost_in(day.outcomes))))

  total(@outcomes()).expected_uncovered()
}

spec fn Outcome.days_lost(self) -> Ratio {
  Ratio(@tally.lost().top * @length, @tally.lost().bottom)
}

// Returns the expected total length of the week's uncovered trips.
pub fn Forecast.uncovered_days(self) -> Fraction {
  claim result.value().equals(Ratio.sum(@outcomes().map(outcome => outcome.days_lost())))

  outcomes = @outcomes()
  var sum = Fraction(0)
  for done, outcome in outcomes {
    invariant sum.value().equals(Ratio.sum(outcomes[..done].map(each => each.days_lost())))

    spec before = sum
    sum = sum.add(outcome.tally.expected_uncovered().times(outcome.length))
    proof sum_goes_on(
      outcomes[..done].map(each => each.days_lost()),
      outcome.days_lost(),
      before.value(),
      sum.value(),
    )
  }

  sum
}

// Returns the chance that no trip goes uncovered all week.
pub fn Forecast.all_covered(self) -> Fraction { @days[days_in_week - 1].all_covered_so_far }
