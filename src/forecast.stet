// Plays out a week under one rule, in every way that it could go.
import ./crew { Crew }
import ./fraction { Fraction }
import ./morning { Morning }
import ./plan { Demand, Plan }
import ./rules { Rule }
import ./spread { Spread }
import ./tally { Tally }
import ./week { Day, Length, days_in_week }

// What happens to the trips of one length.
pub data Outcome { length: Length, tally: Tally }

pub data DayForecast {
  morning: Morning,
  outcomes: List<Outcome>,
  all_covered: Fraction,         // The chance that none of the day's trips is uncovered.
  all_covered_so_far: Fraction,  // The same, for this day and all before it.
}

pub data Forecast { rule: Rule, days: List<DayForecast> } where days.size == days_in_week

pub fn Forecast.new(plan: Plan, rule: Rule) -> Forecast {
  claim result.rule == rule

  var spread = Spread.certain(Crew(plan.blocks)), days = List<DayForecast>()
  for today, demands in plan.days { days.push(play_day(edit spread, rule, today, demands)) }
  Forecast { rule, days }
}

// Two plans that differ only in the odds after `today` have the same forecast up to then.
pub proof fn later_days_are_unseen(a: Plan, b: Plan, rule: Rule, today: Day) {
  require a.blocks == b.blocks
  require every day in 0..=today { a.days[day] == b.days[day] }

  claim identical(Forecast(a, rule).days[today], Forecast(b, rule).days[today])
}

fn play_day(edit spread: Spread, rule: Rule, today: Day, demands: [Demand]) -> DayForecast {
  spread.start_day(today)
  morning = spread.morning(today)
  var outcomes = List<Outcome>()
  for demand in demands.sorted_by(each => rule.turn(each.length)) {
    tally = spread.open(rule, today, demand.length, demand.odds)
    outcomes.push(Outcome { length: demand.length, tally })
  }

  DayForecast {
    morning,
    outcomes,
    all_covered: spread.clear_today(),
    all_covered_so_far: spread.clear_week(),
  }
}

pub fn total(outcomes: [Outcome]) -> Tally { Tally.sum(outcomes.map(outcome => outcome.tally)) }

pub fn Forecast.outcomes(self) -> List<Outcome> { @days.flat_map(day => day.outcomes) }

// Returns the expected number of uncovered trips in the week.
pub fn Forecast.uncovered(self) -> Fraction { total(@outcomes()).expected_uncovered() }

// Returns the expected total length of the week's uncovered trips.
pub fn Forecast.uncovered_days(self) -> Fraction {
  var sum = Fraction(0)
  for outcome in @outcomes() {
    sum = sum.add(outcome.tally.expected_uncovered().times(outcome.length))
  }

  sum
}

// Returns the chance that no trip goes uncovered all week.
pub fn Forecast.all_covered(self) -> Fraction { @days[days_in_week - 1].all_covered_so_far }
