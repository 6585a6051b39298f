// Forecasts each of several alternatives, and picks the one that leaves the fewest trips uncovered.
import ./forecast { Forecast }
import ./fraction { find_least }
import ./plan { Plan }
import ./rules { Rule }
import ./week { Day, Length, days_in_week }

// `best` is a position in `forecasts`.
pub type Choice { pub readonly forecasts: List<Forecast>, pub readonly best: Size }
  where best < forecasts.size
  claim every other in @forecasts { @forecasts[@best].uncovered().is_at_most(other.uncovered()) }

  // A tie goes to the first.
  claim every other in @forecasts[..@best] {
    not other.uncovered().is_at_most(@forecasts[@best].uncovered())
  }

fn Choice.new(take forecasts: List<Forecast>) -> Choice {
  require forecasts.size > 0
  claim identical(result.forecasts, old forecasts)

  best = find_least(forecasts.map(forecast => forecast.uncovered()))
  Choice { forecasts, best }
}

pub fn Choice.winner(self) -> read Forecast {
  claim identical(result, @forecasts[@best])

  @forecasts[@best]
}

// Returns true if the forecast at `at` is the best one, or exactly as good.
pub fn Choice.is_best(self, at: Size) -> Bool {
  require at < @forecasts.size
  claim result == @forecasts[at].uncovered().value().equals(@winner().uncovered().value())

  @forecasts[at].uncovered().compare(@winner().uncovered()) == 0
}

pub fn compare_rules(plan: Plan) -> Choice {
  // Each rule's forecast is at that rule's position.
  claim if succeeds { result.forecasts.size == Rule.all.size }
  claim if succeeds {
    every rule: Rule { identical(result.forecasts[Int(rule)], Forecast(plan, rule)) }
  }

  claim if succeeds {
    every rule: Rule {
      result.winner().uncovered().is_at_most(Forecast(plan, rule).uncovered())
    }
  }

  claim if succeeds {
    identical(result.winner(), Forecast(plan, result.winner().rule))
  }

  Choice(Rule.all.map(rule => Forecast(plan, rule)))
}

// Tries one extra block on each day. The forecasts are in the order of their starts, from Monday.
pub fn compare_starts(plan: Plan, rule: Rule, length: Length) -> Choice {
  claim if succeeds { result.forecasts.size == days_in_week }
  claim if succeeds {
    every start: Day {
      identical(result.forecasts[start], Forecast(plan.with_block(start, length), rule))
    }
  }

  claim if succeeds {
    identical(result.winner(), Forecast(plan.with_block(result.best, length), rule))
  }

  claim if succeeds {
    every start: Day {
      result.winner()
        .uncovered()
        .is_at_most(Forecast(plan.with_block(start, length), rule).uncovered())
    }
  }

  var forecasts = List<Forecast>()
  for start in 0..days_in_week {
    forecasts.push(Forecast(plan.with_block(start, length), rule))
  }

  Choice(forecasts)
}
