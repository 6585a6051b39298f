// Forecasts each of several alternatives, and picks the one that leaves the fewest trips uncovered.
import ./forecast { Forecast }
import ./fraction { find_least }
import ./plan { Plan }
import ./rules { Rule }

// `best` is a position in `forecasts`.
pub type Choice { pub readonly forecasts: List<Forecast>, pub readonly best: Size }
  where best < forecasts.size

fn Choice.new(take forecasts: List<Forecast>) -> Choice {
  require forecasts.size > 0

  best = find_least(forecasts.map(forecast => forecast.uncovered()))
  Choice { forecasts, best }
}

pub fn Choice.winner(self) -> read Forecast { @forecasts[@best] }

// Returns true if the forecast at `at` is the best one, or exactly as good.
pub fn Choice.is_best(self, at: Size) -> Bool {
  @forecasts[at].uncovered().compare(@winner().uncovered()) == 0
}

// The forecasts are in the order of `Rule.all`.
pub fn compare_rules(plan: Plan) -> Choice {
  claim every rule: Rule {
    result.winner().uncovered().is_at_most(Forecast(plan, rule).uncovered())
  }

  claim identical(result.winner(), Forecast(plan, result.winner().rule))

  Choice(Rule.all.map(rule => Forecast(plan, rule)))
}
