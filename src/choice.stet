// Forecasts each of several alternatives, and picks the one that leaves the fewest trips uncovered.
// The scheduler commits before knowing the scenario, so that's by the weighted number.
import ./blend { Blend }
import ./fraction { find_least }
import ./rules { Rule }
import ./whole_plan { WholePlan }
import ./spread { StateLimit }
import ./week { Day, Length, days_in_week }

// `best` is a position in `forecasts`.
pub type Choice { pub readonly forecasts: List<Blend>, pub readonly best: Size }
  where best < forecasts.size
  claim every other in @forecasts { @forecasts[@best].uncovered().is_at_most(other.uncovered()) }

  // A tie goes to the first.
  claim every other in @forecasts[..@best] {
    not other.uncovered().is_at_most(@forecasts[@best].uncovered())
  }

fn Choice.new(take forecasts: List<Blend>) -> Choice {
  require forecasts.size > 0
  claim identical(result.forecasts, old forecasts)

  best = find_least(forecasts.map(forecast => forecast.uncovered()))
  Choice { forecasts, best }
}

pub fn Choice.winner(self) -> read Blend {
  claim identical(result, @forecasts[@best])

  @forecasts[@best]
}

// Returns true if the forecast at `at` is the best one, or exactly as good.
pub fn Choice.is_best(self, at: Size) -> Bool {
  require at < @forecasts.size
  claim result == @forecasts[at].uncovered().value().equals(@winner().uncovered().value())

  @forecasts[at].uncovered().compare(@winner().uncovered()) == 0
}

// Returns true if the best one leaves fewer trips uncovered than `other` does.
pub fn Choice.improves_on(self, other: Blend) -> Bool {
  claim result == not other.uncovered().is_at_most(@winner().uncovered())

  @winner().uncovered().compare(other.uncovered()) < 0
}

// Tries one extra block on each day. The forecasts are in the order of their starts, from Monday.
pub fn compare_starts(plan: WholePlan, rule: Rule, length: Length, limit: StateLimit) -> Choice {
  claim if succeeds { result.forecasts.size == days_in_week }
  claim if succeeds {
    every start: Day {
      identical(result.forecasts[start], Blend(plan.with_block(start, length), rule, limit))
    }
  }

  claim if succeeds {
    identical(result.winner(), Blend(plan.with_block(result.best, length), rule, limit))
  }

  claim if succeeds {
    every start: Day {
      result.winner()
        .uncovered()
        .is_at_most(Blend(plan.with_block(start, length), rule, limit).uncovered())
    }
  }

  var forecasts = List<Blend>()
  for start in 0..days_in_week {
    forecasts.push(Blend(plan.with_block(start, length), rule, limit))
  }

  Choice(forecasts)
}
