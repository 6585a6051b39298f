// Tries one extra block on each day, and recommends the start that leaves the fewest trips
// uncovered. The scheduler commits before knowing the scenario, so that's by the weighted number.
import ./blend { Blend }
import ./fraction { at_most_is_transitive, find_least }
import ./spread { StateLimit }
import ./week { Day, Length, days_in_week }
import ./whole_plan { WholePlan }

// The forecasts are in the order of their starts, from Monday.
pub type ByStart { pub readonly forecasts: List<Blend>, pub readonly recommended: Day? }
  where forecasts.size == days_in_week
  // No start leaves fewer trips uncovered, and a tie goes to the first.
  claim if @recommended is some(best) {
    every at, other in @forecasts {
      @forecasts[best].uncovered().is_at_most(other.uncovered())
        and (at >= best or not other.uncovered().is_at_most(@forecasts[best].uncovered()))
    }
  }

// `without` is the forecast with no extra block.
fn ByStart.new(take forecasts: List<Blend>, without: Blend) -> ByStart {
  require forecasts.size == days_in_week
  claim identical(result.forecasts, old forecasts)
  claim result.is_against(without)

  best = find_least(forecasts.map(forecast => forecast.uncovered()))
  helps = forecasts[best].uncovered().compare(without.uncovered()) < 0
  prove every other in forecasts { helps or without.uncovered().is_at_most(other.uncovered()) } by {
    at_most_is_transitive(without.uncovered(), forecasts[best].uncovered(), other.uncovered())
  }

  ByStart { forecasts, recommended: if helps { best } else { none } }
}

// Whether its recommended start leaves fewer trips uncovered than `without`, or else no start does.
spec fn ByStart.is_against(self, without: Blend) -> Bool {
  match @recommended {
    some(best) => not without.uncovered().is_at_most(@forecasts[best].uncovered())
    none => every other in @forecasts { without.uncovered().is_at_most(other.uncovered()) }
  }
}

// Returns true if a start is recommended, and this one is that or is exactly as good.
pub fn ByStart.is_best(self, start: Day) -> Bool {
  claim result
    == (@recommended is some(best)
      and @forecasts[start].uncovered().value().equals(@forecasts[best].uncovered().value()))

  best = @recommended else return false
  @forecasts[start].uncovered().compare(@forecasts[best].uncovered()) == 0
}

// Each start is tried under the rule of `without`, which is the plan's forecast as it stands.
pub fn compare_starts(
  plan: WholePlan,
  without: Blend,
  length: Length,
  limit: StateLimit,
) -> ByStart {
  claim if succeeds {
    every start: Day {
      identical(result.forecasts[start], Blend(plan.with_block(start, length), without.rule, limit))
    }
  }

  // It's refused only if some start's forecast is.
  claim if fails {
    any start: Day {
      Blend(plan.with_block(start, length), without.rule, limit) fails
    }
  }

  claim if succeeds { result.is_against(without) }
  claim if succeeds and result.recommended is some(best) {
    every start: Day {
      result.forecasts[best].uncovered()
        .is_at_most(Blend(plan.with_block(start, length), without.rule, limit).uncovered())
    }
  }

  var forecasts = List<Blend>()
  for start in 0..days_in_week {
    forecasts.push(Blend(plan.with_block(start, length), without.rule, limit))
  }

  ByStart(forecasts, without)
}
