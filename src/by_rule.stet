// Forecasts each rule, and picks the one that leaves the fewest trips uncovered. The scheduler
// commits before knowing the scenario, so that's by the weighted number.
import ./blend { Blend }
import ./fraction { Fraction, find_least }
import ./rules { Rule }
import ./spread { StateLimit, TooBig }
import ./whole_plan { WholePlan }

// Each rule's forecast is at that rule's position, and is none if it's too big.
pub type ByRule { pub readonly forecasts: List<Blend?>, pub readonly best: Rule? }
  where forecasts.size == Rule.all.size
  // There's a best just if all four were worked out.
  claim (@best is not none) == every forecast in @forecasts { forecast is not none }

  // No rule leaves fewer trips uncovered, and a tie goes to the first.
  claim if @best is some(best) and @forecasts[Int(best)] is some(winner) {
    every at, forecast in @forecasts {
      forecast is some(other)
        and winner.uncovered().is_at_most(other.uncovered())
        and (at >= Int(best) or not other.uncovered().is_at_most(winner.uncovered()))
    }
  }

fn ByRule.new(take forecasts: List<Blend?>) -> ByRule {
  require forecasts.size == Rule.all.size
  claim identical(result.forecasts, old forecasts)

  var uncovered = List<Fraction>()
  for forecast in forecasts {
    known = forecast else return ByRule { forecasts, best: none }
    uncovered.push(known.uncovered())
  }

  ByRule { forecasts, best: Rule.all[find_least(uncovered)] }
}

// Returns true if there's a best rule, and this one is that or is exactly as good.
pub fn ByRule.is_best(self, rule: Rule) -> Bool {
  claim result
    == (@best is some(best)
      and @forecasts[Int(best)] is some(winner)
      and @forecasts[Int(rule)] is some(forecast)
      and forecast.uncovered().value().equals(winner.uncovered().value()))

  best = @best else return false
  @forecast_of(rule).uncovered().compare(@forecast_of(best).uncovered()) == 0
}

pub fn ByRule.forecast_of(self, rule: Rule) -> read Blend {
  proved require @forecasts[Int(rule)] is not none
  claim @forecasts[Int(rule)] is some(forecast) and identical(result, forecast)

  @forecasts[Int(rule)] else panic("the rule wasn't too big")
}

// Whether it has the forecast of every rule that fits the limit, and of no other.
pub spec fn ByRule.is_for(self, plan: WholePlan, limit: StateLimit) -> Bool {
  every rule: Rule {
    if @forecasts[Int(rule)] is some(kept) {
      Blend(plan, rule, limit) returns forecast and identical(kept, forecast)
    } else {
      Blend(plan, rule, limit) fails
    }
  }
}

// Fails if the rule that's named is too big. If none is named, all four have to fit.
pub fn compare_rules(plan: WholePlan, named: Rule?, limit: StateLimit) -> ByRule {
  claim if succeeds { result.is_for(plan, limit) }
  claim if named is some(rule) { fails == (Blend(plan, rule, limit) fails) }
  claim if named is none and succeeds { result.best is not none }

  // The best rule leaves no more trips uncovered than any other.
  claim if succeeds and result.best is some(best) {
    every rule: Rule {
      Blend(plan, best, limit).uncovered().is_at_most(Blend(plan, rule, limit).uncovered())
    }
  }

  // The rules that have to fit go first, so that a refusal doesn't wait for the others.
  var forecasts = Rule.all.map(rule => {
    if named is none or named == rule { some(Blend(plan, rule, limit)) } else { none }
  })

  for at, rule in Rule.all {
    if forecasts[at] is none { forecasts[at] = forecast_if_it_fits(plan, rule, limit) }
  }

  ByRule(forecasts)
}

fn forecast_if_it_fits(plan: WholePlan, rule: Rule, limit: StateLimit) -> Blend? {
  Blend(plan, rule, limit) catch TooBig {} { return none }
}
