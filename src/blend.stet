// Forecasts each scenario on its own, under one rule, and weights their numbers by their chances.
import ./forecast { Forecast }
import ./fraction { Fraction }
import ./ratio { Ratio }
import ./rules { Rule }
import ./spread { StateLimit }
import ./tally { Tally }
import ./week { Length }
import ./whole_plan { WholePlan }

// One scenario's chance, and its week if it happens.
pub data Part { chance: Fraction, forecast: Forecast }

// The parts are in the order of the plan's cases. Their mornings can be added up, since all
// count together the same people, who are those with at least `merged_from` days left.
pub data Blend { rule: Rule, merged_from: Length?, parts: List<Part> }

// Only one scenario's states are in memory at a time, and each has the whole limit to itself.
pub fn Blend.new(plan: WholePlan, rule: Rule, limit: StateLimit) -> Blend {
  claim if succeeds {
    result.rule == rule
      and result.merged_from == plan.merged_from()
      and result.parts.size == plan.prospect.cases().size
  }

  claim if succeeds {
    every at, case in plan.prospect.cases() {
      result.parts[at].chance == case.chance
        and identical(
          result.parts[at].forecast,
          Forecast(plan.plan_in(case), rule, plan.merged_from(), limit),
        )
    }
  }

  // It's refused only if some scenario would be on its own.
  claim if fails {
    any case in plan.prospect.cases() {
      Forecast(plan.plan_in(case), rule, plan.merged_from(), limit) fails
    }
  }

  merged_from = plan.merged_from()
  var parts = List<Part>()
  cases = plan.prospect.cases()
  for done, case in cases {
    invariant parts.size == done and every at, earlier in cases[..done] {
      Forecast(plan.plan_in(earlier), rule, merged_from, limit) returns made
        and parts[at].chance == earlier.chance
        and identical(parts[at].forecast, made)
    }

    forecast = Forecast(plan.plan_in(case), rule, merged_from, limit)
    parts.push(Part { chance: case.chance, forecast })
  }

  Blend { rule, merged_from, parts }
}

// Returns the week as if the scenario at `at` were certain.
pub fn Blend.given(self, at: Size) -> Blend {
  require at < @parts.size
  claim result.rule == @rule and result.merged_from == @merged_from and result.parts.size == 1
  claim result.parts[0].chance.value() == Ratio(1, 1)
  claim identical(result.parts[0].forecast, @parts[at].forecast)

  part = Part { chance: Fraction(1), forecast: @parts[at].forecast }
  Blend { rule: @rule, merged_from: @merged_from, parts: [part] }
}

// Whether it's the sum of a term for each scenario, which is its chance times its own number.
spec fn Blend.adds_up_to(self, sum: Ratio, number: fn(Forecast) -> Ratio) -> Bool {
  every terms: List<Ratio> {
    are_right = terms.size == @parts.size and every at, part in @parts {
      terms[at] == part.chance.value().times(number(part.forecast))
    }

    if are_right { sum.equals(Ratio.sum(terms)) }
  }
}

// Weights a chance or an expected number. It would be wrong for a share, which needs `trips`.
pub fn Blend.weighted(self, number: fn(Forecast) -> Fraction) -> Fraction {
  claim @adds_up_to(result.value(), week => number(week).value())

  // What can happen in any scenario, however rare, is never made out to be impossible.
  claim every part in @parts {
    if part.chance.top.value() > 0 and number(part.forecast).top.value() > 0 {
      result.top.value() > 0
    }
  }

  Fraction.sum(@parts.map(part => part.chance.mul(number(part.forecast))))
}

// Weights the openings, and the covered and uncovered trips.
pub fn Blend.trips(self, tally: fn(Forecast) -> Tally) -> Tally {
  claim @adds_up_to(result.openings_ratio(), week => tally(week).openings_ratio())
  claim @adds_up_to(result.uncovered_ratio(), week => tally(week).uncovered_ratio())

  Tally.sum(@parts.map(part => tally(part.forecast).weighted(part.chance)))
}

// Returns the expected number of uncovered trips in the week.
pub fn Blend.uncovered(self) -> Fraction {
  claim @adds_up_to(result.value(), week => week.uncovered().value())

  @weighted(Forecast.uncovered)
}
