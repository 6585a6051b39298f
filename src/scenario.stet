// The scenarios that a week may bring, and the plan that holds in each.
import ./block { Block }
import ./fraction { Fraction }
import ./odds { WrongTotal }
import ./plan { Days, Demand, Plan, has_lengths_of, lengths_in, no_trips }
import ./ratio { Ratio }
import ./week { Day, Length, days_in_week }

// `days` has only the odds that are given for it by `in`. A plan with no scenario lines has one
// scenario, which has no name.
pub data Scenario { name: Text?, chance: Fraction, days: Days }

pub spec fn total_chance(scenarios: [Scenario]) -> Ratio {
  Ratio.sum(scenarios.map(scenario => scenario.chance.value()))
}

// Exactly one of the scenarios happens. `usual` has the odds of the lines without `in`.
pub type WholePlan { pub readonly usual: Plan, pub readonly scenarios: List<Scenario> }
  claim total_chance(@scenarios).equals(Ratio(1, 1))
  claim every scenario in @scenarios { has_lengths_of(@usual.scenario_lengths, scenario.days) }

pub fn WholePlan.new(blocks: [Block], days: Days, scenarios: [Scenario]) -> WholePlan {
  // The scenarios are refused if their chances don't add up to 1, and only then.
  claim succeeds == total_chance(scenarios).equals(Ratio(1, 1))
  claim if succeeds {
    result.usual.blocks.value == blocks
      and result.usual.days == days
      and result.scenarios == scenarios
  }

  sum = Fraction.sum(scenarios.map(scenario => scenario.chance))
  if sum.compare(Fraction(1)) != 0 { fail WrongTotal { sum } }

  var lengths = Set<Length>()
  for done, scenario in scenarios {
    invariant every earlier in scenarios[..done] { has_lengths_of(lengths.keys(), earlier.days) }

    lengths.extend(lengths_in(scenario.days))
  }

  usual = Plan { blocks: Frozen.of(copy blocks), days, scenario_lengths: lengths.keys() }
  WholePlan { usual, scenarios }
}

// A week in which this plan is sure to hold.
pub fn WholePlan.certain(take plan: Plan) -> WholePlan {
  claim result.scenarios.size == 1 and result.plan_in(result.scenarios[0]) == old plan

  only = Scenario { name: none, chance: Fraction(1), days: no_trips() }
  WholePlan { usual: plan, scenarios: [only] }
}

pub fn WholePlan.has_scenario_lines(self) -> Bool { @scenarios.any(each => each.name is not none) }

// Returns the plan that holds if this scenario happens.
pub fn WholePlan.plan_in(self, scenario: Scenario) -> Plan {
  claim result.blocks == @usual.blocks and result.scenario_lengths == @usual.scenario_lengths

  // It has the scenario's own odds, and the usual ones for each other day and length.
  claim every day: Day, demand: Demand {
    result.days[day].count_of(demand)
      == if any own in scenario.days[day] { own.length == demand.length } {
        scenario.days[day].count_of(demand)
      } else {
        @usual.days[day].count_of(demand)
      }
  }

  days = List.filled_by(days_in_week, day => replaced(@usual.days[day], scenario.days[day]))
  Plan { ..@usual, days }
}

// The mornings of different scenarios can be added up, since all count the same people together.
pub proof fn scenarios_share_the_longest_trip(plan: WholePlan, scenario: Scenario) {
  require plan.scenarios.has(scenario)
  claim plan.plan_in(scenario).merged_from() == plan.usual.merged_from()

  own = plan.plan_in(scenario)
  prove every length: Int {
    own.has_trips_up_to(length) == plan.usual.has_trips_up_to(length)
  }
}

fn replaced(usual: [Demand], own: [Demand]) -> List<Demand> {
  usual.filter(demand => not own.any(other => other.length == demand.length)) + own
}

// Returns the plan as if the scenario with this name were certain, or none if there isn't one.
pub fn WholePlan.only(self, name: Str) -> WholePlan? {
  claim (result is none) == every scenario in @scenarios { scenario.name != name }
  claim if result is some(alone) {
    any scenario in @scenarios {
      scenario.name == name and identical(alone, WholePlan.certain(@plan_in(scenario)))
    }
  }

  scenario = try @scenarios.first_where(each => each.name == name)
  WholePlan.certain(@plan_in(scenario))
}

// Returns the plan with one more person on standby, in every scenario.
pub fn WholePlan.with_block(self, start: Day, length: Length) -> WholePlan {
  claim result.scenarios == @scenarios
  claim every scenario in @scenarios {
    result.plan_in(scenario) == @plan_in(scenario).with_block(start, length)
  }

  WholePlan { ..self, usual: @usual.with_block(start, length) }
}
