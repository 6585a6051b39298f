// What the scheduler supplies, and the Plan that it gives for each scenario.
import ./block { Block }
import ./fraction { Fraction }
import ./odds { WrongTotal }
import ./plan { Days, Demand, Plan, has_length, lengths_in }
import ./ratio { Ratio }
import ./week { Day, Length, days_in_week, max_length }

// `days` has only the odds that are given for it by `in`. A plan with no scenario lines has one
// scenario, which has no name.
pub data Scenario { name: Text?, chance: Fraction, days: Days }

pub spec fn total_chance(scenarios: [Scenario]) -> Ratio {
  Ratio.sum(scenarios.map(scenario => scenario.chance.value()))
}

spec fn has_lengths_of(lengths: [Length], days: Days) -> Bool {
  every length: Length {
    if has_length(days, length) { lengths.has(length) }
  }
}

pub type WholePlan {
  pub readonly blocks: Frozen<List<Block>>,
  pub readonly usual: Days,                 // The odds of the lines without `in`.
  pub readonly scenarios: List<Scenario>,   // Exactly one of them happens.
  pub readonly trip_lengths: List<Length>,  // Each one that a trips line names, from the shortest.
}
  claim total_chance(@scenarios).equals(Ratio(1, 1))
  claim has_lengths_of(@trip_lengths, @usual)
  claim every scenario in @scenarios { has_lengths_of(@trip_lengths, scenario.days) }

pub fn WholePlan.new(blocks: [Block], usual: Days, scenarios: [Scenario]) -> WholePlan {
  // The scenarios are refused if their chances don't add up to 1, and only then.
  claim succeeds == total_chance(scenarios).equals(Ratio(1, 1))
  claim if succeeds {
    result.blocks.value == blocks and result.usual == usual and result.scenarios == scenarios
  }

  claim if succeeds { result.trip_lengths == lengths_named(usual, scenarios) }

  sum = Fraction.sum(scenarios.map(scenario => scenario.chance))
  if sum.compare(Fraction(1)) != 0 { fail WrongTotal { sum } }

  trip_lengths = lengths_named(usual, scenarios)
  WholePlan { blocks: Frozen.of(copy blocks), usual, scenarios, trip_lengths }
}

fn lengths_named(usual: Days, scenarios: [Scenario]) -> List<Length> {
  claim every length: Length {
    result.has(length)
      == (has_length(usual, length) or any each in scenarios { has_length(each.days, length) })
  }

  Set.of(lengths_in(usual) + scenarios.flat_map(each => lengths_in(each.days))).keys().sorted()
}

pub fn WholePlan.has_scenario_lines(self) -> Bool { @scenarios.any(each => each.name is not none) }

// Returns the plan that holds if this scenario happens.
pub fn WholePlan.plan_in(self, scenario: Scenario) -> Plan {
  claim result.blocks == @blocks

  // It has the scenario's own odds, and the usual ones for each other day and length.
  claim every day: Day, demand: Demand {
    result.days[day].count_of(demand)
      == if any own in scenario.days[day] { own.length == demand.length } {
        scenario.days[day].count_of(demand)
      } else {
        @usual[day].count_of(demand)
      }
  }

  Plan {
    blocks: @blocks,
    days: List.filled_by(days_in_week, day => replaced(@usual[day], scenario.days[day])),
  }
}

fn replaced(usual: [Demand], own: [Demand]) -> List<Demand> {
  usual.filter(demand => not own.any(other => other.length == demand.length)) + own
}

// Returns the plan as if the scenario with this name were certain, or none if there isn't one. It
// keeps the lengths of all the scenarios, so its report has the same columns.
pub fn WholePlan.only(self, name: Str) -> WholePlan? {
  claim (result is none) == every scenario in @scenarios { scenario.name != name }
  claim if result is some(alone) {
    alone == WholePlan { ..self, scenarios: alone.scenarios }
      and alone.scenarios.size == 1
      and any scenario in @scenarios {
        scenario.name == name and alone.scenarios[0].days == scenario.days
      }
  }

  scenario = try @scenarios.first_where(each => each.name == name)
  WholePlan {
    ..self,
    scenarios: [Scenario { name: none, chance: Fraction(1), days: scenario.days }],
  }
}

// Returns the plan with one more person on standby, in every scenario.
pub fn WholePlan.with_block(self, start: Day, length: Length) -> WholePlan {
  claim result.blocks.value == @blocks.value + [Block(start, length)]
  claim result == WholePlan { ..self, blocks: result.blocks }

  WholePlan { ..self, blocks: Frozen.of(@blocks.value + [Block(start, length)]) }
}

spec fn WholePlan.has_long_block(self) -> Bool {
  any block in @blocks.value { block.window.end - block.window.first > 7 }
}

// Whether no trips line names a length above this.
spec fn WholePlan.has_trips_up_to(self, length: Int) -> Bool {
  every named in @trip_lengths { named <= length }
}

fn WholePlan.longest_block(self) -> Length {
  claim (result > days_in_week) == @has_long_block()

  var longest: Length = 1
  for block in @blocks.value {
    longest = max(longest, block.window.end - block.window.first)
  }

  longest
}

fn WholePlan.longest_trip(self) -> Length {
  claim @has_trips_up_to(result) and (result == 1 or not @has_trips_up_to(result - 1))

  @trip_lengths.max() else 1
}

// Returns the length of the longest block or trip, which is the default for an extra block.
pub fn WholePlan.longest(self) -> Length { max(@longest_block(), @longest_trip()) }

// People who have at least this many days left are counted together, in every scenario. It's none
// if nobody is.
pub fn WholePlan.merged_from(self) -> Length? {
  // Nobody can have more days than the longest trip if that's `max_length`.
  claim (result is not none) == (@has_long_block() and @has_trips_up_to(max_length - 1))

  // It's one more than the longest trip.
  claim if result is some(from) {
    @has_trips_up_to(from - 1) and (from == 2 or not @has_trips_up_to(from - 2))
  }

  if @longest_block() > days_in_week { Length.of(@longest_trip() + 1) } else { none }
}
