// What the scheduler supplies, and the Plan that it gives in each case.
import ./block { Block }
import ./fraction { Fraction }
import ./odds { WrongTotal }
import ./plan { Days, Demand, Plan, has_length, lengths_in, no_trips }
import ./ratio { Ratio }
import ./week { Day, Length, days_in_week, max_length }

// `days` has only the odds that are given for it by `in`.
pub data Scenario { name: Text, chance: Fraction, days: Days }

// What the week may bring. It's certain if the plan declares no scenarios, or is cut down to one,
// and then these Days replace the usual odds as a scenario's do.
pub type Prospect = certain(Days) | one_of(List<Scenario>)

// A week to forecast, which happens with this chance. `days` replaces the usual odds.
pub data Case { chance: Fraction, days: Days }

pub fn Prospect.cases(self) -> List<Case> {
  claim match self {
    :certain(days) =>
      result.size == 1 and result[0].chance.value() == Ratio(1, 1) and result[0].days == days
    :one_of(scenarios) => result.size == scenarios.size and every at, scenario in scenarios {
      result[at].chance == scenario.chance and result[at].days == scenario.days
    }
  }

  match self {
    :certain(days) => [Case { chance: Fraction(1), days }]
    :one_of(scenarios) => scenarios.map(each => Case { chance: each.chance, days: each.days })
  }
}

spec fn total_chance(scenarios: [Scenario]) -> Ratio {
  Ratio.sum(scenarios.map(scenario => scenario.chance.value()))
}

spec fn has_lengths_of(lengths: [Length], days: Days) -> Bool {
  every length: Length {
    if has_length(days, length) { lengths.has(length) }
  }
}

pub type WholePlan {
  pub readonly blocks: Frozen<List<Block>>,
  pub readonly usual: Days,  // The odds of the lines without `in`.
  pub readonly prospect: Prospect,
  pub readonly trip_lengths: List<Length>,  // Each one that a trips line names, from the shortest.
}
  claim if @prospect is :one_of(scenarios) { total_chance(scenarios).equals(Ratio(1, 1)) }
  claim has_lengths_of(@trip_lengths, @usual)
  claim match @prospect {
    :certain(days) => has_lengths_of(@trip_lengths, days)
    :one_of(scenarios) => every each in scenarios { has_lengths_of(@trip_lengths, each.days) }
  }

// If there are no scenarios, the usual odds are certain to hold.
pub fn WholePlan.new(blocks: [Block], usual: Days, scenarios: [Scenario] = []) -> WholePlan {
  // The scenarios are refused if their chances don't add up to 1, and only then.
  claim succeeds == (scenarios.is_empty() or total_chance(scenarios).equals(Ratio(1, 1)))
  claim if succeeds {
    result.blocks.value == blocks
      and result.usual == usual
      and result.trip_lengths == lengths_named(usual, scenarios)
  }

  claim if succeeds {
    match result.prospect {
      :certain(days) => scenarios.is_empty() and every demands in days { demands.is_empty() }
      :one_of(kept) => not scenarios.is_empty() and kept == scenarios
    }
  }

  if not scenarios.is_empty() { check_total(scenarios) }

  prospect: Prospect = if scenarios.is_empty() { :certain(no_trips()) } else { :one_of(scenarios) }
  trip_lengths = lengths_named(usual, scenarios)
  WholePlan { blocks: Frozen.of(copy blocks), usual, prospect, trip_lengths }
}

fn check_total(scenarios: [Scenario]) {
  claim succeeds == total_chance(scenarios).equals(Ratio(1, 1))

  sum = Fraction.sum(scenarios.map(scenario => scenario.chance))
  if sum.compare(Fraction(1)) != 0 { fail WrongTotal { sum } }
}

fn lengths_named(usual: Days, scenarios: [Scenario]) -> List<Length> {
  claim every length: Length {
    result.has(length)
      == (has_length(usual, length) or any each in scenarios { has_length(each.days, length) })
  }

  Set.of(lengths_in(usual) + scenarios.flat_map(each => lengths_in(each.days))).keys().sorted()
}

// Returns the plan that holds in this case.
pub fn WholePlan.plan_in(self, case: Case) -> Plan {
  claim result.blocks == @blocks

  // None of its trips is longer than the whole plan's longest.
  claim if has_lengths_of(@trip_lengths, case.days) { result.can_merge(@merged_from()) }

  // It has the case's own odds, and the usual ones for each other day and length.
  claim every day: Day, demand: Demand {
    result.days[day].count_of(demand)
      == if any own in case.days[day] { own.length == demand.length } {
        case.days[day].count_of(demand)
      } else {
        @usual[day].count_of(demand)
      }
  }

  Plan {
    blocks: @blocks,
    days: List.filled_by(days_in_week, day => replaced(@usual[day], case.days[day])),
  }
}

fn replaced(usual: [Demand], own: [Demand]) -> List<Demand> {
  usual.filter(demand => not own.any(other => other.length == demand.length)) + own
}

// Returns the plan as if the scenario with this name were certain, or none if there isn't one. It
// keeps the lengths of all the scenarios, so its report has the same columns.
pub fn WholePlan.only(self, name: Str) -> WholePlan? {
  claim (result is not none)
    == (@prospect is :one_of(scenarios) and any scenario in scenarios { scenario.name == name })
  claim if result is some(alone) and @prospect is :one_of(scenarios) {
    any scenario in scenarios {
      scenario.name == name and alone == WholePlan { ..self, prospect: :certain(scenario.days) }
    }
  }

  :one_of(scenarios) = @prospect else return none
  scenario = try scenarios.first_where(each => each.name == name)
  WholePlan { ..self, prospect: :certain(scenario.days) }
}

// Returns the plan with one more person on standby, in every scenario.
pub fn WholePlan.with_block(self, start: Day, length: Length) -> WholePlan {
  claim result.blocks.value == @blocks.value + [Block(start, length)]
  claim result == WholePlan { ..self, blocks: result.blocks }

  WholePlan { ..self, blocks: Frozen.of(@blocks.value + [Block(start, length)]) }
}

spec fn WholePlan.has_long_block(self) -> Bool {
  any block in @blocks.value { block.window.end - block.window.first > 7 }
}

// Whether no trips line names a length above this.
spec fn WholePlan.has_trips_up_to(self, length: Int) -> Bool {
  every named in @trip_lengths { named <= length }
}

fn WholePlan.longest_block(self) -> Length {
  claim (result > days_in_week) == @has_long_block()

  var longest: Length = 1
  for block in @blocks.value {
    longest = max(longest, block.window.end - block.window.first)
  }

  longest
}

fn WholePlan.longest_trip(self) -> Length {
  claim @has_trips_up_to(result) and (result == 1 or not @has_trips_up_to(result - 1))

  @trip_lengths.max() else 1
}

// Returns the length of the longest block or trip, which is the default for an extra block.
pub fn WholePlan.longest(self) -> Length { max(@longest_block(), @longest_trip()) }

// People who have at least this many days left are counted together, in every scenario. It's none
// if nobody is.
pub fn WholePlan.merged_from(self) -> Length? {
  // Nobody can have more days than the longest trip if that's `max_length`.
  claim (result is not none) == (@has_long_block() and @has_trips_up_to(max_length - 1))

  // It's one more than the longest trip.
  claim if result is some(from) {
    @has_trips_up_to(from - 1) and (from == 2 or not @has_trips_up_to(from - 2))
  }

  if @longest_block() > days_in_week { Length.of(@longest_trip() + 1) } else { none }
}
