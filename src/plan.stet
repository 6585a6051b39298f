// What the scheduler supplies.
import ./block { Block, free_for, stretches }
import ./crew { Group, able }
import ./odds { Odds }
import ./week { Day, Length, days_in_week, max_length }

// The trips of one length that may open on one day.
pub data Demand { length: Length, odds: Odds }

// Each day's demands, from Monday.
pub type Days = List<List<Demand>> where it.size == days_in_week

pub fn no_trips() -> Days { List.filled(days_in_week, List<Demand>()) }

pub spec fn has_lengths_of(lengths: [Length], days: Days) -> Bool {
  every demands in days {
    every demand in demands { lengths.has(demand.length) }
  }
}

pub fn lengths_in(days: Days) -> List<Length> {
  claim has_lengths_of(result, days)

  days.flat_map(demands => demands.map(demand => demand.length))
}

// The week in one scenario. `scenario_lengths` has the lengths that lines with `in` name, for any
// scenario, so that all scenarios have the same columns and the same longest trip. They share
// `blocks`.
pub data Plan { blocks: Frozen<List<Block>>, days: Days, scenario_lengths: List<Length> = [] }

// Returns the plan with one more person on standby.
pub fn Plan.with_block(self, start: Day, length: Length) -> Plan {
  claim result.days == @days
  claim result.blocks.value == @blocks.value + [Block(start, length)]

  Plan { ..self, blocks: Frozen.of(@blocks.value + [Block(start, length)]) }
}

spec fn Plan.has_long_block(self) -> Bool {
  any block in @blocks.value { block.window.end - block.window.first > 7 }
}

// Whether no trips line names a length above this.
pub spec fn Plan.has_trips_up_to(self, length: Int) -> Bool {
  (every named in @scenario_lengths { named <= length }) and every demands in @days {
    every demand in demands { demand.length <= length }
  }
}

fn Plan.longest_block(self) -> Length {
  claim (result > days_in_week) == @has_long_block()

  var longest: Length = 1
  for block in @blocks.value {
    longest = max(longest, block.window.end - block.window.first)
  }

  longest
}

fn Plan.longest_trip(self) -> Length {
  claim @has_trips_up_to(result) and (result == 1 or not @has_trips_up_to(result - 1))

  var longest: Length = 1
  for length in @scenario_lengths { longest = max(longest, length) }
  for demands in @days {
    for demand in demands { longest = max(longest, demand.length) }
  }

  longest
}

// Returns each length that a trips line names, from the shortest.
pub fn Plan.trip_lengths(self) -> List<Length> {
  Set.of(lengths_in(@days) + @scenario_lengths).keys().sorted()
}

// Returns the length of the longest block or trip, which is the default for an extra block.
pub fn Plan.longest(self) -> Length { max(@longest_block(), @longest_trip()) }

// People who have at least this many days left are counted together. It's none if nobody is.
pub fn Plan.merged_from(self) -> Length? {
  // Nobody can have more days than the longest trip if that's `max_length`.
  claim (result is not none) == (@has_long_block() and @has_trips_up_to(max_length - 1))

  // It's one more than the longest trip.
  claim if result is some(from) {
    @has_trips_up_to(from - 1) and (from == 2 or not @has_trips_up_to(from - 2))
  }

  if @longest_block() > days_in_week { Length.of(@longest_trip() + 1) } else { none }
}

// Returns the stretches of standby, each cut off where it would leave `merged_from` days on Sunday.
// Those who have that many can take any trip all week, and never fit one exactly, so they're
// interchangeable. One day fewer would make them an exact fit, which `matching` prefers.
pub fn Plan.shortened(self) -> List<Group> {
  claim if @merged_from() is some(from) {
    every group in result { group.window.end < days_in_week + from }
  }

  // As many people can take a trip of up to `from` days, on any day of the week.
  claim if @merged_from() is some(from) {
    every day: Day, length: Length {
      if day + length < days_in_week + from {
        able(result, day, length) == free_for(@blocks.value, day, length)
      }
    }
  } else {
    every day: Day, length: Length {
      able(result, day, length) == free_for(@blocks.value, day, length)
    }
  }

  var groups = stretches(@blocks.value)
  from = @merged_from() else return groups
  end = days_in_week - 1 + from
  for edit group in groups { group.window = group.window.until(end) }
  groups
}
