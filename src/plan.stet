// The week in one scenario: who is on standby, and which trips may open.
import ./block { Block, free_for, stretches }
import ./crew { Group, able }
import ./odds { Odds }
import ./week { Day, Length, days_in_week }

// The trips of one length that may open on one day.
pub data Demand { length: Length, odds: Odds }

// Each day's demands, from Monday.
pub type Days = List<List<Demand>> where it.size == days_in_week

pub fn no_trips() -> Days { List.filled(days_in_week, List<Demand>()) }

// Whether there are odds for trips of this length on any of the days.
pub spec fn has_length(days: Days, length: Length) -> Bool {
  any demands in days {
    any demand in demands { demand.length == length }
  }
}

pub fn lengths_in(days: Days) -> List<Length> {
  claim every length: Length { result.has(length) == has_length(days, length) }

  days.flat_map(demands => demands.map(demand => demand.length))
}

// The plans of all scenarios share `blocks`.
pub data Plan { blocks: Frozen<List<Block>>, days: Days }

// Whether none of its trips is longer than this.
pub spec fn Plan.has_trips_up_to(self, length: Int) -> Bool {
  every demands in @days {
    every demand in demands { demand.length <= length }
  }
}

// Whether people who have at least `merged_from` days left can be counted together. They can take
// any trip, and never fit one exactly, so they're interchangeable. One day fewer could make them an
// exact fit, which `matching` prefers.
pub spec fn Plan.can_merge(self, merged_from: Length?) -> Bool {
  if merged_from is some(from) { @has_trips_up_to(from - 1) } else { true }
}

// Returns the groups that the crew starts from. Booked trips are cut out of the blocks, and each
// stretch of standby is cut off where it would leave `merged_from` days on Sunday.
pub fn Plan.starting_groups(self, merged_from: Length?) -> List<Group> {
  claim if merged_from is some(from) {
    every group in result { group.window.end < days_in_week + from }
  }

  // As many people can take a trip of up to `from` days, on any day of the week.
  claim if merged_from is some(from) {
    every day: Day, length: Length {
      if day + length < days_in_week + from {
        able(result, day, length) == free_for(@blocks.value, day, length)
      }
    }
  } else {
    every day: Day, length: Length {
      able(result, day, length) == free_for(@blocks.value, day, length)
    }
  }

  var groups = stretches(@blocks.value)
  from = merged_from else return groups
  end = days_in_week - 1 + from
  for edit group in groups { group.window = group.window.until(end) }
  groups
}
