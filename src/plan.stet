// What the scheduler supplies.
import ./crew { Group }
import ./odds { Odds }
import ./week { Length, days_in_week }

// The trips of one length that may open on one day.
pub data Demand { length: Length, odds: Odds }

// `days` has each day's demands, from Monday.
pub data Plan { blocks: List<Group>, days: List<List<Demand>> } where days.size == days_in_week
