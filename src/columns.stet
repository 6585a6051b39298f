// The columns of the table of days left, and who is counted in each.
import ./blend { Blend }
import ./fraction { Fraction }
import ./morning { Morning }
import ./week { Length }

// Each counts the free people who have that many days left.
pub type Column = exactly(Int) | at_least(Length) | total

// Returns a column for each number of days that somebody can have left, and then the total. Those
// who are counted together share one.
pub fn columns_for(blend: Blend) -> List<Column> {
  seen = blend.parts.flat_map(part => part.forecast.days.flat_map(day => day.morning.days_left()))
  var columns = Set.of(seen).keys().sorted().map(days => column_of(days, blend.merged_from))
  columns.dedup()
  columns.push(:total)
  columns
}

fn column_of(days_left: Int, merged_from: Length?) -> Column {
  if merged_from is some(from) and days_left >= from {
    :at_least(from)
  } else {
    :exactly(days_left)
  }
}

// Returns the expected number of people in this column.
pub fn Column.people(self, morning: Morning) -> Fraction {
  match self {
    :exactly(days) => morning.people_with(days)
    :at_least(days) => morning.people_with_at_least(days)
    :total => morning.people_free()
  }
}
