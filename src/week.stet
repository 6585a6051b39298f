// The days of the week, and runs of consecutive days.

pub const days_in_week = 7

// A day of the week, from 0 for Monday.
pub type Day = Int where 0 <= it < days_in_week

pub const max_length = 0xffff_ffff

// The length of a trip or a block, in days.
pub type Length = Int where 1 <= it <= max_length

// The days from `first` up to but not including `end`, which may be after the week is over.
pub data Window { first: Day, end: Int } where first < end <= first + max_length

pub fn Window.new(first: Day, length: Length) -> Window {
  claim result.first == first and result.end - result.first == length

  Window { first, end: first + length }
}

// Returns true if every day of a trip that leaves on `day` is inside the window.
pub fn Window.holds(self, day: Day, length: Length) -> Bool {
  claim result == (@first <= day and day + length - 1 < @end)

  @first <= day and day + length <= @end
}

// Returns what's left of the window from `day` on. That's none if nothing is left, or if the week
// is over by then.
pub fn Window.from_day(self, day: Int) -> Window? {
  first = try Day.of(max(@first, day))
  if first < @end { Window { first, end: @end } } else { none }
}

// Returns the part of the window that's before `end`.
pub fn Window.until(self, end: Int) -> Window {
  require end >= days_in_week

  Window { ..self, end: min(@end, end) }
}

pub const day_names: [Str; days_in_week] = ["Mon", "Tue", "Wed", "Thu", "Fri", "Sat", "Sun"]

const full_day_names: [Str; days_in_week] = [
  "Monday", "Tuesday", "Wednesday", "Thursday", "Friday", "Saturday", "Sunday",
]

// Reads a name such as "Mon" or "monday".
pub fn day_named(name: Str) -> Day? {
  for day in 0..days_in_week {
    if name.equals_no_case_ascii(day_names[day]) or name.equals_no_case_ascii(full_day_names[day]) {
      return day
    }
  }

  none
}
