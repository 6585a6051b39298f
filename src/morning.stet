// Who is free at the start of a day, before any of its trips are given out.
import big { Nat }
import ./crew { Crew }
import ./fraction { Fraction, whole }
import ./week { Day, Length }

// Each map's keys are numbers of days left, counting today, and its values are multiples of
// `1 / total`.
pub type Morning {
  people: Map<Int, Nat>,   // The expected number of free people with that many days.
  longest: Map<Int, Nat>,  // The chance that it's the most that any free person has.
  total: Nat,
}

pub fn Morning.empty() -> Morning { Morning { people: Map(), longest: Map(), total: Nat.zero() } }

// Counts one state that the crew could be in. Its chance is in proportion to `weight`.
pub fn Morning.add(edit self, crew: Crew, today: Day, weight: Nat) {
  var most_days = 0
  for group in crew.groups {
    if not group.window.holds(today, 1) { continue }
    days_left = group.window.end - today
    increase(edit @people, days_left, weight.mul(whole(group.people)))
    most_days = max(most_days, days_left)
  }

  increase(edit @longest, most_days, weight)
  @total = @total.add(weight)
}

fn increase(edit sums: Map<Int, Nat>, key: Int, amount: Nat) {
  edit sum = sums.get_or_insert(key, Nat.zero())
  sum = sum.add(amount)
}

// Returns each number of days that a free person could have left.
pub fn Morning.days_left(self) -> List<Int> { @people.keys() }

// Returns the expected number of free people who have exactly this many days left.
pub fn Morning.people_with(self, days_left: Int) -> Fraction {
  @sum_where(@people, days => days == days_left)
}

// Returns the expected number of free people.
pub fn Morning.people_free(self) -> Fraction { @sum_where(@people, _ => true) }

// Returns the chance that somebody who is free has enough days left for this trip.
pub fn Morning.can_cover(self, length: Length) -> Fraction {
  @sum_where(@longest, days => days >= length)
}

fn Morning.sum_where(self, sums: Map<Int, Nat>, is_counted: fn(Int) -> Bool) -> Fraction {
  var top = Nat.zero()
  for days, sum in sums {
    if is_counted(days) { top = top.add(sum) }
  }

  Fraction { top, bottom: @total }
}
