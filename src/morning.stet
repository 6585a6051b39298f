// Who is free at the start of a day, before any of its trips are given out.
part proofs/morning

import big { Nat }
import ./crew { Crew, Group, able }
import ./fraction { Fraction, whole }
import ./ratio { Ratio }
import ./roster { Person, ending, people_of, takers }
import ./week { Day, Length }

// Each map's keys are numbers of days left, counting today, and its values are multiples of
// `1 / total`.
pub type Morning {
  people: Map<Int, Nat>,   // The expected number of free people with that many days.
  longest: Map<Int, Nat>,  // The chance that it's the most that any free person has.
  total: Nat,
}

// What can be asked about the people who are free.
pub spec type Headcount =
  | in_all                 // How many there are.
  | with_left(Length)      // How many have exactly this many days left.
  | with_at_least(Length)  // How many have this many or more.
  | any_for(Length)        // 1 if any of them could take a trip this long, and otherwise 0.

pub spec fn Headcount.of(self, people: [Person], day: Day) -> Int {
  match self {
    :in_all => takers(people, day, 1)
    :with_left(days) => ending(people, day, day + days)
    :with_at_least(days) => takers(people, day, days)
    :any_for(length) => if takers(people, day, length) > 0 { 1 } else { 0 }
  }
}

// The answer is the same however many more days than this anybody has left.
pub spec fn Headcount.reach(self) -> Int {
  match self {
    :in_all => 1
    :with_left(days) => days + 1
    :with_at_least(days) | :any_for(days) => days
  }
}

// Whether it can be answered when people with at least `merged_from` days are counted together.
pub spec fn Headcount.is_kept(self, merged_from: Length?) -> Bool {
  if merged_from is some(from) { @reach() <= from } else { true }
}

spec fn sum_for(sums: Map<Int, Nat>, headcount: Headcount) -> Int {
  sums.entry_list()
    .sum(entry => if headcount.includes(entry.key) { entry.value.value() } else { 0 })
}

spec fn Headcount.includes(self, days_left: Int) -> Bool {
  match self {
    :in_all => true
    :with_left(days) => days_left == days
    :with_at_least(days) | :any_for(days) => days_left >= days
  }
}

pub spec fn Morning.expected(self, headcount: Headcount) -> Ratio {
  Ratio(
    sum_for(if headcount is :any_for(_) { @longest } else { @people }, headcount),
    @total.value(),
  )
}

pub fn Morning.empty() -> Morning {
  claim every headcount: Headcount { result.expected(headcount) == Ratio(0, 0) }

  Morning { people: Map(), longest: Map(), total: Nat.zero() }
}

// Counts one state that the crew could be in. Its chance is in proportion to `weight`.
pub fn Morning.add(edit self, crew: Crew, today: Day, weight: Nat) {
  claim every headcount: Headcount {
    @expected(headcount) == Ratio(
      (old self).expected(headcount).top
        + weight.value() * headcount.of(people_of(crew.groups), today),
      (old self).expected(headcount).bottom + weight.value(),
    )
  }

  var most_days = 0
  for at, group in crew.groups {
    invariant every headcount: Headcount {
      sum_for(@people, headcount)
        == sum_for(old @people, headcount)
          + weight.value() * free_in(crew.groups[..at], today, headcount)
    }

    invariant every length: Length {
      (most_days >= length) == (able(crew.groups[..at], today, length) > 0)
    }

    if not group.window.holds(today, 1) { continue }
    days_left = group.window.end - today
    increase(edit @people, days_left, weight.mul(whole(group.people)))
    most_days = max(most_days, days_left)
  }

  proof groups_give_the_headcount(crew.groups, today)
  increase(edit @longest, most_days, weight)
  @total = @total.add(weight)
}

fn increase(edit sums: Map<Int, Nat>, key: Int, amount: Nat) {
  claim every headcount: Headcount {
    sum_for(sums, headcount)
      == sum_for(old sums, headcount) + if headcount.includes(key) { amount.value() } else { 0 }
  }

  edit sum = sums.get_or_insert(key, Nat.zero())
  sum = sum.add(amount)
}

// Returns each number of days that a free person could have left.
pub fn Morning.days_left(self) -> List<Int> {
  claim every days: Length { result.has(days) or @expected(:with_left(days)).top == 0 }

  @people.keys()
}

// Returns the expected number of free people who have exactly this many days left.
pub fn Morning.people_with(self, days_left: Int) -> Fraction {
  claim if Length.of(days_left) is some(days) { result.value() == @expected(:with_left(days)) }

  @sum_where(@people, days => days == days_left)
}

// Returns the expected number of free people who have this many days left, or more.
pub fn Morning.people_with_at_least(self, days_left: Length) -> Fraction {
  claim result.value() == @expected(:with_at_least(days_left))

  @sum_where(@people, days => days >= days_left)
}

// Returns the expected number of free people.
pub fn Morning.people_free(self) -> Fraction {
  claim result.value() == @expected(:in_all)

  @sum_where(@people, _ => true)
}

// Returns the chance that somebody who is free has enough days left for this trip.
pub fn Morning.can_cover(self, length: Length) -> Fraction {
  claim result.value() == @expected(:any_for(length))

  @sum_where(@longest, days => days >= length)
}

fn Morning.sum_where(self, sums: Map<Int, Nat>, is_counted: fn(Int) -> Bool) -> Fraction {
  claim result.top.value()
    == sums.entry_list().sum(entry => if is_counted(entry.key) { entry.value.value() } else { 0 })
  claim result.bottom == @total

  var top = Nat.zero()
  for days, sum in sums {
    if is_counted(days) { top = top.add(sum) }
  }

  Fraction { top, bottom: @total }
}
