// The assignment rules. A rule is told who is on standby and which trip has opened, and nothing
// about later days.
import ./crew { Crew, able }
import ./roster { Trip, are_alike, give, people_of }
import ./week { Day, Length }

pub table Rule | summary: Str {
  tightest     | "longest trip first, to the person with the fewest days left"
  roomiest     | "longest trip first, to the person with the most days left"
  matching     | "longest trip first, to an exact fit, or else the most days left"
  shortest     | "shortest trip first, to the person with the fewest days left"
}

// Returns a number that's lower for the trips that the rule fills earlier in a day.
pub fn Rule.turn(self, length: Length) -> Int {
  match self {
    :tightest | :roomiest | :matching => -length
    :shortest => length
  }
}

// Whether the rule would rather take somebody who is free until the morning of `a` than of `b`, for
// a trip that both can take, and that's over on the morning of `back`.
pub spec fn Rule.prefers(self, a: Int, b: Int, back: Int) -> Bool {
  match self {
    :tightest | :shortest => a < b
    :roomiest => a > b
    :matching => b != back and (a == back or a > b)
  }
}

// Returns a number that's lower for the people whom the rule prefers, given how many days they'd
// have to spare after the trip.
fn Rule.rank(self, spare_days: Int) -> Int {
  match self {
    :tightest | :shortest => spare_days
    :roomiest => -spare_days
    :matching => if spare_days == 0 { Int.min_value() } else { -spare_days }
  }
}

// Returns the position of the group from which the rule takes somebody.
fn Rule.choose(self, crew: Crew, today: Day, length: Length) -> Size? {
  claim if result is some(at) {
    at < crew.groups.size and crew.groups[at].window.holds(today, length)
  }

  claim (result is none) == every group in crew.groups { not group.window.holds(today, length) }

  // The rule prefers nobody else who could take it.
  claim if result is some(at) {
    every other in crew.groups {
      not (other.window.holds(today, length)
        and @prefers(other.window.end, crew.groups[at].window.end, today + length))
    }
  }

  var best: Size? = none, best_rank = 0
  for at, group in crew.groups {
    invariant if best is some(chosen) {
      chosen < at and best_rank == @rank(crew.groups[chosen].window.end - today - length)
    }

    // Nobody so far is preferred to the best.
    invariant every other in crew.groups[..at] {
      if other.window.holds(today, length) {
        best is some(chosen)
          and not @prefers(other.window.end, crew.groups[chosen].window.end, today + length)
      }
    }

    if not group.window.holds(today, length) { continue }
    rank = @rank(group.window.end - today - length)
    if best is none or rank < best_rank { (best, best_rank) = (at, rank) }
  }

  best
}

// Gives one trip to somebody. Returns false if it's left uncovered.
pub fn Rule.cover(self, edit crew: Crew, today: Day, length: Length) -> Bool {
  // A trip is covered exactly when somebody could take it, and then it uses up one such person.
  claim result == (able(old crew.groups, today, length) > 0)
  claim able(crew.groups, today, length) == max(able(old crew.groups, today, length) - 1, 0)
  claim result or crew == old crew

  // One person fewer is available while the trip lasts, and as many as before once it's over.
  claim every day: Day {
    if day >= today {
      able(crew.groups, day, 1)
        == able(old crew.groups, day, 1) - if result and day < today + length { 1 } else { 0 }
    }
  }

  // The crew is left as if the trip had gone in the diary of the person whom the rule prefers.
  claim are_alike(
    people_of(crew.groups),
    give(people_of(old crew.groups), self, Trip { day: today, length }),
    today,
  )

  spec trip = Trip { day: today, length }
  spec before = crew.groups
  proof roster.groups_count_their_people(before)
  at = @choose(crew, today, length) else return false
  proof roster.best_group_is_preferred(before, self, trip, at)
  proof roster.giving_takes_one_away(people_of(before), self, trip, before[at].window.end)
  crew.assign(at, today, length)
  proof roster.groups_count_their_people(crew.groups)
  true
}
