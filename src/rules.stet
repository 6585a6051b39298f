// The assignment rules. A rule is told who is on standby and which trip has opened, and nothing
// about later days.
import ./crew { Crew, able }
import ./week { Day, Length }

pub table Rule | summary: Str {
  tightest     | "longest trip first, to the person with the fewest days left"
  roomiest     | "longest trip first, to the person with the most days left"
  matching     | "longest trip first, to an exact fit, or else the most days left"
  shortest     | "shortest trip first, to the person with the fewest days left"
}

// Returns a number that's lower for the trips that the rule fills earlier in a day.
pub fn Rule.turn(self, length: Length) -> Int {
  match self {
    :tightest | :roomiest | :matching => -length
    :shortest => length
  }
}

// Returns a number that's lower for the people whom the rule prefers, given how many days they'd
// have to spare after the trip.
fn Rule.rank(self, spare_days: Int) -> Int {
  match self {
    :tightest | :shortest => spare_days
    :roomiest => -spare_days
    :matching => if spare_days == 0 { Int.min_value() } else { -spare_days }
  }
}

// Returns the position of the group from which the rule takes somebody.
fn Rule.choose(self, crew: Crew, today: Day, length: Length) -> Size? {
  claim if result is some(at) {
    at < crew.groups.size and crew.groups[at].window.holds(today, length)
  }

  claim (result is none) == every group in crew.groups { not group.window.holds(today, length) }

  var best: Size? = none, best_rank = 0
  for at, group in crew.groups {
    if not group.window.holds(today, length) { continue }
    rank = @rank(group.window.end - today - length)
    if best is none or rank < best_rank { (best, best_rank) = (at, rank) }
  }

  best
}

// Gives one trip to somebody. Returns false if it's left uncovered.
pub fn Rule.cover(self, edit crew: Crew, today: Day, length: Length) -> Bool {
  // A trip is covered exactly when somebody could take it, and then it uses up one such person.
  claim result == (able(old crew.groups, today, length) > 0)
  claim able(crew.groups, today, length) == max(able(old crew.groups, today, length) - 1, 0)
  claim result or crew == old crew

  // One person fewer is available while the trip lasts, and as many as before once it's over.
  claim every day: Day {
    if day >= today {
      able(crew.groups, day, 1)
        == able(old crew.groups, day, 1) - if result and day < today + length { 1 } else { 0 }
    }
  }

  at = @choose(crew, today, length) else return false
  crew.assign(at, today, length)
  true
}
