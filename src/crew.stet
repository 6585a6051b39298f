// The people on standby at one moment, counted by the days for which they're still available.
import ./week { Day, Length, Window }

pub type People = Int where it >= 1

// People who are available for the same days, and so are interchangeable.
pub data Group { window: Window, people: People }

// Somebody who is away on a trip has a window that starts on the day they're back. Groups are kept
// in order, one for each window, so that two histories with the same result give equal Crews.
pub type Crew { pub readonly groups: List<Group> = [] }

// How many people could take a trip of `length` days that leaves on `day`.
pub spec fn able(groups: [Group], day: Day, length: Length) -> Int {
  groups.sum(group => if group.window.holds(day, length) { group.people } else { 0 })
}

pub fn Crew.new(groups: [Group]) -> Crew {
  claim every day: Day, length: Length {
    able(result.groups, day, length) == able(groups, day, length)
  }

  var crew = Crew {}
  for group in groups { crew.add(group) }
  crew
}

fn Crew.add(edit self, group: Group) {
  claim every day: Day, length: Length {
    able(@groups, day, length)
      == able(old @groups, day, length)
        + if group.window.holds(day, length) { group.people } else { 0 }
  }

  at = @groups.find_where(other => not is_before(other.window, group.window)) else @groups.size
  if at < @groups.size and @groups[at].window == group.window {
    @groups[at].people += group.people
  } else {
    @groups.insert(at, group)
  }
}

fn is_before(a: Window, b: Window) -> Bool {
  a.first < b.first or (a.first == b.first and a.end < b.end)
}

// Sends one person from the group at `at` on a trip of `length` days that leaves today.
pub fn Crew.assign(edit self, at: Size, today: Day, length: Length) {
  // The person is back from any earlier trip, and their standby lasts to the end of this one.
  proved require at < @groups.size and @groups[at].window.holds(today, length)

  // They can't take another trip until this one is over. Nothing else changes, for them or anyone.
  claim every day: Day, other_length: Length {
    able(@groups, day, other_length)
      == able(old @groups, day, other_length)
        - if (old @groups)[at].window.holds(day, other_length) and day < today + length {
          1
        } else {
          0
        }
  }

  window = @groups[at].window
  if @groups[at].people == 1 { @groups.remove(at) } else { @groups[at].people -= 1 }
  if window.from_day(today + length) is some(rest) { @add(Group { window: rest, people: 1 }) }
}

// Forgets the days before `today`, so that crews which differ only in their past become equal.
pub fn Crew.from_day(self, today: Day) -> Crew {
  claim every day: Day, length: Length {
    able(result.groups, day, length) == if day >= today { able(@groups, day, length) } else { 0 }
  }

  var crew = Crew {}
  for group in @groups {
    if group.window.from_day(today) is some(window) { crew.add(Group { ..group, window }) }
  }

  crew
}
