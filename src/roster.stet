// The crew as claims see it: person by person, each with a diary of their trips. None of this is
// built. The program only counts people, and is proved to agree with it.
part proofs/roster

import ./crew { Group, able }
import ./rules { Rule }
import ./week { Day, Length, Window, days_in_week, max_length }

pub data Trip { day: Day, length: Length }

spec fn Trip.lasts(self, day: Int) -> Bool { @day <= day < @day + @length }

pub spec data Person { block: Window, trips: List<Trip> }

// Whether none of their trips begins before their block or outlasts it, and no two share a day.
spec fn Person.is_legal(self) -> Bool {
  every at, trip in @trips {
    @block.first <= trip.day
      and trip.day + trip.length <= @block.end
      and every other in @trips[..at] {
        every day: Int { not (trip.lasts(day) and other.lasts(day)) }
      }
  }
}

// Lemmas show that this holds of every roster. It isn't a claim on Person, since one on a spec type
// isn't checked where a spec function builds the value.
pub spec fn are_legal(people: [Person]) -> Bool {
  every person in people { person.is_legal() }
}

// Whether they're back from all their trips on `day`, and have at least `length` days left.
pub spec fn Person.can_take(self, day: Int, length: Int) -> Bool {
  @block.first <= day
    and day + length <= @block.end
    and every trip in @trips { trip.day + trip.length <= day }
}

// How many people could take a trip.
pub spec fn takers(people: [Person], day: Int, length: Int) -> Int {
  people.count(person => person.can_take(day, length))
}

// How many are free on `day`, and have a block that ends just then.
pub spec fn ending(people: [Person], day: Int, end: Int) -> Int {
  people.count(person => person.can_take(day, 1) and person.block.end == end)
}

// How many times a trip is in the diaries.
pub spec fn times_flown(people: [Person], trip: Trip) -> Int {
  people.sum(person => person.trips.count_of(trip))
}

// Lists the people of some blocks, with empty diaries.
pub spec fn people_of(blocks: [Group]) -> [Person] {
  last = blocks.last() else return []
  people_of(blocks[..blocks.size - 1])
    + copies(Person { block: last.window, trips: [] }, last.people)
}

spec fn copies(person: Person, count: Int) -> [Person] {
  if count <= 0 { [] } else { copies(person, count - 1) + [person] }
}

// The position of the person whom the rule prefers, of those who can take the trip.
spec fn pick(people: [Person], rule: Rule, trip: Trip) -> Int? {
  claim if result is some(at) {
    0 <= at < people.size and people[at].can_take(trip.day, trip.length)
  }

  claim every other in people {
    if other.can_take(trip.day, trip.length) {
      result is some(at) and not rule.prefers(other.block, people[at].block, trip.day + trip.length)
    }
  }

  last = people.last() else return none
  best = pick(people[..people.size - 1], rule, trip)
  stays_best =
    best is some(at) and not rule.prefers(last.block, people[at].block, trip.day + trip.length)
  if last.can_take(trip.day, trip.length) and not stays_best { people.size - 1 } else { best }
}

// Writes the trip in the diary of the person whom the rule picks, if anybody can take it.
pub spec fn give(people: [Person], rule: Rule, trip: Trip) -> [Person] {
  at = pick(people, rule, trip) else return people
  people.with_item_at(at, Person { ..people[at], trips: people[at].trips + [trip] })
}

pub proof fn the_week_starts_legal(blocks: [Group]) {
  claim are_legal(people_of(blocks))

  people_come_from_groups(blocks)
}

pub proof fn giving_keeps_legal(people: [Person], rule: Rule, trip: Trip) {
  claim if are_legal(people) { are_legal(give(people, rule, trip)) }
}

// Whether as many of each could take any trip from `today` on. Who they are, and what they flew
// before, may differ.
pub spec fn are_alike(a: [Person], b: [Person], today: Int) -> Bool {
  every day: Day, length: Length {
    if day >= today { takers(a, day, length) == takers(b, day, length) }
  }
}

// The same, for trips that are over by the morning of `end`. Blocks may differ after that.
pub spec fn are_alike_until(a: [Person], b: [Person], today: Int, end: Int) -> Bool {
  every day: Day, length: Length {
    if day >= today and day + length <= end { takers(a, day, length) == takers(b, day, length) }
  }
}

// Every block and every trip is over before this day.
pub const after_all_blocks = days_in_week + max_length
