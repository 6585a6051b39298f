// The crew as claims see it: person by person, each with a diary of their trips. None of this is
// built. The program only counts people, and is proved to agree with it.
part proofs/roster

import ./block { Block, Booking, fit_in, free_for }
import ./crew { Group, able }
import ./rules { Rule }
import ./week { Day, Length, Window, days_in_week, max_length }

pub data Trip { day: Day, length: Length }

spec fn Trip.lasts(self, day: Int) -> Bool { @day <= day < @day + @length }

// They began the week with the `booked` trips, and `trips` are the openings that they were given.
pub spec data Person { block: Window, booked: List<Booking> = [], trips: List<Trip> }

// Whether none of their trips, of either kind, begins before their block or outlasts it, and no two
// share a day.
spec fn Person.is_legal(self) -> Bool {
  fit_in(@booked, @block) and every at, trip in @trips {
    @block.first <= trip.day
      and trip.day + trip.length <= @block.end
      and (every other in @booked { not other.meets(trip.day, trip.length) })
      and every other in @trips[..at] {
        every day: Int { not (trip.lasts(day) and other.lasts(day)) }
      }
  }
}

// Lemmas show that this holds of every roster. It isn't a claim on Person, since one on a spec type
// isn't checked where a spec function builds the value.
pub spec fn are_legal(people: [Person]) -> Bool {
  every person in people { person.is_legal() }
}

// Whether they're back on `day` from all the trips that they were given, and have `length` days of
// their block from then on with no booked trip in them.
pub spec fn Person.can_take(self, day: Int, length: Int) -> Bool {
  @block.first <= day
    and day + length <= @block.end
    and (every trip in @booked { not trip.meets(day, length) })
    and every trip in @trips { trip.day + trip.length <= day }
}

// Their days left on `day` count up to the day before this one, on which their next booked trip
// leaves or else their block is over.
pub spec fn Person.free_until(self, day: Int) -> Int { next_departure(@booked, day, @block.end) }

// The first day from `day` on when one of the trips leaves, unless `end` comes sooner.
spec fn next_departure(booked: [Booking], day: Int, end: Int) -> Int {
  claim result <= end and every trip in booked { trip.day < day or result <= trip.day }
  claim result == end or any trip in booked { trip.day >= day and trip.day == result }

  last = booked.last() else return end
  others = next_departure(booked[..booked.size - 1], day, end)
  if last.day >= day { min(last.day, others) } else { others }
}

// How many people could take a trip.
pub spec fn takers(people: [Person], day: Int, length: Int) -> Int {
  people.count(person => person.can_take(day, length))
}

// How many are free on `day`, and have days left until just then.
pub spec fn ending(people: [Person], day: Int, end: Int) -> Int {
  people.count(person => person.can_take(day, 1) and person.free_until(day) == end)
}

// How many times a trip is in the diaries.
pub spec fn times_flown(people: [Person], trip: Trip) -> Int {
  people.sum(person => person.trips.count_of(trip))
}

// Lists the people of some blocks, with only their booked trips in their diaries.
pub spec fn people_in(blocks: [Block]) -> [Person] {
  last = blocks.last() else return []
  people_in(blocks[..blocks.size - 1])
    + copies(Person { block: last.window, booked: last.booked, trips: [] }, last.people)
}

// Lists the people of some groups, with empty diaries.
pub spec fn people_of(groups: [Group]) -> [Person] {
  last = groups.last() else return []
  people_of(groups[..groups.size - 1])
    + copies(Person { block: last.window, trips: [] }, last.people)
}

spec fn copies(person: Person, count: Int) -> [Person] {
  if count <= 0 { [] } else { copies(person, count - 1) + [person] }
}

// Whether the rule would rather give the trip to `a` than to `b`, going by their days left.
spec fn is_ahead(a: Person, b: Person, rule: Rule, trip: Trip) -> Bool {
  rule.prefers(a.free_until(trip.day), b.free_until(trip.day), trip.day + trip.length)
}

// The position of the person whom the rule prefers, of those who can take the trip.
spec fn pick(people: [Person], rule: Rule, trip: Trip) -> Int? {
  claim if result is some(at) {
    0 <= at < people.size and people[at].can_take(trip.day, trip.length)
  }

  claim every other in people {
    if other.can_take(trip.day, trip.length) {
      result is some(at) and not is_ahead(other, people[at], rule, trip)
    }
  }

  last = people.last() else return none
  best = pick(people[..people.size - 1], rule, trip)
  stays_best = best is some(at) and not is_ahead(last, people[at], rule, trip)
  if last.can_take(trip.day, trip.length) and not stays_best { people.size - 1 } else { best }
}

// Writes the trip in the diary of the person whom the rule picks, if anybody can take it.
pub spec fn give(people: [Person], rule: Rule, trip: Trip) -> [Person] {
  at = pick(people, rule, trip) else return people
  people.with_item_at(at, Person { ..people[at], trips: people[at].trips + [trip] })
}

pub proof fn the_week_starts_legal(blocks: [Block]) {
  claim are_legal(people_in(blocks))

  if blocks.last() is some(last) {
    the_week_starts_legal(blocks[..blocks.size - 1])
    copies_have_just(Person { block: last.window, booked: last.booked, trips: [] }, last.people)
  }
}

pub proof fn giving_keeps_legal(people: [Person], rule: Rule, trip: Trip) {
  claim if are_legal(people) { are_legal(give(people, rule, trip)) }
}

// Whether as many of each could take any trip from `today` on. Who they are, and what they flew
// before, may differ.
pub spec fn are_alike(a: [Person], b: [Person], today: Int) -> Bool {
  every day: Day, length: Length {
    if day >= today { takers(a, day, length) == takers(b, day, length) }
  }
}

// The same, for trips that are over by the morning of `end`. Blocks may differ after that.
pub spec fn are_alike_until(a: [Person], b: [Person], today: Int, end: Int) -> Bool {
  every day: Day, length: Length {
    if day >= today and day + length <= end { takers(a, day, length) == takers(b, day, length) }
  }
}

// Every block and every trip is over before this day.
pub const after_all_blocks = days_in_week + max_length
