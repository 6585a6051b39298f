// Lemmas that tie a crew's counts to its people.
part of roster

proof fn copies_are_the_same(person: Person, count: Int, day: Int, length: Int) {
  require count >= 0
  claim takers(copies(person, count), day, length)
    == if person.can_take(day, length) { count } else { 0 }
}

pub proof fn groups_count_their_people(groups: [Group]) {
  claim every day: Day, length: Length {
    takers(people_of(groups), day, length) == able(groups, day, length)
  }

  if groups.last() is some(last) {
    groups_count_their_people(groups[..groups.size - 1])
    prove every day: Day, length: Length {
      takers(people_of(groups), day, length) == able(groups, day, length)
    } by {
      copies_are_the_same(Person { block: last.window, trips: [] }, last.people, day, length)
    }
  }
}

pub proof fn blocks_count_their_people(blocks: [Block]) {
  claim every day: Day, length: Length {
    takers(people_in(blocks), day, length) == free_for(blocks, day, length)
  }

  if blocks.last() is some(last) {
    blocks_count_their_people(blocks[..blocks.size - 1])
    person = Person { block: last.window, booked: last.booked, trips: [] }
    prove every day: Day, length: Length {
      takers(people_in(blocks), day, length) == free_for(blocks, day, length)
    } by {
      copies_are_the_same(person, last.people, day, length)
    }
  }
}

pub proof fn ending_from_takers(people: [Person], day: Day, length: Int) {
  require length >= 1
  claim ending(people, day, day + length)
    == takers(people, day, length) - takers(people, day, length + 1)
  claim if length > max_length { takers(people, day, length) == 0 }
}

pub proof fn alike_end_alike(a: [Person], b: [Person], day: Day, length: Length, end: Int) {
  require are_alike_until(a, b, day, end), day + length < end
  claim ending(a, day, day + length) == ending(b, day, day + length)

  ending_from_takers(a, day, length)

  // On both sides it's the difference of two counts of takers, and those are the same.
  ending_from_takers(b, day, length)
}

// Whether the rule would give the trip to somebody who is free until the morning of `until`.
pub spec fn is_preferred(people: [Person], rule: Rule, trip: Trip, until: Int) -> Bool {
  trip.day + trip.length <= until
    and ending(people, trip.day, until) > 0
    and every other in people {
      not (other.can_take(trip.day, trip.length)
        and rule.prefers(other.free_until(trip.day), until, trip.day + trip.length))
    }
}

pub proof fn giving_takes_one_away(people: [Person], rule: Rule, trip: Trip, until: Int) {
  require is_preferred(people, rule, trip, until)
  claim every day: Day, length: Length {
    if day >= trip.day {
      takers(give(people, rule, trip), day, length)
        == takers(people, day, length)
          - if trip.lasts(day) and day + length <= until { 1 } else { 0 }
    }
  }

  prove any person in people {
    person.can_take(trip.day, 1) and person.free_until(trip.day) == until
  }
}

pub proof fn giving_needs_a_taker(people: [Person], rule: Rule, trip: Trip) {
  claim if takers(people, trip.day, trip.length) == 0 { give(people, rule, trip) == people }
}

pub proof fn giving_fills_one_diary(people: [Person], rule: Rule, trip: Trip) {
  spec room = takers(people, trip.day, trip.length)
  claim times_flown(give(people, rule, trip), trip) == times_flown(people, trip) + min(room, 1)
  claim takers(give(people, rule, trip), trip.day, trip.length) == max(room - 1, 0)
}

// If the rule takes somebody whose days run out before `end`, it does the same on both sides.
proof fn alike_prefer_alike(
  a: [Person],
  b: [Person],
  rule: Rule,
  trip: Trip,
  until: Int,
  end: Int,
) {
  require are_alike_until(a, b, trip.day, end), is_preferred(a, rule, trip, until)
  require until < end
  claim is_preferred(b, rule, trip, until)

  alike_end_alike(a, b, trip.day, until - trip.day, end)
  prove every other in b {
    if other.can_take(trip.day, trip.length) {
      not rule.prefers(other.free_until(trip.day), until, trip.day + trip.length)
    }
  } by {
    if other.free_until(trip.day) < end {
      alike_end_alike(a, b, trip.day, other.free_until(trip.day) - trip.day, end)
    } else {
      // Somebody in `b` lasts until `end`, so somebody in `a` does, and the rule passed them over.
      prove takers(b, trip.day, end - trip.day) > 0
      prove takers(a, trip.day, end - trip.day) > 0
    }
  }
}

pub proof fn giving_keeps_alike_until(a: [Person], b: [Person], rule: Rule, trip: Trip, end: Int) {
  require are_alike_until(a, b, trip.day, end), trip.day + trip.length < end
  claim are_alike_until(give(a, rule, trip), give(b, rule, trip), trip.day, end)

  prove takers(a, trip.day, trip.length) == takers(b, trip.day, trip.length)

  if pick(a, rule, trip) is some(in_a) and pick(b, rule, trip) is some(in_b) {
    (ours, theirs) = (a[in_a].free_until(trip.day), b[in_b].free_until(trip.day))
    giving_takes_one_away(a, rule, trip, ours)
    giving_takes_one_away(b, rule, trip, theirs)

    // The two are free until the same day, or else both until `end`.
    if ours < end {
      alike_prefer_alike(a, b, rule, trip, ours, end)
      giving_takes_one_away(b, rule, trip, ours)
    } else if theirs < end {
      alike_prefer_alike(b, a, rule, trip, theirs, end)
      giving_takes_one_away(a, rule, trip, theirs)
    }
  } else {
    giving_needs_a_taker(a, rule, trip)
  }
}

pub proof fn giving_keeps_alike(a: [Person], b: [Person], rule: Rule, trip: Trip) {
  require are_alike(a, b, trip.day)
  claim are_alike(give(a, rule, trip), give(b, rule, trip), trip.day)

  giving_keeps_alike_until(a, b, rule, trip, after_all_blocks)
}

proof fn people_come_from_groups(groups: [Group]) {
  claim every person in people_of(groups) {
    any group in groups { person == Person { block: group.window, trips: [] } }
  }

  claim every group in groups {
    people_of(groups).has(Person { block: group.window, trips: [] })
  }

  if groups.last() is some(last) { people_come_from_groups(groups[..groups.size - 1]) }
}

proof fn copies_have_just(person: Person, count: Int) {
  require count >= 0
  claim copies(person, count).size == count
  claim every each in copies(person, count) { each == person }
}

pub proof fn best_group_is_preferred(groups: [Group], rule: Rule, trip: Trip, at: Size) {
  require at < groups.size and groups[at].window.holds(trip.day, trip.length)
  require every other in groups {
    not (other.window.holds(trip.day, trip.length)
      and rule.prefers(other.window.end, groups[at].window.end, trip.day + trip.length))
  }

  claim is_preferred(people_of(groups), rule, trip, groups[at].window.end)

  people_come_from_groups(groups)
}
