// Lemmas for the claims about how many trips a spread covers, and the history that it follows.
part of spread

proof fn no_weight_covers_nothing(by_room: [Nat], weights: [Nat]) {
  require every weight in by_room { weight.value() == 0 }
  claim covered_by(by_room, weights) == 0
}

proof fn one_weight_changes(by_room: [Nat], room: Int, weight: Nat, weights: [Nat]) {
  require 0 <= room < by_room.size
  claim covered_by(by_room.with_item_at(room, weight), weights)
    == covered_by(by_room, weights)
      + (weight.value() - by_room[room].value()) * expected_up_to(weights, room)
}

proof fn spare_people_cover_nothing(weights: [Nat], room: Int, people: Int) {
  claim if min(room, weights.size - 1) == min(people, weights.size - 1) {
    expected_up_to(weights, room) == expected_up_to(weights, people)
  }
}

proof fn the_past_is_not_missed(trimmed: Crew, crew: Crew, today: Day) {
  require every day: Day, length: Length {
    if day >= today {
      able(trimmed.groups, day, length) == able(crew.groups, day, length)
    }
  }

  claim every rule: Rule, question: Question {
    if question.is_from(today) {
      weigh(people_of(trimmed.groups), rule, question)
        == weigh(people_of(crew.groups), rule, question)
    }
  } by {
    roster.groups_count_their_people(trimmed.groups)
    roster.groups_count_their_people(crew.groups)
    history.alike_weigh_the_same(
      people_of(trimmed.groups),
      people_of(crew.groups),
      rule,
      today,
      question,
    )
  }
}

proof fn one_more_opening(
  people: [roster.Person],
  left: [roster.Person],
  weight: Weight,
  rule: Rule,
  draw: Draw,
  opened: Int,
  is_clear: Bool,
) {
  spec today = draw.trip.day

  require 0 <= opened < draw.odds.weights.size
  require are_alike(left, give_all(people, rule, draw.trip, opened), today)
  require is_clear == (opened <= takers(people, today, draw.trip.length))

  claim every later: Question {
    if later.is_from(today) {
      weight.unspoiled(later, today) * weigh_openings(people, rule, draw, opened + 1, later)
        == weight.unspoiled(later, today) * weigh_openings(people, rule, draw, opened, later)
          + brought(weight, today, draw.odds.weights[opened].value(), is_clear, later) * weigh(
            left, rule, later,
          )
    }
  } by {
    history.alike_weigh_the_same(
      left,
      give_all(people, rule, draw.trip, opened),
      rule,
      today,
      later,
    )
  }
}

proof fn one_more_draw(before: Spread, after: Spread, rule: Rule, draw: Draw) {
  spec today = draw.trip.day

  require after.total.value() == before.total.value() * draw.odds.total.value()
  require every later: Question {
    if later.is_from(today) {
      outlook(after.states.entry_list(), rule, today, later)
        == outlook(before.states.entry_list(), rule, today, later.after([draw]))
    }
  }

  claim every past: History {
    if past.rule == rule and before.follows(past, today) { after.follows(past.then([draw]), today) }
  } by {
    prove every later: Question {
      if later.is_from(today) {
        outlook(after.states.entry_list(), rule, today, later)
          == weigh(past.people, rule, later.after(past.draws + [draw]))
      }
    } by {
      prove later.after([draw]).after(past.draws) == later.after(past.draws + [draw])
    }
  }
}

proof fn coverable_is_outlook(
  states: [MapEntry<Crew, Weight>],
  rule: Rule,
  today: Day,
  length: Length,
  odds: Odds,
) {
  claim coverable(states, today, length, odds) == outlook(states, rule, today, Question {
    draws: [],
    day: today,
    subject: :covered(length, odds),
  })

  prove every state in states {
    takers(people_of(state.key.groups), today, length) == able(state.key.groups, today, length)
  } by {
    roster.groups_count_their_people(state.key.groups)
  }
}

// What a step that has this chance brings to its state, for one question.
spec fn brought(from: Weight, day: Int, chance: Int, is_clear: Bool, question: Question) -> Int {
  if is_clear or not question.is_spoiled_on(day) {
    from.unspoiled(question, day) * chance
  } else {
    0
  }
}

proof fn one_state_grows(
  before: [MapEntry<Crew, Weight>],
  after: [MapEntry<Crew, Weight>],
  crew: Crew,
  weight: Weight,
  today: Int,
  from: Weight,
  day: Int,
  chance: Int,
  is_clear: Bool,
) {
  require after == map_with_entry(before, crew, weight)
  require every question: Question {
    if question.is_from(today) {
      weight.unspoiled(question, today)
        == (map_get(before, crew)?.unspoiled(question, today) else 0)
          + brought(from, day, chance, is_clear, question)
    }
  }

  claim every rule: Rule, question: Question {
    if question.is_from(today) {
      outlook(after, rule, today, question)
        == outlook(before, rule, today, question)
          + brought(from, day, chance, is_clear, question) * weigh(
            people_of(crew.groups),
            rule,
            question,
          )
    }
  } by {
    map_sum_with(
      before,
      crew,
      weight,
      state => state.value.unspoiled(question, today)
        * weigh(people_of(state.key.groups), rule, question),
    )
  }
}

spec fn now(today: Day, subject: Subject) -> Question {
  Question { draws: [], day: today, subject }
}

proof fn answers_now(spread: Spread, today: Day) {
  claim every past: History, subject: Subject {
    if spread.follows(past, today) {
      past.expected(today, subject) == Ratio(
        outlook(spread.states.entry_list(), past.rule, today, now(today, subject)),
        spread.total.value(),
      )
    }
  }
}

proof fn clear_chances_now(states: [MapEntry<Crew, Weight>], rule: Rule, today: Day) {
  claim outlook(states, rule, today, now(today, :clear_today))
    == states.sum(state => state.value.clear_today.value())
  claim outlook(states, rule, today, now(today, :clear_week))
    == states.sum(state => state.value.clear_week.value())

  if states.size > 0 { clear_chances_now(states[..states.size - 1], rule, today) }
}
