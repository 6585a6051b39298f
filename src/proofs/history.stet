// Lemmas that let crews with the same counts stand in for each other.
part of history

proof fn giving_all_keeps_alike(
  a: [Person],
  b: [Person],
  rule: Rule,
  trip: Trip,
  count: Int,
  end: Int,
) {
  require are_alike_until(a, b, trip.day, end), trip.day + trip.length < end
  claim are_alike_until(
    give_all(a, rule, trip, count),
    give_all(b, rule, trip, count),
    trip.day,
    end,
  )

  if count > 0 {
    giving_all_keeps_alike(a, b, rule, trip, count - 1, end)
    roster.giving_keeps_alike_until(
      give_all(a, rule, trip, count - 1),
      give_all(b, rule, trip, count - 1),
      rule,
      trip,
      end,
    )
  }
}

// This is why histories that leave the same counts can be merged into one state.
pub proof fn alike_weigh_the_same(
  a: [Person],
  b: [Person],
  rule: Rule,
  today: Int,
  question: Question,
) {
  require are_alike(a, b, today), question.is_from(today)
  claim weigh(a, rule, question) == weigh(b, rule, question)

  alike_until_weigh_the_same(a, b, rule, today, roster.after_all_blocks, question)
}

// This is why long blocks can be cut off at `end`.
pub proof fn alike_until_weigh_the_same(
  a: [Person],
  b: [Person],
  rule: Rule,
  today: Int,
  end: Int,
  question: Question,
) {
  require are_alike_until(a, b, today, end), question.is_from(today), question.is_until(end)
  claim weigh(a, rule, question) == weigh(b, rule, question)
  decreases (question.draws.size, 0)

  if question.draws.first() is some(draw) {
    later = Question { ..question, draws: question.draws[1..] }
    alike_weigh_openings_the_same(a, b, rule, draw, draw.odds.weights.size, end, later)
  } else if question.subject is :free(:with_left(days)) {
    roster.alike_end_alike(a, b, question.day, days, end)
  }
}

proof fn alike_weigh_openings_the_same(
  a: [Person],
  b: [Person],
  rule: Rule,
  draw: Draw,
  fewer_than: Int,
  end: Int,
  later: Question,
) {
  require are_alike_until(a, b, draw.trip.day, end), draw.trip.day + draw.trip.length < end
  require later.is_from(draw.trip.day), later.is_until(end)
  claim weigh_openings(a, rule, draw, fewer_than, later)
    == weigh_openings(b, rule, draw, fewer_than, later)
  decreases (later.draws.size, max(fewer_than, 0) + 1)

  if fewer_than > 0 {
    trip = draw.trip
    alike_weigh_openings_the_same(a, b, rule, draw, fewer_than - 1, end, later)
    giving_all_keeps_alike(a, b, rule, trip, fewer_than - 1, end)
    alike_until_weigh_the_same(
      give_all(a, rule, trip, fewer_than - 1),
      give_all(b, rule, trip, fewer_than - 1),
      rule,
      trip.day,
      end,
      later,
    )
  }
}

pub proof fn one_day_comes_first(draws: [Draw], today: Day, later: Question) {
  require later.is_from(today), every draw in draws { draw.trip.day == today }
  claim later.after(draws).is_from(today)

  if draws.size > 0 { one_day_comes_first(draws[1..], today, later) }
}

pub proof fn first_draw_is_weighed(people: [Person], rule: Rule, draw: Draw, later: Question) {
  claim weigh(people, rule, later.after([draw]))
    == weigh_openings(people, rule, draw, draw.odds.weights.size, later)
  claim later.after([draw]).is_from(draw.trip.day) == later.is_from(draw.trip.day)
}
