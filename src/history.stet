// What the odds mean: every way that the week could go is played out on a roster, person by person,
// and weighed by its chance. None of this is built. Forecasts are proved to give the same numbers.
part proofs/history

import ./morning { Headcount }
import ./odds { Odds, expected_up_to }
import ./ratio { Ratio }
import ./roster { Person, Trip, are_alike, are_alike_until, are_legal, give, takers, times_flown }
import ./rules { Rule }
import ./week { Day, Length }

// Some number of these trips open, by these odds.
pub spec data Draw { trip: Trip, odds: Odds }

pub spec fn draw_of(day: Day, length: Length, odds: Odds) -> Draw {
  Draw { trip: Trip { day, length }, odds }
}

// A number that depends on how the week has gone. One that's true or false counts as 1 or 0.
pub spec type Subject =
  | covered(Length, Odds)  // The trips that the next draw will cover, times the total of its odds.
  | clear_today            // Whether no trip has gone uncovered today.
  | clear_week             // Whether none has all week.
  | free(Headcount)        // Who is free to take a trip.

// What is the subject on `day`, once these draws have been played in order?
pub spec data Question { draws: List<Draw>, day: Day, subject: Subject }

pub spec fn Subject.of(self, people: [Person], day: Day) -> Int {
  match self {
    :covered(length, odds) => expected_up_to(odds.weights, takers(people, day, length))
    :clear_today | :clear_week => 1
    :free(headcount) => headcount.of(people, day)
  }
}

// Whether a trip that's left uncovered on `day` makes the answer 0.
pub spec fn Question.is_spoiled_on(self, day: Int) -> Bool {
  @subject is :clear_week or (@subject is :clear_today and day == @day)
}

// Offers `count` of the same trip, one after another.
pub spec fn give_all(people: [Person], rule: Rule, trip: Trip, count: Int) -> [Person] {
  if count <= 0 { people } else { give(give_all(people, rule, trip, count - 1), rule, trip) }
}

// A roster only ever changes by `give_all`, so nobody in any week has trips that overlap, or one
// that outlasts their block.
pub proof fn giving_all_keeps_legal(people: [Person], rule: Rule, trip: Trip, count: Int) {
  require are_legal(people)

  claim are_legal(give_all(people, rule, trip, count))

  if count > 0 {
    giving_all_keeps_legal(people, rule, trip, count - 1)

    // The last trip goes to somebody who can take it, or to nobody.
    roster.giving_keeps_legal(give_all(people, rule, trip, count - 1), rule, trip)
  }
}

// The trips that count as covered are the ones that went in somebody's diary. One that goes in none
// leaves nobody who could have taken it.
pub proof fn covered_trips_are_flown(people: [Person], rule: Rule, trip: Trip, opened: Int) {
  require opened >= 0

  spec after = give_all(people, rule, trip, opened)
  spec room = takers(people, trip.day, trip.length)
  claim times_flown(after, trip) == times_flown(people, trip) + min(opened, room)
  claim takers(after, trip.day, trip.length) == max(room - opened, 0)

  if opened > 0 {
    covered_trips_are_flown(people, rule, trip, opened - 1)
    roster.giving_fills_one_diary(give_all(people, rule, trip, opened - 1), rule, trip)
  }
}

// Adds up the answer for every way that the draws could go, times that way's weight.
pub spec fn weigh(people: [Person], rule: Rule, question: Question) -> Int {
  decreases (question.draws.size, 0)

  draw = question.draws.first() else return question.subject.of(people, question.day)
  later = Question { ..question, draws: question.draws[1..] }
  weigh_openings(people, rule, draw, draw.odds.weights.size, later)
}

// The same for one draw and then those of `later`, over each number of openings below `fewer_than`.
pub spec fn weigh_openings(
  people: [Person],
  rule: Rule,
  draw: Draw,
  fewer_than: Int,
  later: Question,
) -> Int {
  decreases (later.draws.size, max(fewer_than, 0) + 1)

  opened = fewer_than - 1
  weight = draw.odds.weights.get(opened) else return 0
  is_spoiled =
    opened > takers(people, draw.trip.day, draw.trip.length) and later.is_spoiled_on(draw.trip.day)
  answer = if is_spoiled {
    0
  } else {
    weigh(give_all(people, rule, draw.trip, opened), rule, later)
  }

  weigh_openings(people, rule, draw, opened, later) + weight.value() * answer
}

// The weight of all the ways that the draws could go.
pub spec fn total_weight(draws: [Draw]) -> Int {
  last = draws.last() else return 1
  total_weight(draws[..draws.size - 1]) * last.odds.total.value()
}

// The week up to some moment: who was on standby as it began, and what has been drawn since.
pub spec data History { people: List<Person>, rule: Rule, draws: List<Draw> }

pub spec fn History.then(self, draws: [Draw]) -> History {
  History { ..self, draws: @draws + draws }
}

// The expected value of the subject at that moment, which is on `day`.
pub spec fn History.expected(self, day: Day, subject: Subject) -> Ratio {
  Ratio(weigh(@people, @rule, Question { draws: @draws, day, subject }), total_weight(@draws))
}

// Whether the question's days are in order, and none is before `today`.
pub spec fn Question.is_from(self, today: Int) -> Bool {
  claim if result { @day >= today }
  decreases @draws.size

  draw = @draws.first() else return @day >= today
  draw.trip.day >= today and Question { ..self, draws: @draws[1..] }.is_from(draw.trip.day)
}

pub spec fn Question.after(self, draws: [Draw]) -> Question {
  Question { ..self, draws: draws + @draws }
}

// The subject is the same however many more days than this anybody has left.
pub spec fn Subject.reach(self) -> Int {
  match self {
    :covered(length, _) => length
    :clear_today | :clear_week => 1
    :free(headcount) => headcount.reach()
  }
}

// Whether a block that lasts until `end` has a day to spare after each of the question's trips, and
// is as good as any longer one for its subject.
pub spec fn Question.is_until(self, end: Int) -> Bool {
  @day + @subject.reach() <= end and every draw in @draws { draw.trip.day + draw.trip.length < end }
}
