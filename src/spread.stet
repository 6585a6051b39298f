// Every state that the crew could be in at one moment, with the exact chance of each.
part proofs/spread

import big { Nat }
import ./crew { Crew, able }
import ./fraction { Fraction, whole }
import ./history {
  Draw, History, Question, Subject, draw_of, give_all, total_weight, weigh, weigh_openings,
}
import ./morning { Headcount, Morning }
import ./odds { Odds, expected, expected_up_to, sum_of }
import ./ratio { Ratio }
import ./roster { are_alike, people_of, takers }
import ./rules { Rule }
import ./tally { Tally, covered_by }
import ./week { Day, Length }

// The chance of one state, and the parts of that chance in which no trip has gone uncovered today,
// or all week.
data Weight { all: Nat, clear_today: Nat, clear_week: Nat }

fn Weight.zero() -> Weight {
  Weight { all: Nat.zero(), clear_today: Nat.zero(), clear_week: Nat.zero() }
}

// Adds the chance of being in the state that has the weight `before`, and then taking a step.
fn Weight.add_step(edit self, before: Weight, chance: Nat, is_clear: Bool) {
  claim @all.value() == (old @all).value() + before.all.value() * chance.value()
  claim @clear_today.value()
    == (old @clear_today).value()
      + if is_clear { before.clear_today.value() * chance.value() } else { 0 }
  claim @clear_week.value()
    == (old @clear_week).value()
      + if is_clear { before.clear_week.value() * chance.value() } else { 0 }

  @all = @all.add(before.all.mul(chance))
  if is_clear {
    @clear_today = @clear_today.add(before.clear_today.mul(chance))
    @clear_week = @clear_week.add(before.clear_week.mul(chance))
  }
}

spec fn mass(weights: [Weight]) -> Int { weights.sum(weight => weight.all.value()) }

// An ordinary base takes 400 to 800 bytes a state, so one of 1 GB fits. This doesn't bound memory:
// many different blocks or long fractions make a state bigger, and a refusal has taken over 6 GB.
pub const max_states = 3_000_000

// The program always uses `max_states`. It's passed down from main so that a test can pass a small
// limit, since reaching the real one takes gigabytes.
pub type StateLimit = Int where 1 <= it <= max_states

// The crew could be in more states than the limit allows.
pub data TooBig {}

// A state's chance is its weight divided by `total`.
pub type Spread { states: Map<Crew, Weight>, total: Nat, limit: StateLimit }
  // The chances add up to 1, so no way that the week could go is dropped or counted twice.
  claim mass(@states.values()) == @total.value() and @total.value() > 0
  claim @states.size <= @limit

// The part of the weight in which nothing so far has made the question's answer 0.
spec fn Weight.unspoiled(self, question: Question, today: Int) -> Int {
  if question.subject is :clear_week { return @clear_week.value() }
  if question.is_spoiled_on(today) { @clear_today.value() } else { @all.value() }
}

// Adds up, by each state's weight, the answer to a question about what becomes of its crew.
spec fn outlook(
  states: [MapEntry<Crew, Weight>],
  rule: Rule,
  today: Int,
  question: Question,
) -> Int {
  states.sum(
    state => state.value.unspoiled(question, today)
      * weigh(people_of(state.key.groups), rule, question)
  )
}

// Whether these are the crews that the history leaves, each with its chance. They have to give the
// same answer as its rosters do to any question about the rest of the week.
pub spec fn Spread.follows(self, past: History, today: Int) -> Bool {
  @total.value() == total_weight(past.draws) and every question: Question {
    if question.is_from(today) {
      outlook(@states.entry_list(), past.rule, today, question)
        == weigh(past.people, past.rule, question.after(past.draws))
    }
  }
}

// The crew on the eve of the week.
pub fn Spread.certain(crew: Crew, limit: StateLimit) -> Spread {
  claim every past: History {
    if past.draws.is_empty() and are_alike(people_of(crew.groups), past.people, -1) {
      result.follows(past, -1)
    }
  }

  prove every past: History, question: Question {
    if are_alike(people_of(crew.groups), past.people, -1) and question.is_from(-1) {
      weigh(people_of(crew.groups), past.rule, question) == weigh(past.people, past.rule, question)
    }
  } by {
    history.alike_weigh_the_same(people_of(crew.groups), past.people, past.rule, -1, question)
  }

  var states = Map<Crew, Weight>()
  states[crew] = Weight { all: whole(1), clear_today: whole(1), clear_week: whole(1) }
  Spread { states, total: whole(1), limit }
}

// Moves on to the morning of `today`.
pub fn Spread.start_day(edit self, today: Day) {
  claim every past: History {
    if (old self).follows(past, today - 1) { @follows(past, today) }
  }

  var next = Map<Crew, Weight>()
  for at in 0..@states.size {
    invariant mass(next.values()) == mass(@states.values()[..at])
    invariant next.size <= at
    invariant every _, each in next { each.clear_today == each.all }
    invariant every rule: Rule, question: Question {
      if question.is_from(today) {
        outlook(next.entry_list(), rule, today, question)
          == outlook(@states.entry_list()[..at], rule, today - 1, question)
      }
    }

    weight = @states.value_at(at)
    crew = @states.key_at(at).from_day(today)
    proof the_past_is_not_missed(crew, @states.key_at(at), today)
    spec before = next.entry_list()
    edit merged = next.get_or_insert(crew, Weight.zero())
    merged.all = merged.all.add(weight.all)
    merged.clear_today = merged.all
    merged.clear_week = merged.clear_week.add(weight.clear_week)
    proof one_state_grows(
      before,
      next.entry_list(),
      crew,
      next[crew],
      today,
      weight,
      today - 1,
      1,
      true,
    )
  }

  @states = next
}

pub fn Spread.morning(self, today: Day) -> Morning {
  claim every past: History, headcount: Headcount {
    if @follows(past, today) {
      result.expected(headcount) == past.expected(today, :free(headcount))
    }
  }

  var morning = Morning.empty()
  for at in 0..@states.size {
    invariant every rule: Rule, headcount: Headcount {
      morning.expected(headcount) == Ratio(
        outlook(@states.entry_list()[..at], rule, today, now(today, :free(headcount))),
        mass(@states.values()[..at]),
      )
    }

    morning.add(@states.key_at(at), today, @states.value_at(at).all)
  }

  proof answers_now(self, today)
  morning
}

// Adds up, by each state's weight, the trips that are covered if everybody who could take one does.
spec fn coverable(states: [MapEntry<Crew, Weight>], today: Day, length: Length, odds: Odds) -> Int {
  states.sum(state => {
    state.value.all.value() * expected_up_to(odds.weights, able(state.key.groups, today, length))
  })
}

// Opens today's trips of one length, in every number that the odds allow, and fills them by `rule`.
pub fn Spread.open(edit self, rule: Rule, today: Day, length: Length, odds: Odds) -> Tally {
  claim if succeeds {
    result.openings.value() * odds.total.value() == expected(odds.weights) * result.scale.value()
  }

  claim if succeeds {
    result.scale.value() == (old @total).value() * odds.total.value()
  }

  claim if succeeds {
    result.covered.value() == coverable((old @states).entry_list(), today, length, odds)
  }

  // Each state leads to one for each number of openings at most, and a draw that has room for all
  // of those isn't refused.
  claim if fails { (old @states).size * odds.weights.size > @limit }

  // The crews that it leaves, and the trips that it counts as covered, are those of the rosters.
  claim every past: History {
    if succeeds and past.rule == rule and (old self).follows(past, today) {
      @follows(past.then([draw_of(today, length, odds)]), today)
        and result.covered.value() == past.expected(today, :covered(length, odds)).top
        and result.scale.value() == total_weight(past.draws) * odds.total.value()
    }
  }

  spec draw = draw_of(today, length, odds)
  var next = Map<Crew, Weight>(), by_room = List.filled(odds.weights.size, Nat.zero())
  proof no_weight_covers_nothing(by_room, odds.weights)
  for at in 0..@states.size {
    invariant next.size <= @limit and next.size <= at * odds.weights.size
    invariant sum_of(by_room) == mass(@states.values()[..at])
    invariant mass(next.values()) == sum_of(by_room) * odds.total.value()
    invariant covered_by(by_room, odds.weights)
      == coverable(@states.entry_list()[..at], today, length, odds)
    invariant every later: Question {
      if later.is_from(today) {
        outlook(next.entry_list(), rule, today, later)
          == outlook(@states.entry_list()[..at], rule, today, later.after([draw]))
      }
    }

    weight = @states.value_at(at)
    room = branch(edit next, @states.key_at(at), weight, rule, today, length, odds)

    // One draw can multiply the states many times over, so this can't wait until the loop ends.
    if next.size > @limit { fail TooBig {} }
    spec before = by_room
    by_room[room] = by_room[room].add(weight.all)
    proof one_weight_changes(before, room, by_room[room], odds.weights)
    proof spare_people_cover_nothing(
      odds.weights,
      room,
      able(@states.key_at(at).groups, today, length),
    )
  }

  spec was = self
  @states = next
  @total = @total.mul(odds.total)
  proof one_more_draw(was, self, rule, draw)
  proof coverable_is_outlook(was.states.entry_list(), rule, today, length, odds)
  Tally(odds, by_room)
}

// Adds to `next` what becomes of one state after each number of openings. Returns how many trips
// are covered when the most open.
fn branch(
  edit next: Map<Crew, Weight>,
  take crew: Crew,
  weight: Weight,
  rule: Rule,
  today: Day,
  length: Length,
  odds: Odds,
) -> Size {
  claim result == min(able((old crew).groups, today, length), odds.weights.size - 1)
  claim next.size <= (old next).size + odds.weights.size
  claim mass(next.values()) == mass((old next).values()) + weight.all.value() * odds.total.value()
  claim every later: Question {
    if later.is_from(today) {
      outlook(next.entry_list(), rule, today, later)
        == outlook((old next).entry_list(), rule, today, later)
          + weight.unspoiled(later, today) * weigh(people_of((old crew).groups), rule, later.after([
            draw_of(today, length, odds),
          ]))
    }
  }

  spec people = people_of(crew.groups)
  spec draw = draw_of(today, length, odds)
  proof roster.groups_count_their_people(crew.groups)

  // Each number of openings is one more than the last, so the same crew is carried along.
  var covered = 0
  for opened, chance in odds.weights {
    invariant mass(next.values())
      == mass((old next).values()) + weight.all.value() * sum_of(odds.weights[..opened])
    invariant next.size <= (old next).size + opened
    invariant covered == min(able((old crew).groups, today, length), max(opened - 1, 0))
    invariant covered + able(crew.groups, today, length) == able((old crew).groups, today, length)

    // The crew is as the roster would be, after the trips that have opened so far.
    invariant are_alike(
      people_of(crew.groups),
      give_all(people, rule, draw.trip, opened - 1),
      today,
    )

    invariant every later: Question {
      if later.is_from(today) {
        outlook(next.entry_list(), rule, today, later)
          == outlook((old next).entry_list(), rule, today, later)
            + weight.unspoiled(later, today) * weigh_openings(people, rule, draw, opened, later)
      }
    }

    proof roster.giving_keeps_alike(
      people_of(crew.groups),
      give_all(people, rule, draw.trip, opened - 1),
      rule,
      draw.trip,
    )
    if opened > 0 and rule.cover(edit crew, today, length) { covered += 1 }
    prove are_alike(people_of(crew.groups), give_all(people, rule, draw.trip, opened), today)
    proof one_more_opening(
      people,
      people_of(crew.groups),
      weight,
      rule,
      draw,
      opened,
      covered == opened,
    )
    if chance.is_zero() { continue }
    spec before = next.entry_list()
    next.get_or_insert(crew, Weight.zero()).add_step(weight, chance, covered == opened)
    proof one_state_grows(
      before,
      next.entry_list(),
      crew,
      next[crew],
      today,
      weight,
      today,
      chance.value(),
      covered == opened,
    )
  }

  prove every later: Question {
    weigh(people, rule, later.after([draw]))
      == weigh_openings(people, rule, draw, odds.weights.size, later)
  } by {
    history.first_draw_is_weighed(people, rule, draw, later)
  }

  covered
}

// Returns the chance that every trip so far today has been covered.
pub fn Spread.clear_today(self) -> Fraction {
  claim every past: History, today: Day {
    if @follows(past, today) { result.value() == past.expected(today, :clear_today) }
  } by {
    answers_now(self, today)
    clear_chances_now(@states.entry_list(), past.rule, today)
  }

  @chance(weight => weight.clear_today)
}

// Returns the chance that every trip so far this week has been covered.
pub fn Spread.clear_week(self) -> Fraction {
  claim every past: History, today: Day {
    if @follows(past, today) { result.value() == past.expected(today, :clear_week) }
  } by {
    answers_now(self, today)
    clear_chances_now(@states.entry_list(), past.rule, today)
  }

  @chance(weight => weight.clear_week)
}

fn Spread.chance(self, part: fn(Weight) -> Nat) -> Fraction {
  claim result.value()
    == Ratio(@states.entry_list().sum(state => part(state.value).value()), @total.value())

  var sum = Nat.zero()
  for _, weight in @states { sum = sum.add(part(weight)) }
  Fraction { top: sum, bottom: @total }
}
