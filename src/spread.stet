// Every state that the crew could be in at one moment, with the exact chance of each.
part proofs/spread

import big { Nat }
import ./crew { Crew, able }
import ./fraction { Fraction, whole }
import ./morning { Morning }
import ./odds { Odds, expected, expected_up_to, sum_of }
import ./rules { Rule }
import ./tally { Tally, covered_by }
import ./week { Day, Length }

// The chance of one state, and the parts of that chance in which no trip has gone uncovered today,
// or all week.
data Weight { all: Nat, clear_today: Nat, clear_week: Nat }

fn Weight.zero() -> Weight {
  Weight { all: Nat.zero(), clear_today: Nat.zero(), clear_week: Nat.zero() }
}

// Adds the chance of being in the state that has the weight `before`, and then taking a step.
fn Weight.add_step(edit self, before: Weight, chance: Nat, is_clear: Bool) {
  claim @all.value() == (old @all).value() + before.all.value() * chance.value()

  @all = @all.add(before.all.mul(chance))
  if is_clear {
    @clear_today = @clear_today.add(before.clear_today.mul(chance))
    @clear_week = @clear_week.add(before.clear_week.mul(chance))
  }
}

spec fn mass(weights: [Weight]) -> Int { weights.sum(weight => weight.all.value()) }

// A state's chance is its weight divided by `total`.
pub type Spread { states: Map<Crew, Weight>, total: Nat }
  // The chances add up to 1, so no way that the week could go is dropped or counted twice.
  claim mass(@states.values()) == @total.value() and @total.value() > 0

pub fn Spread.certain(crew: Crew) -> Spread {
  var states = Map<Crew, Weight>()
  states[crew] = Weight { all: whole(1), clear_today: whole(1), clear_week: whole(1) }
  Spread { states, total: whole(1) }
}

// Moves on to the morning of `today`.
pub fn Spread.start_day(edit self, today: Day) {
  var next = Map<Crew, Weight>()
  for at in 0..@states.size {
    invariant mass(next.values()) == mass(@states.values()[..at])

    weight = @states.value_at(at)
    edit merged = next.get_or_insert(@states.key_at(at).from_day(today), Weight.zero())
    merged.all = merged.all.add(weight.all)
    merged.clear_today = merged.all
    merged.clear_week = merged.clear_week.add(weight.clear_week)
  }

  @states = next
}

pub fn Spread.morning(self, today: Day) -> Morning {
  var morning = Morning.empty()
  for crew, weight in @states { morning.add(crew, today, weight.all) }
  morning
}

// Adds up, by each state's weight, the trips that are covered if everybody who could take one does.
spec fn coverable(states: [MapEntry<Crew, Weight>], today: Day, length: Length, odds: Odds) -> Int {
  states.sum(state => {
    state.value.all.value() * expected_up_to(odds.weights, able(state.key.groups, today, length))
  })
}

// Opens today's trips of one length, in every number that the odds allow, and fills them by `rule`.
pub fn Spread.open(edit self, rule: Rule, today: Day, length: Length, odds: Odds) -> Tally {
  claim result.openings.value() * odds.total.value()
    == expected(odds.weights) * result.scale.value()
  claim result.scale.value() == (old @total).value() * odds.total.value()
  claim result.covered.value() == coverable((old @states).entry_list(), today, length, odds)

  var next = Map<Crew, Weight>(), by_room = List.filled(odds.weights.size, Nat.zero())
  proof no_weight_covers_nothing(by_room, odds.weights)
  for at in 0..@states.size {
    invariant sum_of(by_room) == mass(@states.values()[..at])
    invariant mass(next.values()) == sum_of(by_room) * odds.total.value()
    invariant covered_by(by_room, odds.weights)
      == coverable(@states.entry_list()[..at], today, length, odds)

    weight = @states.value_at(at)
    room = branch(edit next, @states.key_at(at), weight, rule, today, length, odds)
    spec before = by_room
    by_room[room] = by_room[room].add(weight.all)
    proof one_weight_changes(before, room, by_room[room], odds.weights)
    proof spare_people_cover_nothing(
      odds.weights,
      room,
      able(@states.key_at(at).groups, today, length),
    )
  }

  @states = next
  @total = @total.mul(odds.total)
  Tally(odds, by_room)
}

// Adds to `next` what becomes of one state after each number of openings. Returns how many trips
// are covered when the most open.
fn branch(
  edit next: Map<Crew, Weight>,
  take crew: Crew,
  weight: Weight,
  rule: Rule,
  today: Day,
  length: Length,
  odds: Odds,
) -> Size {
  claim result == min(able((old crew).groups, today, length), odds.weights.size - 1)
  claim mass(next.values()) == mass((old next).values()) + weight.all.value() * odds.total.value()

  // Each number of openings is one more than the last, so the same crew is carried along.
  var covered = 0
  for opened, chance in odds.weights {
    invariant mass(next.values())
      == mass((old next).values()) + weight.all.value() * sum_of(odds.weights[..opened])
    invariant covered == min(able((old crew).groups, today, length), max(opened - 1, 0))
    invariant covered + able(crew.groups, today, length) == able((old crew).groups, today, length)

    if opened > 0 and rule.cover(edit crew, today, length) { covered += 1 }
    if chance.is_zero() { continue }
    next.get_or_insert(crew, Weight.zero()).add_step(weight, chance, covered == opened)
  }

  covered
}

// Returns the chance that every trip so far today has been covered.
pub fn Spread.clear_today(self) -> Fraction { @chance(weight => weight.clear_today) }

// Returns the chance that every trip so far this week has been covered.
pub fn Spread.clear_week(self) -> Fraction { @chance(weight => weight.clear_week) }

fn Spread.chance(self, part: fn(Weight) -> Nat) -> Fraction {
  var sum = Nat.zero()
  for _, weight in @states { sum = sum.add(part(weight)) }
  Fraction { top: sum, bottom: @total }
}
