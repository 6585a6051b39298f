// The odds of how many trips of one length open on one day.
part proofs/odds

import big { Nat }
import ./fraction { Fraction, common_factors, whole }
import ./ratio { Ratio, sum_goes_on }

pub spec fn sum_of(weights: [Nat]) -> Int { weights.sum(weight => weight.value()) }

// The chance that `n` trips open is `weights[n] / total`.
pub type Odds { pub readonly weights: List<Nat>, pub readonly total: Nat }
  claim sum_of(@weights) == @total.value() and @total.value() > 0

// The chances add up to `sum`, and not to 1.
pub data WrongTotal { sum: Fraction }

spec fn values_of(chances: [Fraction]) -> [Ratio] { chances.map(chance => chance.value()) }

// Whether each weight, divided by `total`, is the chance at its position.
spec fn are_chances(weights: [Nat], total: Int, chances: [Fraction]) -> Bool {
  weights.size == chances.size
    and every at, chance in chances { Ratio(weights[at].value(), total).equals(chance.value()) }
}

// Takes the chances that no trip opens, that one does, that two do, and so on.
pub fn Odds.new(chances: [Fraction]) -> Odds {
  // The odds are exactly the chances that were given, in the same order.
  claim if succeeds { are_chances(result.weights, result.total.value(), chances) }

  // They're refused if they don't add up to 1, and only then.
  claim succeeds == Ratio.sum(values_of(chances)).equals(Ratio(1, 1))

  var weights = List<Nat>(), total = whole(1)
  for done, chance in chances {
    invariant total.value() > 0
    invariant are_chances(weights, total.value(), chances[..done])
    invariant Ratio(sum_of(weights), total.value()).equals(Ratio.sum(values_of(chances[..done])))

    (ours, theirs) = common_factors(total, chance.bottom)
    spec before = weights
    spec old_total = total
    for edit weight in weights { weight = weight.mul(ours) }
    prove weights.size == before.size
    prove every at, weight in weights { weight.value() == before[at].value() * ours.value() }
    proof scaling_keeps_chances(before, weights, old_total.value(), ours.value(), chances[..done])
    proof scaling_scales_the_sum(before, weights, ours.value())
    weights.push(chance.top.mul(theirs))
    total = total.mul(ours)
    proof sum_goes_on(
      values_of(chances[..done]),
      chance.value(),
      Ratio(sum_of(before), old_total.value()),
      Ratio(sum_of(weights), total.value()),
    )
  }

  sum = add_up(weights)
  if sum.compare(total) != 0 {
    fail WrongTotal { sum: Fraction { top: sum, bottom: total } }
  }

  Odds { weights, total }
}

pub fn add_up(weights: [Nat]) -> Nat {
  claim result.value() == sum_of(weights)

  var sum = Nat.zero()
  for weight in weights { sum = sum.add(weight) }
  sum
}

// The expected number of openings, times `total`, if no more than `room` are counted in a day.
pub spec fn expected_up_to(weights: [Nat], room: Int) -> Int {
  last = weights.last() else return 0
  opened = weights.size - 1
  expected_up_to(weights[..opened], room) + last.value() * min(opened, room)
}

// The expected number of openings, times `total`.
pub spec fn expected(weights: [Nat]) -> Int {
  last = weights.last() else return 0
  opened = weights.size - 1
  expected(weights[..opened]) + last.value() * opened
}

pub fn Odds.expected_openings(self) -> Nat {
  claim result.value() == expected(@weights)

  var sum = Nat.zero()
  for opened, weight in @weights { sum = sum.add(weight.mul(whole(opened))) }
  sum
}

// Returns the expected covered and uncovered trips, times `total`, if `able` people can take one.
pub fn Odds.split(self, able: Size) -> (Nat, Nat) {
  claim result.0.value() == expected_up_to(@weights, able)
  claim result.0.value() + result.1.value() == expected(@weights)

  var covered = Nat.zero(), uncovered = Nat.zero()
  for opened, weight in @weights {
    covered = covered.add(weight.mul(whole(min(opened, able))))
    uncovered = uncovered.add(weight.mul(whole(max(opened - able, 0))))
  }

  (covered, uncovered)
}
