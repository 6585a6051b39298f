// Expected numbers of trips: how many open, and how many of those are covered.
import big { Nat }
import ./fraction { Fraction, common_factors, whole }
import ./odds { Odds, add_up, expected, expected_up_to, sum_of }
import ./ratio { Ratio, sum_goes_on }

// Each number is a multiple of `1 / scale`.
pub type Tally {
  pub readonly openings: Nat,
  pub readonly covered: Nat,
  pub readonly uncovered: Nat,
  pub readonly scale: Nat,
}
  claim @covered.value() + @uncovered.value() == @openings.value()
  claim @scale.value() > 0

pub fn Tally.empty() -> Tally {
  Tally { openings: Nat.zero(), covered: Nat.zero(), uncovered: Nat.zero(), scale: whole(1) }
}

// Adds up the trips that are covered for each amount of room, by its weight.
pub spec fn covered_by(by_room: [Nat], weights: [Nat]) -> Int {
  last = by_room.last() else return 0
  room = by_room.size - 1
  covered_by(by_room[..room], weights) + last.value() * expected_up_to(weights, room)
}

// Tallies the trips of one length on one day. `by_room[n]` is in proportion to the chance that the
// crew has room for `n` of them.
pub fn Tally.new(odds: Odds, by_room: [Nat]) -> Tally {
  proved require sum_of(by_room) > 0

  claim result.scale.value() == sum_of(by_room) * odds.total.value()
  claim result.covered.value() == covered_by(by_room, odds.weights)

  // The openings are what the odds say, whatever the crew does.
  claim result.openings.value() * odds.total.value()
    == expected(odds.weights) * result.scale.value()

  var covered = Nat.zero(), uncovered = Nat.zero()
  for room, weight in by_room {
    invariant covered.value() + uncovered.value()
      == sum_of(by_room[..room]) * expected(odds.weights)

    (taken, left) = odds.split(room)
    covered = covered.add(weight.mul(taken))
    uncovered = uncovered.add(weight.mul(left))
  }

  total = add_up(by_room)
  Tally {
    openings: total.mul(odds.expected_openings()),
    covered,
    uncovered,
    scale: total.mul(odds.total),
  }
}

pub spec fn Tally.openings_ratio(self) -> Ratio { Ratio(@openings.value(), @scale.value()) }
pub spec fn Tally.uncovered_ratio(self) -> Ratio { Ratio(@uncovered.value(), @scale.value()) }

pub fn Tally.add(self, other: Tally) -> Tally {
  claim result.openings_ratio().equals(@openings_ratio().plus(other.openings_ratio()))
  claim result.uncovered_ratio().equals(@uncovered_ratio().plus(other.uncovered_ratio()))

  (ours, theirs) = common_factors(@scale, other.scale)
  Tally {
    openings: @openings.mul(ours).add(other.openings.mul(theirs)),
    covered: @covered.mul(ours).add(other.covered.mul(theirs)),
    uncovered: @uncovered.mul(ours).add(other.uncovered.mul(theirs)),
    scale: @scale.mul(ours),
  }
}

pub fn Tally.sum(tallies: [Tally]) -> Tally {
  claim result.openings_ratio().equals(Ratio.sum(tallies.map(tally => tally.openings_ratio())))
  claim result.uncovered_ratio().equals(Ratio.sum(tallies.map(tally => tally.uncovered_ratio())))

  var sum = Tally.empty()
  for done, tally in tallies {
    // The sum has the openings of the tallies so far.
    invariant sum.openings_ratio()
      .equals(Ratio.sum(tallies[..done].map(each => each.openings_ratio())))

    // The same goes for the uncovered trips.
    invariant sum.uncovered_ratio()
      .equals(Ratio.sum(tallies[..done].map(each => each.uncovered_ratio())))

    spec before = sum
    sum = sum.add(tally)
    proof sum_goes_on(
      tallies[..done].map(each => each.openings_ratio()),
      tally.openings_ratio(),
      before.openings_ratio(),
      sum.openings_ratio(),
    )

    // And the same step keeps that true.
    proof sum_goes_on(
      tallies[..done].map(each => each.uncovered_ratio()),
      tally.uncovered_ratio(),
      before.uncovered_ratio(),
      sum.uncovered_ratio(),
    )
  }

  sum
}

// Returns what these trips count for, if they're in a scenario that has this chance.
pub fn Tally.weighted(self, chance: Fraction) -> Tally {
  claim result.openings_ratio() == chance.value().times(@openings_ratio())
  claim result.uncovered_ratio() == chance.value().times(@uncovered_ratio())

  Tally {
    openings: @openings.mul(chance.top),
    covered: @covered.mul(chance.top),
    uncovered: @uncovered.mul(chance.top),
    scale: @scale.mul(chance.bottom),
  }
}

pub fn Tally.expected_openings(self) -> Fraction {
  claim result.value() == @openings_ratio()

  Fraction { top: @openings, bottom: @scale }
}

pub fn Tally.expected_uncovered(self) -> Fraction {
  claim result.value() == @uncovered_ratio()

  Fraction { top: @uncovered, bottom: @scale }
}

pub fn Tally.expected_covered(self) -> Fraction {
  claim result.value().plus(@uncovered_ratio()).equals(@openings_ratio())

  Fraction { top: @covered, bottom: @scale }
}

// Returns the share of the openings that are covered, or none if no trip can open.
pub fn Tally.covered_share(self) -> Fraction? {
  if @openings.is_zero() { none } else { Fraction { top: @covered, bottom: @openings } }
}
