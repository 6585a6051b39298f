fn numbers(tally: Tally) -> Text {
  fractions = [tally.expected_openings(), tally.expected_covered(), tally.expected_uncovered()]
  fractions.map(each => each.exact_text()).join(" ")
}

// No trip opens half the time, and one or two each a quarter of the time.
fn sample(by_room: [Int]) -> Tally {
  require by_room.any(weight => weight > 0)

  Tally(Odds([Fraction(1, 2), Fraction(1, 4), Fraction(1, 4)]), by_room.map(n => whole(n)))
}

test "openings are covered as far as the crew has room" {
  expect numbers(sample([1, 0, 0])) == "3/4 0 3/4"
  expect numbers(sample([0, 1, 0])) == "3/4 1/2 1/4"
  expect numbers(sample([0, 0, 1])) == "3/4 3/4 0"
  expect numbers(sample([1, 1, 1])) == "3/4 5/12 1/3"
}

test "tallies on different scales add up" {
  expect numbers(Tally.sum([sample([0, 5, 0]), sample([1, 1, 1])])) == "3/2 11/12 7/12"
  expect numbers(Tally.sum([])) == "0 0 0"
}

test "there's no share of no openings" {
  expect Tally.empty().covered_share() is none
  expect sample([0, 1, 0]).covered_share()?.exact_text() == "2/3"
}
