test "chances are put over one denominator" {
  odds = Odds([Fraction(1, 2), Fraction(1, 3), Fraction(0), Fraction(1, 6)])
  expect odds.weights == [whole(3), whole(2), whole(0), whole(1)]
  expect odds.total == whole(6)
}

test "chances have to add up to exactly 1" {
  expect Odds([]) fails WrongTotal { .. }
  expect Odds([Fraction(33, 100), Fraction(66, 100)]) fails WrongTotal { .. }
  expect Odds([Fraction(1), Fraction(1, 1_000_000)]) fails WrongTotal { .. }
}
