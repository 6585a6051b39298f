type Bottom = Int where 1 <= it <= 1000

fn exact(top: Int, bottom: Int) -> Text { Fraction(top, bottom).exact_text() }

test exact {
  6, 16 => "3/8"
  10, 5 => "2"
  0, 7  => "0"
}

fn two_places(top: Int, bottom: Int) -> Text { decimal_text(Fraction(top, bottom).rounded(2), 2) }

test two_places {
  0, 1      => "0.00"
  1, 3      => "0.33"
  2, 3      => "0.67"
  1, 200    => "0.01"
  999, 1000 => "1.00"
  25, 2     => "12.50"
}

fn percent(top: Int, bottom: Int) -> Text { Fraction(top, bottom).percent_text() }

test percent {
  0, 3               => "0.00%"
  1, 1_000_000       => "<0.01%"
  1, 20_001          => "<0.01%"
  1, 20_000          => "0.01%"
  1, 3               => "33.33%"
  19_998, 19_999     => "99.99%"
  19_999, 20_000     => ">99.99%"
  999_999, 1_000_000 => ">99.99%"
  3, 3               => "100.00%"
}

type Rare = Int where 1 <= it <= 100_000

test "only what's impossible is 0.00%, and only what's certain is 100.00%" (few: u8, rest: Rare) {
  expect (percent(few, few + rest) == "0.00%") == (few == 0)
  expect (percent(rest, few + rest) == "100.00%") == (few == 0)
}

test "sums and comparisons agree with plain arithmetic" (a: u8, b: Bottom, c: u8, d: Bottom) {
  expect Fraction(a, b).add(Fraction(c, d)).exact_text() == exact(a * d + c * b, b * d)
  expect Fraction(a, b).compare(Fraction(c, d)) == (a * d - c * b).sign()
}

test "a tie for least goes to the first" {
  expect find_least([Fraction(1, 2), Fraction(2, 6), Fraction(1, 3), Fraction(2, 5)]) == 1
}
