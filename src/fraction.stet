// Exact fractions that aren't negative, and how they're printed.
import big { Nat }
import ./ratio { Ratio, sum_goes_on }

// It isn't kept in lowest terms, so use `compare` in place of `==`.
pub data Fraction { top: Nat, bottom: Nat } where not bottom.is_zero()

pub spec fn Fraction.value(self) -> Ratio { Ratio(@top.value(), @bottom.value()) }

pub fn whole(n: Int) -> Nat {
  require n >= 0
  claim result.value() == n

  Nat.from_u64(u64(n))
}

pub fn Fraction.new(top: Int, bottom: Int = 1) -> Fraction {
  Fraction { top: whole(top), bottom: whole(bottom) }
}

fn divide_exactly(n: Nat, divisor: Nat) -> Nat {
  claim result.value() * divisor.value() == n.value()

  if n.div_rem(divisor) is some(division) and division.remainder.is_zero() {
    return division.quotient
  }

  panic("a greatest common divisor divides both of its numbers")
}

// Returns what to multiply each of two denominators by, so that they become the same.
pub fn common_factors(a: Nat, b: Nat) -> (Nat, Nat) {
  proved require a.value() > 0 and b.value() > 0
  claim a.value() * result.0.value() == b.value() * result.1.value()
  claim result.0.value() > 0 and result.1.value() > 0

  divisor = a.gcd(b)
  (divide_exactly(b, divisor), divide_exactly(a, divisor))
}

pub fn Fraction.add(self, other: Fraction) -> Fraction {
  claim result.value().equals(@value().plus(other.value()))

  (ours, theirs) = common_factors(@bottom, other.bottom)
  Fraction { top: @top.mul(ours).add(other.top.mul(theirs)), bottom: @bottom.mul(ours) }
}

pub fn Fraction.sum(fractions: [Fraction]) -> Fraction {
  claim result.value().equals(Ratio.sum(fractions.map(fraction => fraction.value())))
  claim every fraction in fractions {
    if fraction.top.value() > 0 { result.top.value() > 0 }
  }

  var sum = Fraction(0)
  for done, fraction in fractions {
    // The sum is that of the fractions so far.
    invariant sum.value().equals(Ratio.sum(fractions[..done].map(each => each.value())))

    spec before = sum
    sum = sum.add(fraction)
    proof sum_goes_on(
      fractions[..done].map(each => each.value()),
      fraction.value(),
      before.value(),
      sum.value(),
    )
  }

  sum
}

pub fn Fraction.mul(self, other: Fraction) -> Fraction {
  claim result.value() == @value().times(other.value())

  Fraction { top: @top.mul(other.top), bottom: @bottom.mul(other.bottom) }
}

pub fn Fraction.times(self, n: Int) -> Fraction { Fraction { ..self, top: @top.mul(whole(n)) } }

pub spec fn Fraction.is_at_most(self, other: Fraction) -> Bool {
  @top.value() * other.bottom.value() <= other.top.value() * @bottom.value()
}

pub proof fn at_most_is_transitive(a: Fraction, b: Fraction, c: Fraction) {
  claim if a.is_at_most(b) and b.is_at_most(c) { a.is_at_most(c) }
}

// Returns -1, 0 or 1, as this is less than, equal to or greater than `other`.
pub fn Fraction.compare(self, other: Fraction) -> Int {
  claim (result <= 0) == @is_at_most(other)
  claim (result >= 0) == other.is_at_most(self)

  @top.mul(other.bottom).compare(other.top.mul(@bottom))
}

// Returns the position of the least fraction, or of the first if several are equal.
pub fn find_least(fractions: [Fraction]) -> Size {
  require fractions.size > 0
  claim result < fractions.size
  claim every other in fractions { fractions[result].is_at_most(other) }
  claim every other in fractions[..result] { not other.is_at_most(fractions[result]) }

  var least = 0
  for at, fraction in fractions {
    if fraction.compare(fractions[least]) < 0 { least = at }
  }

  least
}

// Returns it in lowest terms, as in "3/8" or "2".
pub fn Fraction.exact_text(self) -> Text {
  divisor = @top.gcd(@bottom)
  (top, bottom) = (divide_exactly(@top, divisor), divide_exactly(@bottom, divisor))
  if bottom == whole(1) { "{top}" } else { "{top}/{bottom}" }
}

// Returns the nearest whole number of units of 10^-places. A half is rounded up.
pub fn Fraction.rounded(self, places: Size) -> Nat {
  spec off_by = result.value() * @bottom.value() - @top.value() * big.power(10, places)
  claim -@bottom.value() < 2 * off_by <= @bottom.value()

  doubled = @top.mul(whole(10).pow(places)).shl(1)
  division = doubled.add(@bottom).div_rem(@bottom.shl(1)) else panic("a denominator isn't zero")
  division.quotient
}

// Writes a number of units of 10^-places as a decimal.
pub fn decimal_text(units: Nat, places: Size) -> Text {
  digits = units.decimal().pad_start(places + 1, '0')
  point = digits.size - places
  "{digits[..point]}.{digits[point..]}"
}

// Writes a chance as a percentage. Only what's impossible is 0.00%, and only what's certain is
// 100.00%.
pub fn Fraction.percent_text(self) -> Text {
  hundredths = @rounded(4)
  if hundredths.is_zero() and not @top.is_zero() { return "<0.01%" }
  if hundredths == whole(10_000) and @top != @bottom { return ">99.99%" }
  "{decimal_text(hundredths, 2)}%"
}

// Writes a chance without rounding it, as in "99.9%", or as in "2/3" if its decimals never end.
pub fn Fraction.exact_chance_text(self) -> Text {
  places = @bottom.bit_length()  // Decimals that end need a place for each 2 or 5 in `bottom`.
  units = @times(100).rounded(places)
  is_exact = units.mul(@bottom) == @times(100).top.mul(whole(10).pow(places))
  if is_exact { "{decimal_text(units, places).without_trailing_zeros()}%" } else { @exact_text() }
}
