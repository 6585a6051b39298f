// Fractions as claims see them, with no limit on their numbers. None of this is built.

pub spec data Ratio { top: Int, bottom: Int }

pub spec fn Ratio.new(top: Int, bottom: Int) -> Ratio { Ratio { top, bottom } }

// Whether both are the same number. One whose denominator is 0 equals nothing.
pub spec fn Ratio.equals(self, other: Ratio) -> Bool {
  @bottom > 0 and other.bottom > 0 and @top * other.bottom == other.top * @bottom
}

pub spec fn Ratio.plus(self, other: Ratio) -> Ratio {
  Ratio(@top * other.bottom + other.top * @bottom, @bottom * other.bottom)
}

pub spec fn Ratio.times(self, other: Ratio) -> Ratio {
  Ratio(@top * other.top, @bottom * other.bottom)
}

pub spec fn Ratio.sum(ratios: [Ratio]) -> Ratio {
  last = ratios.last() else return Ratio(0, 1)
  Ratio.sum(ratios[..ratios.size - 1]).plus(last)
}

// A running sum stays right when one more is added to it.
pub proof fn sum_goes_on(ratios: [Ratio], next: Ratio, sum: Ratio, new_sum: Ratio) {
  require sum.equals(Ratio.sum(ratios)), new_sum.equals(sum.plus(next))
  claim new_sum.equals(Ratio.sum(ratios + [next]))
}

pub proof fn sums_join(a: [Ratio], b: [Ratio]) {
  claim Ratio.sum(a + b) == Ratio.sum(a).plus(Ratio.sum(b))

  if b.size > 0 { sums_join(a, b[..b.size - 1]) }
}
