// Lemmas for the claims of `Odds.new`.
part of odds

proof fn scaling_keeps_chances(
  weights: [Nat],
  scaled: [Nat],
  total: Int,
  factor: Int,
  chances: [Fraction],
) {
  require factor > 0, are_chances(weights, total, chances), scaled.size == weights.size
  require every at, weight in scaled { weight.value() == weights[at].value() * factor }
  claim are_chances(scaled, total * factor, chances)
}

proof fn scaling_scales_the_sum(weights: [Nat], scaled: [Nat], factor: Int) {
  require scaled.size == weights.size
  require every at, weight in scaled { weight.value() == weights[at].value() * factor }
  claim sum_of(scaled) == sum_of(weights) * factor

  if weights.size > 0 {
    scaling_scales_the_sum(weights[..weights.size - 1], scaled[..scaled.size - 1], factor)
  }
}
