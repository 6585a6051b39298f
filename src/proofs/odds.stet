// Lemmas for the claims of `Odds.new`.
part of odds

proof fn scaling_keeps_chances(
  weights: [Nat],
  scaled: [Nat],
  total: Int,
  factor: Int,
  chances: [Fraction],
) {
  require factor > 0, are_chances(weights, total, chances), scaled.size == weights.size
  require every at, weight in scaled { weight.value() == weights[at].value() * factor }
  claim are_chances(scaled, total * factor, chances)

  prove every at, chance in chances {
    Ratio(scaled[at].value(), total * factor).equals(chance.value())
  } by {
    equal_in_a_chain(
      Ratio(scaled[at].value(), total * factor),
      Ratio(weights[at].value(), total),
      chance.value(),
    )
  }
}

proof fn scaling_scales_the_sum(weights: [Nat], scaled: [Nat], factor: Int) {
  require scaled.size == weights.size
  require every at, weight in scaled { weight.value() == weights[at].value() * factor }
  claim sum_of(scaled) == sum_of(weights) * factor

  if weights.size > 0 {
    scaling_scales_the_sum(weights[..weights.size - 1], scaled[..scaled.size - 1], factor)
  }
}
