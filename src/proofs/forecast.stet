// Lemmas for the claims about a forecast.
part of forecast

proof fn days_add_up(days: [DayForecast]) {
  claim opened_in(days.flat_map(day => day.outcomes))
    == Ratio.sum(days.map(day => opened_in(day.outcomes)))
  claim lost_in(days.flat_map(day => day.outcomes))
    == Ratio.sum(days.map(day => lost_in(day.outcomes)))

  if days.last() is some(last) {
    earlier = days[..days.size - 1].flat_map(day => day.outcomes)
    days_add_up(days[..days.size - 1])
    prove days.flat_map(day => day.outcomes) == earlier + last.outcomes
    sums_join(
      earlier.map(outcome => outcome.tally.opened()),
      last.outcomes.map(outcome => outcome.tally.opened()),
    )
    sums_join(
      earlier.map(outcome => outcome.tally.lost()),
      last.outcomes.map(outcome => outcome.tally.lost()),
    )
  }
}
