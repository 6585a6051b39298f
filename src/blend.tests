import ./block { Block }
import ./forecast { total }
import ./odds { Odds }
import ./plan { Days, Demand, no_trips }
import ./spread { TooBig, max_states }
import ./whole_plan { Scenario }

// Up to `most` 2-day trips open on Monday, and each number is as likely as the others.
fn up_to(most: Size) -> Days {
  var days = no_trips()
  days[0].push(Demand { length: 2, odds: Odds(List.filled(most + 1, Fraction(1, most + 1))) })
  days
}

fn two_people(calm: Days, storm: Days) -> WholePlan {
  WholePlan([Block(0, 3, 2)], no_trips(), [
    Scenario { name: "calm", chance: Fraction(3, 4), days: calm },
    Scenario { name: "storm", chance: Fraction(1, 4), days: storm },
  ])
}

test "numbers are weighted by the scenarios' chances, and a share by their openings too" {
  // A calm week covers its half a trip. In a storm 2 open, and 3/5 of a trip is lost.
  blend = Blend(two_people(up_to(1), up_to(4)), :tightest, max_states)
  expect blend.uncovered().exact_text() == "3/20"
  expect blend.weighted(forecast => forecast.all_covered()).exact_text() == "9/10"

  tally = blend.trips(forecast => total(forecast.outcomes()))
  expect tally.expected_openings().exact_text() == "7/8"
  expect tally.covered_share()?.exact_text() == "29/35"
}

test "each scenario has the whole limit on states, and one that passes it is enough to refuse" {
  // With two trips, none, one or both of the people are away.
  expect Blend(two_people(up_to(2), up_to(2)), :tightest, 3).parts.size == 2
  expect Blend(two_people(up_to(1), up_to(2)), :tightest, 2) fails TooBig {}
  expect Blend(two_people(up_to(2), up_to(1)), :tightest, 2) fails TooBig {}
}
