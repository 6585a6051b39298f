import ./crew { Group }
import ./week { Window }

fn one_person_for(length: Length) -> Spread {
  Spread.certain(Crew([Group { window: Window(0, length), people: 1 }]), max_states)
}

// Opens one trip half the time, and returns the expected number that are uncovered.
fn Spread.toss(edit self, today: Day, length: Length) -> Text {
  odds = Odds([Fraction(1, 2), Fraction(1, 2)])
  @open(:tightest, today, length, odds).expected_uncovered().exact_text()
}

test "using somebody today removes them for the next days" {
  var spread = one_person_for(4)
  expect spread.toss(0, 2) == "0"

  spread.start_day(1)
  expect spread.toss(1, 1) == "1/4"
  expect spread.clear_today().exact_text() == "3/4"

  spread.start_day(2)
  expect spread.toss(2, 2) == "0"
  expect spread.clear_today().exact_text() == "1"
  expect spread.clear_week().exact_text() == "3/4"
}

test "histories that leave the same crew become one state" {
  var spread = one_person_for(4)
  _ = spread.toss(0, 1)
  expect spread.states.size == 2
  spread.start_day(1)
  expect spread.states.size == 1
}

test "a spread holds as many states as its limit, and no more" {
  crew = Crew([Group { window: Window(0, 4), people: 2 }])
  var roomy = Spread.certain(crew, 4), tight = Spread.certain(crew, 3)
  _ = roomy.toss(0, 2)
  _ = roomy.toss(0, 1)
  expect roomy.states.size == 4

  _ = tight.toss(0, 2)
  expect tight.toss(0, 1) fails TooBig {}
}

test "only different states that can happen count toward the limit" {
  var spread = Spread.certain(Crew([Group { window: Window(0, 4), people: 2 }]), 1)
  odds = Odds([Fraction(0), Fraction(0), Fraction(1, 2), Fraction(1, 2)])
  expect spread.open(:tightest, 0, 1, odds).expected_uncovered().exact_text() == "1/2"
}
