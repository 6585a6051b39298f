// Plans that the tests in more than one file use.

// This is small enough to work out by hand. Giving Monday's trip to the person with three days
// leaves nobody for Tuesday's, so a rule that does that loses a trip one week in six.
pub const two_people = """
  block Mon 2-day
  block Mon 3-day
  trips Mon 2-day 50% 50%
  trips Tue 2-day 2/3 1/3
  """

pub const calm_or_storm = """
  block Mon 4-day
  block Mon 3-day
  block Fri 3-day
  block Sat 5-day
  scenario calm 75%
  scenario storm 25%
  trips Mon-Sun 1-day 70% 30%
  trips Mon-Fri 3-day 60% 40%
  trips Thu-Fri 1-day 10% 40% 50% in storm
  trips Thu 2-day 25% 75% in storm
  """

pub const calm_or_charter = """
  block Mon 9-day
  block Tue 3-day
  scenario calm 90%
  scenario charter 10%
  trips Mon-Sun 2-day 50% 50%
  trips Wed 4-day 20% 80% in charter
  trips Sat,Sun 2-day 100% 0% in charter
  """

pub const usual_two_day_trips = """
  block Mon 5-day
  scenario calm 80%
  scenario storm 20%
  trips Mon-Sun 2-day 70% 30%
  """
