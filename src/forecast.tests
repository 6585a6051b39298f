import ./block as written
import ./model {
  Block, Blocks, BusyDay, BusyWeek, Draw, Draws, Flying, SmallDay, Trip, all_weeks, average,
  bookable, busy_base, usable,
}
import ./odds { Odds }
import ./spread { max_states }
import ./whole_plan { WholePlan }

fn plan_of(blocks: [Block], draws: [Draw]) -> WholePlan {
  var days = List.filled(7, List<Demand>())
  for draw in draws {
    odds = Odds(draw.shares.map(share => Fraction(share, draw.shares.sum())))
    days[draw.day].push(Demand { length: draw.length, odds })
  }

  WholePlan(blocks.map(each => block_of(each)), days)
}

fn forecast_of(plan: WholePlan, rule: Rule, limit: StateLimit = max_states) -> Forecast {
  Forecast(Plan { blocks: plan.blocks, days: plan.usual }, rule, plan.merged_from(), limit)
}

fn block_of(each: Block) -> written.Block {
  var block = written.Block(each.start, each.days, each.people)
  for trip in each.flying { block.book(trip.weekday, trip.length) }
  block
}

fn expect_as_in_model(blocks: [Block], draws: [Draw], rule: Rule) {
  forecast = forecast_of(plan_of(blocks, draws), rule)
  weeks = all_weeks(blocks, draws, rule.name)
  longest_trip = draws.map(draw => draw.length).max() else 1
  expect forecast.uncovered().exact_text() == average(weeks, week => week.uncovered.size)
  expect forecast.uncovered_days().exact_text()
    == average(weeks, week => week.uncovered.sum(trip => trip.length))
  expect forecast.all_covered().exact_text()
    == average(weeks, week => Int(week.uncovered.size == 0))
  for today, day in forecast.days {
    expect day.all_covered.exact_text()
      == average(weeks, week => Int(week.uncovered.all(trip => trip.day != today)))
    expect day.morning.people_free().exact_text()
      == average(weeks, week => week.free_on(today).size)
    for days in 1..=9 {
      expect day.morning.people_with_at_least(days).exact_text()
        == average(weeks, week => week.free_on(today).count(left => left >= days))
      expect day.morning.can_cover(days).exact_text()
        == average(weeks, week => Int(week.free_on(today).any(left => left >= days)))
      if blocks.any(block => block.days > 7) and days > longest_trip { break }
      expect day.morning.people_with(days).exact_text()
        == average(weeks, week => week.free_on(today).count(left => left == days))
    }

    expect day.outcomes.size == draws.count(draw => draw.day == today)
    for outcome in day.outcomes {
      trip = Trip { day: today, length: outcome.length }
      expect outcome.tally.expected_openings().exact_text()
        == average(weeks, week => week.opened.count(each => each == trip))
      expect outcome.tally.expected_uncovered().exact_text()
        == average(weeks, week => week.uncovered.count(each => each == trip))
    }
  }
}

test "the forecast agrees with playing out every week" (blocks: Blocks, draws: Draws, rule: Rule) {
  expect_as_in_model(bookable(blocks), usable(draws), rule)
}

test "the forecast matches the model in a crowded week, where each rule gives a different answer" {
  blocks = [
    Block { start: 0, days: 2, people: 1 },
    Block { start: 0, days: 3, people: 1 },
    Block { start: 0, days: 5, people: 1 },
  ]

  draws = [(0, 1), (0, 2), (1, 1), (1, 4), (2, 1), (2, 3)].map(((day, length)) => {
    Draw { day, length, shares: [3, 2, 1] }
  })

  for rule in Rule.all { expect_as_in_model(blocks, draws, rule) }
  answers = Rule.all.map(rule => forecast_of(plan_of(blocks, draws), rule).uncovered().exact_text())
  expect Set.of(answers).size == Rule.all.size
}

test "the forecast matches the model at a base that's busy on all seven days" (
  week: BusyWeek,
  rule: Rule,
) {
  (blocks, draws) = busy_base(week)
  expect_as_in_model(blocks, draws, rule)
}

test "the forecast matches the model where any day may run short, and the rules all differ" {
  day = BusyDay {
    blocks: [(4, 1), (4, 1)],
    sure: [0, 1, 0, 1],
    in_doubt: 1,
    more: 2,
    shares: [2, 1],
  }

  var week = [day; 7]
  for at, length in [4, 3, 2, 2, 4, 2, 4] { week[at].in_doubt = length }
  (blocks, draws) = busy_base(week)
  forecasts = Rule.all.map(rule => forecast_of(plan_of(blocks, draws), rule))
  for rule in Rule.all { expect_as_in_model(blocks, draws, rule) }
  expect Set.of(forecasts.map(forecast => forecast.uncovered().exact_text())).size == Rule.all.size
  expect forecasts[0].days.all(each => each.all_covered.exact_text().contains("/"))
}

test "the forecast matches the model where blocks end just before, at and after a trip's reach" {
  blocks = [6, 7, 8, 9].map(days => Block { start: 2, days, people: 1 })
  draws = [(4, 3), (5, 2), (5, 3), (6, 1), (6, 3)].map(((day, length)) => {
    Draw { day, length, shares: [3, 2, 1] }
  })

  expect_as_in_model(blocks, draws, each(Rule.all))
}

test "odds for later days change nothing on earlier ones" (
  blocks: Blocks,
  draws: Draws,
  other_draws: Draws,
  today: SmallDay,
  rule: Rule,
) {
  changed = draws.filter(draw => draw.day <= today) + other_draws.filter(draw => draw.day > today)
  (a, b) = (plan_of(bookable(blocks), usable(draws)), plan_of(bookable(blocks), usable(changed)))
  (first, second) = (forecast_of(a, rule), forecast_of(b, rule))
  if a.merged_from() == b.merged_from() {
    expect first.days[..today + 1] == second.days[..today + 1]
    return
  }

  // A longer trip on a later day only changes who is counted together.
  merged_from = min(a.merged_from() else max_length, b.merged_from() else max_length)
  for day in 0..=today {
    (ours, theirs) = (first.days[day], second.days[day])
    expect ours == DayForecast { ..theirs, morning: ours.morning }
    for days in 1..=merged_from {
      expect ours.morning.people_with_at_least(days) == theirs.morning.people_with_at_least(days)
      expect ours.morning.can_cover(days) == theirs.morning.can_cover(days)
    }
  }
}

type SmallLimit = Int where 1 <= it <= 40

test "under any limit, a forecast is whole or refused" (
  week: BusyWeek,
  rule: Rule,
  limit: SmallLimit,
) {
  (blocks, draws) = busy_base(week)
  plan = plan_of(blocks, draws)
  limited = forecast_of(plan, rule, limit) catch _ {
    expect limit < all_weeks(blocks, draws, rule.name).size
    return
  }

  expect limited == forecast_of(plan, rule)
}

test "a booked trip takes its days off standby, and isn't an opening" {
  draws = List.filled_by(7, day => Draw { day, length: 1, shares: [1, 1] })
  block = Block { start: 0, days: 5, people: 1, flying: [Flying { weekday: 2, length: 2 }] }
  forecast = forecast_of(plan_of([block], draws), each(Rule.all))
  expect forecast.days.map(day => day.morning.days_left()) == [[2], [1], [], [], [1], [], []]
  expect total(forecast.outcomes()).expected_openings().exact_text() == "7/2"
  expect forecast.uncovered().exact_text() == "2"
}
