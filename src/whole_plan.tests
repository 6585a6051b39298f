import ./odds { Odds }

// One trip opens in `out_of` weeks.
fn demand(length: Length, out_of: Int) -> Demand {
  Demand { length, odds: Odds([Fraction(out_of - 1, out_of), Fraction(1, out_of)]) }
}

fn stormy_plan(storm_chance: Fraction) -> WholePlan {
  var usual = no_trips(), storm = no_trips()
  usual[0] = [demand(1, 10), demand(2, 10)]
  usual[1] = [demand(2, 10)]
  storm[0] = [demand(2, 2), demand(4, 2)]
  WholePlan([Block(0, 3)], usual, [
    Scenario { name: "calm", chance: Fraction(3, 4), days: no_trips() },
    Scenario { name: "storm", chance: storm_chance, days: storm },
  ])
}

test "a scenario's odds replace the usual ones for the same day and length, and no others" {
  plan = stormy_plan(Fraction(25, 100))
  expect plan.plan_in(plan.prospect.cases()[0]) == Plan { blocks: plan.blocks, days: plan.usual }

  storm = plan.plan_in(plan.prospect.cases()[1])
  expect storm.days[0] == [demand(1, 10), demand(2, 2), demand(4, 2)]
  expect storm.days[1..] == plan.usual[1..]
}

test "every scenario goes by the whole plan's lengths" {
  whole = stormy_plan(Fraction(1, 4))
  alone = whole.only(each("calm", "storm")) else panic("it's declared")
  for plan in [whole, alone] {
    expect plan.usual == whole.usual
    expect plan.trip_lengths == [1, 2, 4]
    expect plan.longest() == 4
    expect plan.with_block(0, 8).merged_from() == 5
  }
}

test "the scenarios' chances have to add up to 1" {
  expect stormy_plan(Fraction(each(24, 26), 100)) fails WrongTotal { .. }
}
