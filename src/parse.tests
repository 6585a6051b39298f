test "a plan has blocks and trips, in any order, with comments" {
  plan = parse_plan(
    "\u{feff}# A base\r\ntrips mon-Tue,SUNDAY 2-day 1/2 25% .25\r\n\r\n"
      + "\tblock Wed 5-day x3  # Captains\nblock Mon 1-day"
  )

  expect plan.blocks
    == [Group { window: Window(2, 5), people: 3 }, Group { window: Window(0, 1), people: 1 }]
  expect plan.days.map(demands => demands.size) == [1, 1, 0, 0, 0, 0, 1]
  expect plan.days[6][0]
    == Demand { length: 2, odds: Odds([Fraction(1, 2), Fraction(25, 100), Fraction(25, 100)]) }
}

fn chance(word: Str) -> Text { parse_chance(word)?.exact_text() else "refused" }

test chance {
  "12.5%" => "1/8"
  "0.125" => "1/8"
  "2/6"   => "1/3"
  "0"     => "0"
  "100%"  => "1"
  "1/0"   => "refused"
  "-5%"   => "refused"
  "%"     => "refused"
  "."     => "refused"
  "0.1.2" => "refused"
  "1/2/3" => "refused"
  "1e-3"  => "refused"
}

fn mistake(text: Str) -> Text {
  _ = parse_plan(text) catch e { return e.message }
  "none"
}

test "a mistake is reported with its line" {
  expect mistake("\nblok Mon 3-day") == `line 2: expected block or trips, but found "blok"`
  expect mistake("block Mon") == "line 1: expected a line such as: block Mon 5-day x2"
  expect mistake("trips Mon 1-day") == "line 1: expected a line such as: trips Mon 3-day 70% 30%"
  expect mistake("block Mon-Wed 3-day")
    == `line 1: expected a day, such as Mon, but found "Mon-Wed"`
  expect mistake("block Mon 0-day") == `line 1: expected a length, such as 3-day, but found "0-day"`
  expect mistake("block Mon 3-day x0")
    == `line 1: expected a number of people, such as x2, but found "x0"`
  expect mistake("trips Sat-Mon 1-day 1")
    == `line 1: expected a range that runs forward between Mon and Sun, but found "Sat-Mon"`
  expect mistake("trips Mon 1-day half")
    == `line 1: expected a chance, such as 25%, 0.25 or 1/4, but found "half"`
}

test "odds have to be complete, and given once" {
  expect mistake("trips Mon 1-day 30%")
    == "line 1: the chances of 0, 1, 2... trips add up to 30%, and not to 100%"
  expect mistake("trips Mon-Fri 1-day 1\ntrips Fri 1-day 0 1")
    == "line 2: Fri already has odds for 1-day trips"
  expect mistake("block Mon 3-day") == "the plan has no trips line, so there's nothing to cover"
}

test "a comment ends at a carriage return, or at a line separator" {
  plan = parse_plan("trips Mon 1-day 0 1  # Daily{each("\r", "\u{2028}")}block Mon 3-day")
  expect plan.blocks == [Group { window: Window(0, 3), people: 1 }]
}
