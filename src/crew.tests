fn group(first: Day, length: Length, people: People = 1) -> Group {
  Group { window: Window(first, length), people }
}

test "groups for the same days are counted together, whatever their order" {
  crew = Crew([group(2, 3), group(0, 5, 2), group(0, 2), group(2, 3)])
  expect crew.groups == [group(0, 2), group(0, 5, 2), group(2, 3, 2)]
}

test "somebody comes back from a trip with the rest of their standby" {
  var crew = Crew([group(0, 5, 2)])
  crew.assign(0, 0, 2)
  expect crew.groups == [group(0, 5), group(2, 3)]
}

test "a trip that uses up the standby or the week leaves nothing" {
  var crew = Crew([group(0, 3), group(5, 9)])
  crew.assign(0, 0, 3)
  crew.assign(0, 5, 2)
  expect crew.groups.is_empty()
}

test "days run out, and those who are back join those who stayed" {
  crew = Crew([group(0, 2), group(0, 5), group(2, 3), group(4, 4)])
  expect crew.from_day(2).groups == [group(2, 3, 2), group(4, 4)]
}

test "two days left aren't enough for a three-day trip" {
  expect Window(0, 5).holds(3, 2)
  expect not Window(0, 5).holds(3, 3)
  expect not Window(4, 5).holds(3, 1)
}
