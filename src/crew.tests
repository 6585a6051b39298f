fn block(first: Day, length: Length, people: People = 1) -> Group {
  Group { window: Window(first, length), people }
}

test "blocks for the same days are counted together, whatever their order" {
  crew = Crew([block(2, 3), block(0, 5, 2), block(0, 2), block(2, 3)])
  expect crew.groups == [block(0, 2), block(0, 5, 2), block(2, 3, 2)]
}

test "somebody comes back from a trip with the rest of their block" {
  var crew = Crew([block(0, 5, 2)])
  crew.assign(0, 0, 2)
  expect crew.groups == [block(0, 5), block(2, 3)]
}

test "a trip that uses up the block or the week leaves nothing" {
  var crew = Crew([block(0, 3), block(5, 9)])
  crew.assign(0, 0, 3)
  crew.assign(0, 5, 2)
  expect crew.groups.is_empty()
}

test "days run out, and those who are back join those who stayed" {
  crew = Crew([block(0, 2), block(0, 5), block(2, 3), block(4, 4)])
  expect crew.from_day(2).groups == [block(2, 3, 2), block(4, 4)]
}

test "two days left aren't enough for a three-day trip" {
  expect Window(0, 5).holds(3, 2)
  expect not Window(0, 5).holds(3, 3)
  expect not Window(4, 5).holds(3, 1)
}
