import ./week { max_length }

fn flying(start: Day, days: Length, trips: [(Day, Length)]) -> Block {
  var block = Block(start, days, 2)
  for (weekday, length) in trips { block.book(weekday, length) }
  block
}

// Returns each stretch's first day and its length.
fn cut(block: Block) -> List<(Int, Int)> {
  groups = stretches([block])
  expect groups.all(group => group.people == block.people)
  groups.map(group => (Int(group.window.first), group.window.end - group.window.first))
}

test "booked trips are cut out of a block, whatever their order" {
  expect cut(flying(0, 5, [])) == [(0, 5)]
  expect cut(flying(0, 5, [(2, 2)])) == [(0, 2), (4, 1)]
  expect cut(flying(0, 7, [(5, 1), (0, 2)])) == [(2, 3), (6, 1)]
}

test "trips may follow each other, and use up the block" {
  expect cut(flying(0, 6, [(3, 2), (1, 2)])) == [(0, 1), (5, 1)]
  expect cut(flying(0, 4, [(0, 2), (2, 2)])).is_empty()
  expect cut(flying(6, max_length, [(6, max_length)])).is_empty()
}

test "an earlier weekday is in the next week, and still ends the standby before it" {
  expect flying(5, 5, [(0, 1)]).booked == [Booking { day: 7, length: 1 }]
  expect cut(flying(5, 5, [(0, 1)])) == [(5, 2)]
  expect cut(flying(6, 20, [(5, 3)])) == [(6, 6)]
}

test "a trip can't outlast its block, or leave after it" {
  expect flying(0, 5, [each((4, 2), (0, 6), (5, 1), (6, max_length))]) fails :outlasts_block
  expect flying(2, 5, [(1, 1)]) fails :outlasts_block
}

test "two trips can't share a day, even next week" {
  expect flying(0, 7, [(2, 2), each((2, 2), (3, 1), (3, 3), (1, 2), (0, 7))]) fails :overlaps
  expect flying(5, 9, [(6, 3), (1, 1)]) fails :overlaps
}
