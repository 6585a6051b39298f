import ./crew { Group }
import ./week { Window }

// Gives a Monday trip to one of four people, who have 1, 2, 4 and 6 days left, and returns how
// many days the chosen one had.
fn days_left_of_chosen(rule: Rule, length: Length) -> Int? {
  lengths: List<Length> = [1, 2, 4, 6]
  crew = Crew(lengths.map(days => Group { window: Window(0, days), people: 1 }))
  crew.groups[try rule.choose(crew, 0, length)].window.end
}

test days_left_of_chosen {
  :tightest, 2 => 2
  :tightest, 3 => 4
  :roomiest, 2 => 6
  :roomiest, 3 => 6
  :matching, 2 => 2
  :matching, 3 => 6
  :shortest, 2 => 2
  :shortest, 3 => 4
}

test "nobody is chosen for a trip that's too long" (rule: Rule) {
  expect days_left_of_chosen(rule, 7) is none
}

test "somebody on a trip gets no other until they're back" (rule: Rule) {
  var crew = Crew([Group { window: Window(0, 5), people: 1 }])
  expect rule.cover(edit crew, 0, 3)
  expect not rule.cover(edit crew, 0, 1)
  expect not rule.cover(edit crew, 2, 1)
  expect not rule.cover(edit crew, 3, 3)
  expect rule.cover(edit crew, 3, 2)
}
