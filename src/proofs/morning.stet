// Lemmas for the claim of `Morning.add`.
part of morning

spec fn free_in(groups: [Group], today: Day, headcount: Headcount) -> Int {
  groups.sum(
    group => if group.window.holds(today, 1) and headcount.includes(group.window.end - today) {
      group.people
    } else {
      0
    }
  )
}

proof fn groups_give_the_headcount(groups: [Group], today: Day) {
  claim every headcount: Headcount {
    headcount.of(people_of(groups), today) == match headcount {
      :any_for(length) => if able(groups, today, length) > 0 { 1 } else { 0 }
      else => free_in(groups, today, headcount)
    }
  } by {
    roster.groups_count_their_people(groups)
    if headcount is :with_left(days) {
      roster.ending_from_takers(people_of(groups), today, days)
      prove free_in(groups, today, headcount)
        == able(groups, today, days)
          - if days < week.max_length { able(groups, today, days + 1) } else { 0 }
    }
  }
}
