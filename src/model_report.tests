// Writes a plan for the model's blocks and draws, and the tables that `--exact` should print for
// it. Like the model, it shares no code with the program.
import ./model {
  Block, BlockLength, Draw, Scenario, Trip, Week, all_weeks_in, average, lowest_terms, weighted_sum,
}

const days: [Str; 7] = ["Mon", "Tue", "Wed", "Thu", "Fri", "Sat", "Sun"]
const rules: [Str; 4] = ["tightest", "roomiest", "matching", "shortest"]

pub fn plan_text(blocks: [Block], draws: [Draw], scenarios: [Scenario] = []) -> Text {
  var text = ""
  for block in blocks {
    text.add("block {days[block.start]} {block.days}-day x{block.people}")
    for trip in block.flying { text.add(" flying {days[trip.weekday]} {trip.length}-day") }
    text.add("\n")
  }

  for draw in draws { text.add("{trips_line(draw)}\n") }
  for scenario in scenarios {
    for draw in scenario.draws { text.add("{trips_line(draw)} in {scenario.name}\n") }
    text.add("scenario {scenario.name} {scenario.share}/{scenarios.sum(each => each.share)}\n")
  }

  text
}

fn trips_line(draw: Draw) -> Text {
  var chances = draw.shares.map(share => "{share}/{draw.shares.sum()}").join(" ")
  if draw.shares.size == 1 { chances.add(" 0") }  // A lone 100% is refused.
  "trips {days[draw.day]} {draw.length}-day {chances}"
}

// Returns each table's lines, with single spaces in them. The rules' summaries are left out.
// `only` is the scenario that `--scenario` names.
pub fn tables(
  blocks: [Block],
  draws: [Draw],
  named: Str?,
  extra: BlockLength?,
  declared: List<Scenario>,
  only: Scenario?,
) -> List<List<Text>> {
  scenarios: List<Scenario> = if only is some(certain) { [certain] } else { declared }
  by_rule = rules.map(rule => all_weeks_in(scenarios, blocks, draws, rule))
  best = by_rule.find_min_by(weeks => loss(weeks)) else panic("there are rules")
  rule = named else rules[best]
  weeks = all_weeks_in(scenarios, blocks, draws, rule)
  lines = draws + declared.flat_map(scenario => scenario.draws)
  lengths = Set.of(lines.map(draw => Int(draw.length))).keys().sorted()
  longest_trip = lengths.max() else panic("a plan has trips")
  longest = (blocks.map(block => Int(block.days)) + lengths).max() else panic("a plan has trips")
  length = extra else longest
  with_extra = List.filled_by(7, start => blocks + [Block { start, days: length, people: 1 }])
  by_start = with_extra.map(more => all_weeks_in(scenarios, more, draws, rule))

  var all: List<List<Text>> = [
    rules_table(by_rule, loss(by_rule[best])),
    trips_table(weeks, rule),
    shares_table(weeks, lengths),
    people_table(weeks, blocks.any(block => block.days > 7), longest_trip),
    mornings_table(weeks, lengths),
    starts_table(weeks, by_start, rule, length),
  ]

  if declared.is_empty() or only is not none { return all }
  advised = recommended(weeks, by_start)
  var last: List<Text> = [
    "By scenario (rule: {rule})",
    "Scenario Chance Openings {week_header} With extra block",
  ]

  for scenario in declared {
    chance = lowest_terms(scenario.share, declared.sum(each => each.share))
    own = all_weeks_in([scenario], blocks, draws, rule)
    helped = advised.map(start => all_weeks_in([scenario], with_extra[start], draws, rule))
    last.push(scenario_row("{scenario.name} {chance}", own, helped))
  }

  last.push(scenario_row("All 1", weeks, advised.map(start => by_start[start])))
  all + [last]
}

fn scenario_row(name_and_chance: Str, weeks: [Week], with_extra: List<Week>?) -> Text {
  row = week_row("{name_and_chance} {average(weeks, week => week.opened.size)}", weeks, false)
  "{row} {with_extra.map(helped => uncovered(helped)) else "-"}"
}

// The weights add up to the same for any blocks and rule, so these can be compared.
fn loss(weeks: [Week]) -> Int { weighted_sum(weeks, week => week.uncovered.size) }

fn uncovered(weeks: [Week]) -> Text { average(weeks, week => week.uncovered.size) }

const week_header = "Uncovered trips Uncovered trip days Chance all covered"

fn week_row(name: Str, weeks: [Week], is_best: Bool) -> Text {
  trip_days = average(weeks, week => week.uncovered.sum(trip => trip.length))
  clear = average(weeks, week => Int(week.uncovered.is_empty()))
  "{name} {uncovered(weeks)} {trip_days} {clear}{if is_best { " best" } else { "" }}"
}

fn rules_table(by_rule: [List<Week>], least: Int) -> List<Text> {
  var lines: List<Text> = ["Assignment rules over the week", "Rule {week_header}"]
  for at, weeks in by_rule { lines.push(week_row(rules[at], weeks, loss(weeks) == least)) }
  lines
}

fn length_header(lengths: [Int]) -> Text { "Day " + lengths.map(each => "{each}-day").join(" ") }

fn rows(cells: fn(Int) -> List<Text>) -> List<Text> {
  List.filled_by(7, day => "{days[day]} {cells(day).join(" ")}")
}

// `cells` is given the first and the last day of a row.
fn rows_and_week(cells: fn(Int, Int) -> List<Text>) -> List<Text> {
  rows(day => cells(day, day)) + ["Week {cells(0, 6).join(" ")}"]
}

fn Week.covered(self, counts: fn(Trip) -> Bool) -> Int {
  @people.sum(person => person.trips.count(counts))
}

fn trips(weeks: [Week], counts: fn(Trip) -> Bool) -> List<Text> {
  [
    average(weeks, week => week.opened.count(counts)),
    average(weeks, week => week.covered(counts)),
    average(weeks, week => week.uncovered.count(counts)),
    average(weeks, week => Int(not week.uncovered.any(counts))),
  ]
}

fn trips_table(weeks: [Week], rule: Str) -> List<Text> {
  body = rows_and_week((first, last) => trips(weeks, trip => first <= trip.day <= last))
  ["Expected trips by day (rule: {rule})", "Day Openings Covered Uncovered Chance all covered"]
    + body
}

fn share(weeks: [Week], counts: fn(Trip) -> Bool) -> Text {
  opened = weighted_sum(weeks, week => week.opened.count(counts))
  if opened == 0 {
    "-"
  } else {
    lowest_terms(weighted_sum(weeks, week => week.covered(counts)), opened)
  }
}

fn shares_table(weeks: [Week], lengths: [Int]) -> List<Text> {
  body = rows_and_week((first, last) => {
    lengths.map(each => share(weeks, trip => trip.length == each and first <= trip.day <= last))
  })

  ["Share of openings covered, by trip length", length_header(lengths)] + body
}

fn heading(left: Int, has_long_block: Bool, longest_trip: Int) -> Text {
  if has_long_block and left > longest_trip { "{longest_trip + 1}+ left" } else { "{left} left" }
}

fn people_table(weeks: [Week], has_long_block: Bool, longest_trip: Int) -> List<Text> {
  var seen = Set<Int>()
  for week in weeks {
    for day in 0..7 { seen.extend(week.free_on(day)) }
  }

  var columns = seen.keys().sorted().map(left => heading(left, has_long_block, longest_trip))
  columns.dedup()
  header = (["Day"] + columns + ["Total"]).join(" ")
  ["Expected people free each morning, by days left", header] + rows(day => {
    columns.map(column => average(weeks, week => {
      week.free_on(day).count(left => heading(left, has_long_block, longest_trip) == column)
    })) + [average(weeks, week => week.free_on(day).size)]
  })
}

fn mornings_table(weeks: [Week], lengths: [Int]) -> List<Text> {
  body = rows(day => {
    lengths.map(each => average(weeks, week => Int(week.free_on(day).any(left => left >= each))))
  })

  ["Chance each morning that somebody can take a trip", length_header(lengths)] + body
}

fn recommended(without: [Week], by_start: [List<Week>]) -> Int? {
  best = by_start.find_min_by(weeks => loss(weeks)) else panic("there are starts")
  if loss(by_start[best]) < loss(without) { best } else { none }
}

fn starts_table(without: [Week], by_start: [List<Week>], rule: Str, length: Int) -> List<Text> {
  advised = recommended(without, by_start)
  least = advised.map(start => loss(by_start[start]))
  var lines: List<Text> = ["One extra {length}-day block (rule: {rule})", "Start {week_header}"]
  lines.push(week_row("None", without, false))
  for start, weeks in by_start {
    lines.push(week_row(days[start], weeks, least == loss(weeks)))
  }

  lines.push(
    if advised is some(best) {
      "Start it on {days[best]}: expected uncovered trips fall from {uncovered(without)} to {uncovered(by_start[best])}."
    } else {
      "No start leaves fewer trips uncovered."
    }
  )

  lines
}
