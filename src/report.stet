// Lays out the results as tables.
import unicode { Align, format_table }
import ./blend { Blend }
import ./by_rule { ByRule }
import ./by_start { ByStart }
import ./columns { Column }
import ./forecast { DayForecast, Forecast, total }
import ./fraction { Fraction, decimal_text, whole }
import ./rules { Rule }
import ./tally { Tally }
import ./week { Day, Length, day_names, days_in_week }
import ./whole_plan { Scenario }

pub type Style = rounded | exact

const places = 4

fn Style.number(self, number: Fraction) -> Text {
  match self {
    :rounded => decimal_text(number.rounded(places), places)
    :exact => number.exact_text()
  }
}

fn Style.chance(self, chance: Fraction) -> Text {
  match self {
    :rounded => chance.percent_text()
    :exact => chance.exact_text()
  }
}

// Rounding all three numbers of a row could leave them a digit short of adding up, so the covered
// trips are shown as the difference of the other two.
fn Style.covered(self, tally: Tally) -> Text {
  if self is :exact { return tally.expected_covered().exact_text() }
  openings = tally.expected_openings().rounded(places)
  covered = openings.checked_sub(tally.expected_uncovered().rounded(places))
    else panic("no more trips are uncovered than open")
  decimal_text(covered, places)
}

// Two numbers that are rounded to the same differ by less than the last place.
fn Style.fall(self, before: Fraction, after: Fraction) -> Text {
  (from, to) = (@number(before), @number(after))
  if from == to { "by less than {decimal_text(whole(1), places)}" } else { "from {from} to {to}" }
}

// The first column has the names of the rows, and the others have numbers.
fn section(title: Str, header: List<Text>, rows: List<List<Text>>) -> Text {
  alignments = List.filled_by(header.size, at => if at == 0 { Align.left } else { :right })
  "{title}\n{format_table([header] + rows, alignments)}"
}

fn row(name: Str, cells: List<Text>) -> List<Text> { ["{name}"] + cells }

const week_columns: List<Text> = ["Uncovered trips", "Uncovered trip days", "Chance all covered"]

fn week_header(name: Str) -> List<Text> { row(name, week_columns) }

fn week_cells(blend: Blend, style: Style) -> List<Text> {
  [
    style.number(blend.uncovered()),
    style.number(blend.weighted(Forecast.uncovered_days)),
    style.chance(blend.weighted(Forecast.all_covered)),
  ]
}

fn week_row(name: Str, blend: Blend, is_best: Bool, style: Style) -> List<Text> {
  var cells = row(name, week_cells(blend, style))
  if is_best { cells.push("best") }
  cells
}

pub fn rules_compared(by_rule: ByRule, style: Style) -> Text {
  var rows = List<List<Text>>(), legend = ""
  for at, rule in Rule.all {
    rows.push(match by_rule.forecasts[at] {
      some(forecast) => week_row(rule.name, forecast, by_rule.is_best(rule), style)
      none => row(rule.name, ["too big", "-", "-"])
    })

    legend.add("  {rule.name}: {rule.summary}\n")
  }

  section("Assignment rules over the week", week_header("Rule"), rows) + legend
}

pub fn trips_by_day(blend: Blend, style: Style) -> Text {
  var rows = List<List<Text>>()
  for today, name in day_names {
    tally = blend.trips(week => total(week.days[today].outcomes))
    rows.push(trips_row(name, tally, blend.weighted(week => week.days[today].all_covered), style))
  }

  rows.push(trips_row("Week", week_trips(blend), blend.weighted(Forecast.all_covered), style))
  header: List<Text> = ["Day", "Openings", "Covered", "Uncovered", "Chance all covered"]
  section("Expected trips by day (rule: {blend.rule.name})", header, rows)
}

fn week_trips(blend: Blend) -> Tally { blend.trips(week => total(week.outcomes())) }

fn trips_row(name: Str, tally: Tally, all_covered: Fraction, style: Style) -> List<Text> {
  row(name, [
    style.number(tally.expected_openings()),
    style.covered(tally),
    style.number(tally.expected_uncovered()),
    style.chance(all_covered),
  ])
}

fn length_header(lengths: [Length]) -> List<Text> { row("Day", lengths.map(each => "{each}-day")) }

pub fn cover_by_length(blend: Blend, lengths: [Length], style: Style) -> Text {
  var rows = List<List<Text>>()
  for today, name in day_names {
    rows.push(row(name, covered_shares(blend, today, today, lengths, style)))
  }

  rows.push(row("Week", covered_shares(blend, 0, days_in_week - 1, lengths, style)))
  section("Share of openings covered, by trip length", length_header(lengths), rows)
}

fn covered_shares(
  blend: Blend,
  first: Day,
  last: Day,
  lengths: [Length],
  style: Style,
) -> List<Text> {
  lengths.map(length => {
    tally = blend.trips(week => total_of_length(week.days[first..last + 1], length))
    if tally.covered_share() is some(share) { style.chance(share) } else { "-" }
  })
}

fn total_of_length(days: [DayForecast], length: Length) -> Tally {
  total(days.flat_map(day => day.outcomes.filter(outcome => outcome.length == length)))
}

fn heading(column: Column) -> Text {
  match column {
    :exactly(days) => "{days} left"
    :at_least(days) => "{days}+ left"
    :total => "Total"
  }
}

pub fn people_free(blend: Blend, columns: [Column], style: Style) -> Text {
  var rows = List<List<Text>>()
  for today, name in day_names {
    people = columns.map(column => blend.weighted(week => column.people(week.days[today].morning)))
    rows.push(row(name, people.map(each => style.number(each))))
  }

  header = row("Day", columns.map(column => heading(column)))
  section("Expected people free each morning, by days left", header, rows)
}

pub fn morning_odds(blend: Blend, lengths: [Length], style: Style) -> Text {
  var rows = List<List<Text>>()
  for today, name in day_names {
    chances =
      lengths.map(length => blend.weighted(week => week.days[today].morning.can_cover(length)))
    rows.push(row(name, chances.map(each => style.chance(each))))
  }

  section("Chance each morning that somebody can take a trip", length_header(lengths), rows)
}

pub fn starts_compared(without: Blend, starts: ByStart, length: Length, style: Style) -> Text {
  var rows: List<List<Text>> = [week_row("None", without, false, style)]
  for start, forecast in starts.forecasts {
    rows.push(week_row(day_names[start], forecast, starts.is_best(start), style))
  }

  advice = if starts.recommended is some(best) {
    fall = style.fall(without.uncovered(), starts.forecasts[best].uncovered())
    "Start it on {day_names[best]}: expected uncovered trips fall {fall}."
  } else {
    "No start leaves fewer trips uncovered."
  }

  title = "One extra {length}-day block (rule: {without.rule.name})"
  section(title, week_header("Start"), rows) + "{advice}\n"
}

// Every row is under the same rule and the same start, which were picked for all the scenarios.
pub fn by_scenario(scenarios: [Scenario], without: Blend, starts: ByStart, style: Style) -> Text {
  var rows = List<List<Text>>()
  for at, scenario in scenarios {
    with_extra = starts.recommended.map(best => starts.forecasts[best].given(at).uncovered())
    rows.push(scenario_row(scenario.name, scenario.chance, without.given(at), with_extra, style))
  }

  with_extra = starts.recommended.map(best => starts.forecasts[best].uncovered())
  rows.push(scenario_row("All", Fraction(1), without, with_extra, style))
  header = row("Scenario", ["Chance", "Openings"]) + week_columns + ["With extra block"]
  section("By scenario (rule: {without.rule.name})", header, rows)
}

fn scenario_row(
  name: Str,
  chance: Fraction,
  blend: Blend,
  with_extra: Fraction?,
  style: Style,
) -> List<Text> {
  row(name, [style.chance(chance), style.number(week_trips(blend).expected_openings())])
    + week_cells(blend, style)
    + [if with_extra is some(uncovered) { style.number(uncovered) } else { "-" }]
}
