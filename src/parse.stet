// Reads a plan, which has lines such as these.
//
//     block Mon 5-day x2
//     trips Mon-Fri 3-day 70% 25% 5%
import big { Nat }
import system
import ./crew { Group }
import ./fraction { Fraction, whole }
import ./odds { Odds }
import ./plan { Demand, Plan }
import ./week { Day, Length, Window, day_named, day_names, days_in_week }

// What's wrong with a plan, in words for the scheduler.
pub data Mistake { message: Text }

pub fn parse_plan(text: Str) -> Plan {
  var plan = Plan { blocks: [], days: List.filled(days_in_week, List<Demand>()) }
  for index, line in with_line_feeds(text).lines() {
    add_line(edit plan, line) catch e { fail Mistake { message: "line {index + 1}: {e.message}" } }
  }

  if plan.days.all(demands => demands.is_empty()) {
    fail Mistake { message: "the plan has no trips line, so there's nothing to cover" }
  }

  plan
}

// An editor may show any of these as the end of a line, so a comment mustn't run on past one. The
// pair comes first, so that it counts once.
const line_ends: [Str; 7] = ["\r\n", "\r", "\u{b}", "\u{c}", "\u{85}", "\u{2028}", "\u{2029}"]

fn with_line_feeds(text: Str) -> Text {
  var plain: Text = text
  for end in line_ends { plain = plain.replace(end, "\n") }
  plain
}

fn add_line(edit plan: Plan, line: Str) {
  words = line.cut('#').0.words().list()
  match words {
    [] => {}
    ["block", start, length] => plan.blocks.push(parse_block(start, length, "x1"))
    ["block", start, length, people] => plan.blocks.push(parse_block(start, length, people))
    ["block", ..] => fail Mistake { message: "expected a line such as: block Mon 5-day x2" }
    ["trips", days, length, _, ..] => add_trips(edit plan, days, length, words[3..])
    ["trips", ..] => fail Mistake { message: "expected a line such as: trips Mon 3-day 70% 30%" }
    [other, ..] => fail expected("block or trips", other)
  }
}

fn expected(what: Str, found: Str) -> Mistake {
  Mistake { message: "expected {what}, but found \"{found}\"" }
}

fn parse_block(start: Str, length: Str, people: Str) -> Group {
  Group {
    window: Window(parse_day(start), parse_length(length)),
    people: parse_count(people.strip_prefix("x"))
      else fail expected("a number of people, such as x2", people),
  }
}

fn add_trips(edit plan: Plan, days_word: Str, length_word: Str, chances: [Str]) {
  days = parse_days(days_word)
  length = parse_length(length_word)
  odds = parse_odds(chances)
  for day in days {
    if plan.days[day].any(demand => demand.length == length) {
      fail Mistake { message: "{day_names[day]} already has odds for {length}-day trips" }
    }

    plan.days[day].push(Demand { length, odds })
  }
}

fn parse_day(word: Str) -> Day {
  day_named(word) else fail expected("a day, such as Mon", word)
}

// Reads days and ranges with commas between them, such as "Mon-Wed,Sat".
fn parse_days(word: Str) -> List<Day> {
  var days = List<Day>()
  for part in word.split(',') {
    (from, to) = part.cut('-')
    (first, last) = (parse_day(from), parse_day(to else from))
    if first > last {
      fail expected("a range that runs forward between Mon and Sun", part)
    }

    for day in first..=last { days.push(day) }
  }

  days
}

fn parse_length(word: Str) -> Length {
  parse_count(word.strip_suffix("-day")) else fail expected("a length, such as 3-day", word)
}

// Reads a whole number that's at least 1 and fits in 32 bits.
fn parse_count(digits: Str?) -> Length? { Length.of(try (try digits).parse_digits(10)) }

fn parse_odds(words: [Str]) -> Odds {
  chances = words.map(word => {
    parse_chance(word) else fail expected("a chance, such as 25%, 0.25 or 1/4", word)
  })

  Odds(chances) catch e {
    sum = e.sum.exact_chance_text()
    fail Mistake { message: "the chances of 0, 1, 2... trips add up to {sum}, and not to 100%" }
  }
}

fn parse_chance(word: Str) -> Fraction? {
  if word.strip_suffix("%") is some(number) {
    percent = try parse_decimal(number)
    return Fraction { ..percent, bottom: percent.bottom.mul(whole(100)) }
  }

  (top, some(below)) = word.cut('/') else return parse_decimal(word)
  bottom = try parse_digits(below)
  if bottom.is_zero() { none } else { Fraction { top: try parse_digits(top), bottom } }
}

fn parse_decimal(word: Str) -> Fraction? {
  (units, after_point) = word.cut('.')
  places = after_point else ""
  Fraction { top: try parse_digits("{units}{places}"), bottom: whole(10).pow(places.size) }
}

fn parse_digits(digits: Str) -> Nat? { Nat.parse_decimal(digits, system.no_limit) }
