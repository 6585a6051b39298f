// Reads a plan, which has lines such as these.
//
//     block Mon 5-day x2
//     block Mon 7-day flying Wed 2-day
//     trips Mon-Fri 3-day 70% 25% 5%
//     scenario storm 20%
//     trips Thu-Fri 3-day 10% 40% 50% in storm
//
// A `parse_` function fails with a Mistake. An `as_` function returns none, and leaves the message
// to its caller.
import big { Nat }
import system
import ./block { Block }
import ./crew { People }
import ./fraction { Fraction, whole }
import ./odds { Odds }
import ./plan { Days, Demand, lengths_in, no_trips }
import ./week { Day, Length, day_named, day_names }
import ./whole_plan { Scenario, WholePlan }

// What's wrong with a plan, in words for the scheduler.
pub data Mistake { message: Text }

// What the lines so far say. They come in any order, so a name may be used before it's declared.
type Draft {
  blocks: List<Block> = [],
  usual: Days,
  declared: Map<Text, Fraction> = Map(),
  used: Map<Text, Use> = Map(),
}

// The odds that are given for a name after `in`.
type Use { first_line: Int, days: Days }

pub fn parse_plan(text: Str) -> WholePlan {
  var draft = Draft { usual: no_trips() }

  // `lines` drops a byte-order mark at the very start. Any other stays in its line, and is refused
  // unless it's in a comment.
  for index, line in with_line_feeds(text).lines() {
    content = line.cut('#').0
    draft.add_line(content, index + 1) catch e { fail e.with_code_from(content).on_line(index + 1) }
  }

  draft.finish()
}

fn Mistake.on_line(self, number: Int) -> Mistake {
  Mistake { message: "line {number}: {@message}" }
}

// Adds the code of the first character beyond ASCII, which may be invisible or a look-alike.
fn Mistake.with_code_from(self, content: Str) -> Mistake {
  char = content.char_list().first_where(char => Int(char) > 0x7f) else return self
  Mistake {
    message: "{@message} (the line has U+{Int(char).hex(4).upper_ascii()}, which isn't ASCII)",
  }
}

pub fn undeclared(name: Str) -> Mistake {
  Mistake { message: "the plan doesn't declare a scenario \"{name}\"" }
}

fn Draft.finish(self) -> WholePlan {
  for name, use in @used {
    if not @declared.has(name) { fail undeclared(name).on_line(use.first_line) }
  }

  if lengths_in(@usual).is_empty() and @used.is_empty() {
    fail Mistake { message: "the plan has no trips line, so there's nothing to cover" }
  }

  scenarios = @declared.map((name, chance) => {
    Scenario { name, chance, days: @used.get(name)?.days else no_trips() }
  })

  WholePlan(@blocks, @usual, scenarios) catch e { fail wrong_total("the scenarios", e.sum) }
}

// An editor may show any of these as the end of a line, so a comment mustn't run on past one. The
// pair comes first, so that it counts once.
const line_ends: [Str; 7] = ["\r\n", "\r", "\u{b}", "\u{c}", "\u{85}", "\u{2028}", "\u{2029}"]

fn with_line_feeds(text: Str) -> Text {
  var plain: Text = text
  for end in line_ends { plain = plain.replace(end, "\n") }
  plain
}

// `content` is the line without its comment.
fn Draft.add_line(edit self, content: Str, number: Int) {
  words = content.words().list()
  match words {
    [] => {}
    ["block", ..] => @blocks.push(parse_block(words[1..]))
    ["trips", ..] => @add_trips_line(words[1..], number)
    ["scenario", ..] => @add_scenario_line(words[1..])
    [other, ..] => fail expected("block, trips or scenario", other)
  }
}

fn expected(what: Str, found: Str) -> Mistake {
  Mistake { message: "expected {what}, but found \"{found}\"" }
}

fn expected_line(example: Str) -> Mistake {
  Mistake { message: "expected a line such as: {example}" }
}

fn parse_block(words: [Str]) -> Block {
  first_trip = words.find("flying") else words.size
  var block = match words[..first_trip] {
    [start, length] => Block(parse_day(start), parse_length(length))
    [start, length, people] => Block(parse_day(start), parse_length(length), parse_people(people))
    else => fail expected_line("block Mon 5-day x2")
  }

  for trip in words[first_trip..].chunks(3) { add_booking(edit block, trip) }
  block
}

fn add_booking(edit block: Block, words: [Str]) {
  ["flying", day_word, length_word] =
    words else fail expected_line("block Mon 5-day x2 flying Wed 2-day")

  (day, length) = (parse_day(day_word), parse_length(length_word))
  block.book(day, length) catch clash {
    problem = match clash {
      :outlasts_block => "doesn't fit inside the block"
      :overlaps => "overlaps another booked trip"
    }

    fail Mistake { message: "the {length}-day trip booked for {day_names[day]} {problem}" }
  }
}

fn parse_people(word: Str) -> People {
  as_count(word.strip_prefix("x")) else fail expected("a number of people, such as x2", word)
}

fn Draft.add_scenario_line(edit self, words: [Str]) {
  [name_word, chance_word] = words else fail expected_line("scenario storm 20%")
  (name, chance) = (parse_name(name_word), parse_chance(chance_word))
  if chance.top.is_zero() { fail expected("a chance above 0", chance_word) }
  if @declared.has(name) {
    fail Mistake { message: "the scenario \"{name}\" is already declared" }
  }

  @declared[name] = chance
}

fn parse_name(word: Str) -> Str {
  is_name = word.get(0) is some('a'..='z') and word.bytes.all(c => c is 'a'..='z' | '0'..='9' | '-')
  if not is_name {
    fail expected("a name in small letters, such as storm or flu-2", word)
  }

  word
}

fn Draft.add_trips_line(edit self, words: [Str], number: Int) {
  (before_names, names) = cut_names(words)
  trips = parse_trips(before_names)
  listed = names else {
    add_trips(edit @usual, trips)
    return
  }

  for name in listed.split(',') {
    edit use = @used.get_or_insert(parse_name(name), Use { first_line: number, days: no_trips() })
    add_trips(edit use.days, trips) catch e { fail Mistake { message: "{e.message} in {name}" } }
  }
}

// Cuts an ending such as "in storm,flu" off a trips line, and returns the rest and the names. The
// days, the length and at least one chance have to come before it.
fn cut_names(words: [Str]) -> ([Str], Str?) {
  if not words.has("in") { return (words, none) }
  [_, _, _, .., "in", names] = words else fail expected_line("trips Mon 3-day 70% 30% in storm,flu")
  (words[..words.size - 2], names)
}

// What a trips line says, apart from the scenarios that it's for.
type Trips { days: List<Day>, demand: Demand }
  // It gives the chance of a trip as well as of none, so neither can be taken for the other.
  claim @demand.odds.weights.size >= 2

fn parse_trips(words: [Str]) -> Trips {
  [days, length, _, ..] = words else fail expected_line("trips Mon 3-day 70% 30%")
  chances = words[2..]
  Trips {
    days: parse_days(days),
    demand: Demand { length: parse_length(length), odds: parse_odds(chances) },
  }
}

fn add_trips(edit days: Days, trips: Trips) {
  length = trips.demand.length
  for day in trips.days {
    if days[day].any(demand => demand.length == length) {
      fail Mistake { message: "{day_names[day]} already has odds for {length}-day trips" }
    }

    days[day].push(trips.demand)
  }
}

fn parse_day(word: Str) -> Day {
  day_named(word) else fail expected("a day, such as Mon", word)
}

// Reads days and ranges with commas between them, such as "Mon-Wed,Sat".
fn parse_days(word: Str) -> List<Day> {
  var days = List<Day>()
  for part in word.split(',') {
    (from, to) = part.cut('-')
    (first, last) = (parse_day(from), parse_day(to else from))
    if first > last {
      fail expected("a range that runs forward between Mon and Sun", part)
    }

    for day in first..=last { days.push(day) }
  }

  days
}

fn parse_length(word: Str) -> Length {
  as_count(word.strip_suffix("-day")) else fail expected("a length, such as 3-day", word)
}

// A length or a number of people, as it's written. It has to fit in 32 bits.
type Count = Int where 1 <= it <= 0xffff_ffff

fn as_count(digits: Str?) -> Count? { Count.of(try (try digits).parse_digits(10)) }

fn parse_odds(words: [Str]) -> Odds {
  chances = words.map(word => parse_chance(word))
  odds = Odds(chances) catch e { fail wrong_total("0, 1, 2... trips", e.sum) }
  if odds.weights.size < 2 {
    fail Mistake {
      message: "a lone 100% could be read either way, so write 100% 0% for no trip, "
        + "or 0% 100% for one certain trip",
    }
  }

  odds
}

fn wrong_total(what: Str, sum: Fraction) -> Mistake {
  Mistake { message: "the chances of {what} add up to {sum.exact_chance_text()}, and not to 100%" }
}

fn parse_chance(word: Str) -> Fraction {
  as_chance(word) else fail expected("a chance, such as 25%, 0.25 or 1/4", word)
}

fn as_chance(word: Str) -> Fraction? {
  if word.strip_suffix("%") is some(number) {
    percent = try as_decimal(number)
    return Fraction { ..percent, bottom: percent.bottom.mul(whole(100)) }
  }

  (top, some(below)) = word.cut('/') else return as_decimal(word)
  bottom = try as_nat(below)
  if bottom.is_zero() { none } else { Fraction { top: try as_nat(top), bottom } }
}

fn as_decimal(word: Str) -> Fraction? {
  (units, after_point) = word.cut('.')
  places = after_point else ""
  Fraction { top: try as_nat("{units}{places}"), bottom: whole(10).pow(places.size) }
}

fn as_nat(digits: Str) -> Nat? { Nat.parse_decimal(digits, system.no_limit) }
