import ./week { Window }

test "a plan has blocks and trips, in any order, with comments" {
  plan = parse_plan(
    "\u{feff}# A base\r\ntrips mon-Tue,SUNDAY 2-day 1/2 25% .25\r\n\r\n"
      + "\tblock Wed 5-day x3  # Captains\nblock Mon 1-day"
  )

  expect plan.blocks.value == [Block(2, 5, 3), Block(0, 1)]
  expect plan.usual.map(demands => demands.size) == [1, 1, 0, 0, 0, 0, 1]
  expect plan.usual[6][0]
    == Demand { length: 2, odds: Odds([Fraction(1, 2), Fraction(25, 100), Fraction(25, 100)]) }
}

fn chance(word: Str) -> Text { as_chance(word)?.exact_text() else "refused" }

test chance {
  "12.5%" => "1/8"
  "0.125" => "1/8"
  "2/6"   => "1/3"
  "0"     => "0"
  "100%"  => "1"
  "1/0"   => "refused"
  "-5%"   => "refused"
  "%"     => "refused"
  "."     => "refused"
  "0.1.2" => "refused"
  "1/2/3" => "refused"
  "1e-3"  => "refused"
}

fn mistake(text: Str) -> Text {
  _ = parse_plan(text) catch e { return e.message }
  "none"
}

test "a mistake is reported with its line" {
  expect mistake("\nblok Mon 3-day")
    == `line 2: expected block, trips or scenario, but found "blok"`
  expect mistake("block Mon") == "line 1: expected a line such as: block Mon 5-day x2"
  expect mistake("trips Mon 1-day") == "line 1: expected a line such as: trips Mon 3-day 70% 30%"
  expect mistake("block Mon-Wed 3-day")
    == `line 1: expected a day, such as Mon, but found "Mon-Wed"`
  expect mistake("block Mon 0-day") == `line 1: expected a length, such as 3-day, but found "0-day"`
  expect mistake("block Mon 3-day x0")
    == `line 1: expected a number of people, such as x2, but found "x0"`
  expect mistake("trips Sat-Mon 1-day 1 0")
    == `line 1: expected a range that runs forward between Mon and Sun, but found "Sat-Mon"`
  expect mistake("trips Mon 1-day half")
    == `line 1: expected a chance, such as 25%, 0.25 or 1/4, but found "half"`
}

test "odds have to be complete, and given once" {
  expect mistake("trips Mon 1-day 30%")
    == "line 1: the chances of 0, 1, 2... trips add up to 30%, and not to 100%"
  expect mistake("trips Mon-Fri 1-day 1 0\ntrips Fri 1-day 0 1")
    == "line 2: Fri already has odds for 1-day trips"
  expect mistake("block Mon 3-day") == "the plan has no trips line, so there's nothing to cover"
}

test "a wrong total is given as a percentage, or else as a plain fraction" {
  expect mistake("trips Mon 1-day 33.3% 33.3% 33.3%")
    == "line 1: the chances of 0, 1, 2... trips add up to 99.9%, and not to 100%"
  expect mistake("trips Mon 1-day 1/3 1/3")
    == "line 1: the chances of 0, 1, 2... trips add up to 2/3, and not to 100%"
}

test "a comment ends at a carriage return, or at a line separator" {
  plan = parse_plan("trips Mon 1-day 0 1  # Daily{each("\r", "\u{2028}")}block Mon 3-day")
  expect plan.blocks.value == [Block(0, 3)]
}

// Every character at which Unicode says that a line ends, and the pair that Windows uses.
table LineEnd  | text: Str {
  line_feed    | "\n"
  windows      | "\r\n"
  old_mac      | "\r"
  vertical_tab | "\u{b}"
  form_feed    | "\u{c}"
  next_line    | "\u{85}"
  line         | "\u{2028}"
  paragraph    | "\u{2029}"
}

type Spelling = short | full | capitals | small_letters
type Notation = percent | decimal | fraction
type Thousandths = Int where 0 <= it <= 500

// The choices that don't change what a line means.
data Hand { spelling: Spelling, uses_tabs: Bool, has_comment: Bool, end: LineEnd }

fn Hand.day(self, day: Day) -> Text {
  name = ["Monday", "Tuesday", "Wednesday", "Thursday", "Friday", "Saturday", "Sunday"][day]
  match @spelling {
    :short => name[..3]
    :full => name
    :capitals => name.upper_ascii()
    :small_letters => name[..3].lower_ascii()
  }
}

fn Hand.line(self, words: List<Text>) -> Text {
  comment = if @has_comment { "# block Sun 1-day" } else { "" }
  "{words.join(if @uses_tabs { "\t" } else { "  " })}{comment}{@end.text}"
}

fn Notation.write(self, thousandths: Int) -> Text {
  match self {
    :percent => "{thousandths / 10}.{thousandths % 10}%"
    :decimal => "{thousandths / 1000}.{(thousandths % 1000).zero_pad(3)}"
    :fraction => "{thousandths}/1000"
  }
}

data BlockLine { start: Day, length: Length, people: Length?, hand: Hand }

fn BlockLine.text(self) -> Text {
  var words: List<Text> = ["block", @hand.day(@start), "{@length}-day"]
  if @people is some(people) { words.push("x{people}") }
  @hand.line(words)
}

// It's for a range of days, in either order, and for one more day if that's outside the range.
data TripsLine {
  ends: (Day, Day),
  also: Day,
  shares: (Thousandths, Thousandths),
  notations: [Notation; 3],
  hand: Hand,
}

fn TripsLine.range(self) -> (Day, Day) { (min(@ends.0, @ends.1), max(@ends.0, @ends.1)) }
fn TripsLine.spans(self, day: Day) -> Bool { @range().0 <= day <= @range().1 }
fn TripsLine.chances(self) -> [Int; 3] { [@shares.0, 1000 - @shares.0 - @shares.1, @shares.1] }

fn TripsLine.text(self, length: Int) -> Text {
  var days = "{@hand.day(@range().0)}-{@hand.day(@range().1)}"
  if not @spans(@also) { days.add(",{@hand.day(@also)}") }
  var words: List<Text> = ["trips", days, "{length}-day"]
  for at, thousandths in @chances() { words.push(@notations[at].write(thousandths)) }
  @hand.line(words)
}

test "a plan means what its lines say, however they're written" (
  blocks: List<BlockLine>,
  trips: [TripsLine; 3],
) {
  var text = blocks.map(block => block.text()).join("")
  for at, line in trips { text.add(line.text(at + 1)) }

  plan = parse_plan(text)
  expect plan.blocks.value
    == blocks.map(block => Block(block.start, block.length, block.people else 1))

  for day, demands in plan.usual {
    var written = List<(Int, List<Text>)>()
    for at, line in trips {
      if line.spans(day) or day == line.also {
        written.push((at + 1, line.chances().map(top => Fraction(top, 1000).exact_text())))
      }
    }

    expect written == demands.map(demand => (Int(demand.length), chances_in(demand.odds)))
  }
}

fn chances_in(odds: Odds) -> List<Text> {
  odds.weights.map(top => Fraction { top, bottom: odds.total }.exact_text())
}

type Halves = Int where 0 <= it <= 2
type Chances = List<(Halves, Notation)> where 1 <= it.size <= 3

test "a trips line is accepted just if it has two chances or more, and they add up to 100%" (
  chances: Chances,
  hand: Hand,
) {
  var words: List<Text> = ["trips", hand.day(3), "2-day"]
  for (halves, notation) in chances { words.push(notation.write(500 * halves)) }
  if each(false, true) { words.extend(["in", "storm"]) }

  message = mistake("scenario storm 100%\n{hand.line(words)}")
  if chances.sum(chance => Int(chance.0)) != 2 {
    expect message.starts_with("line 2: the chances of 0, 1, 2... trips add up to ")
  } else if chances.size == 1 {
    expect message.starts_with("line 2: a lone 100% ")
  } else {
    expect message == "none"
  }
}

test "every kind of line end counts as one line" (lines: List<BlockLine>) {
  text = lines.map(line => line.text()).join("")
  expect mistake("{text}blok").starts_with("line {lines.size + 1}: ")
}

// Any character beyond ASCII, apart from the three that end a line.
type Foreign = Char
  where Int(it) > 0x7f and it != '\u{85}' and it != '\u{2028}' and it != '\u{2029}'

fn text_of(chars: List<Foreign>) -> Text { chars.map(char => "{char}").join("") }

// It's in capitals, and has at least four digits.
fn code_of(char: Char) -> Text {
  var digits = "", rest = Int(char)
  while rest > 0 or digits.size < 4 {
    digits = "{"0123456789ABCDEF".char_list()[rest % 16]}{digits}"
    rest /= 16
  }

  "U+{digits}"
}

const lines_of_each_kind: [Str; 4] = [
  "",
  "block Mon 5-day x2 flying Wed 2-day",
  "trips Mon-Fri 1-day 50% .5 in a",
  "scenario a 1/1",
]

test "a line with characters beyond ASCII is refused with its number, and the first one's code" (
  earlier: List<BlockLine>,
  place: u8,
  first: Foreign,
  later: List<Foreign>,
  comment: List<Foreign>,
) {
  line = lines_of_each_kind[each(0, 1, 2, 3)]
  at = place % (line.size + 1)
  start = "\u{feff}" + earlier.map(block => block.text()).join("")
  message = mistake("{start}{line[..at]}{first}{line[at..]}{text_of(later)}#{text_of(comment)}")
  expect message.starts_with("line {earlier.size + 1}: ")
  expect message.ends_with(" (the line has {code_of(first)}, which isn't ASCII)")
}

test "no code is given for a comment, a line end or a byte-order mark at the very start" (
  comment: List<Foreign>,
  end: LineEnd,
) {
  line = each("blok", "block Mon", "trips Mon 1-day 1", "trips Mon 1-day 0 1")
  expect mistake("\u{feff}{line}{each("", "#{text_of(comment)}")}{end.text}") == mistake(line)
}

type Bottom = Int where 1 <= it <= 1000

// Returns the total that's reported for these two chances, or none if they're accepted.
fn reported_total(first: Str, second: Str) -> Text? {
  rest = try mistake("trips Mon 1-day {first} {second}").cut_text("add up to ").1
  "{rest.cut(',').0}"
}

test "a wrong total is exact, and a plan could have it" (a: u8, b: Bottom, c: u8, d: Bottom) {
  sum = Fraction(a * d + c * b, b * d).exact_text()
  expect (reported_total("{a}/{b}", "{c}/{d}").map(total => chance(total)) else "1") == sum
}

test "a wrong total is a percentage if decimals can hold it" (
  a: Thousandths,
  b: u16,
  notation: Notation,
) {
  sum = a + Int(b)
  tenths = if sum % 10 == 0 { "" } else { ".{sum % 10}" }
  expect (reported_total(notation.write(a), notation.write(b)) else "100%") == "{sum / 10}{tenths}%"
}

test "scenarios keep the order in which they're declared, even after the lines that use them" {
  plan = parse_plan("""
    trips Mon 2-day 1/4 3/4 in in,flu-2  # A name may be any word.
    scenario flu-2 1/4
    trips Mon 2-day 1/2 1/2
    scenario calm 0.5
    scenario in 25%
    """)

  :one_of(scenarios) = plan.prospect else panic("it declares scenarios")
  expect scenarios.map(scenario => scenario.name) == ["flu-2", "calm", "in"]

  read_back = plan.prospect.cases().map(case => {
    odds = plan.plan_in(case).days[0].flat_map(demand => chances_in(demand.odds))
    "{case.chance.exact_text()}: {odds.join(" ")}"
  })

  expect read_back == ["1/4: 1/4 3/4", "1/2: 1/2 1/2", "1/4: 1/4 3/4"]
}

test "a scenario line has a name, and a chance above 0" {
  expect mistake("scenario storm 100%\ntrips Mon 1-day 1 0 in storm") == "none"
  expect mistake(each("scenario", "scenario storm", "scenario big storm 1"))
    == "line 1: expected a line such as: scenario storm 20%"
  expect mistake("scenario storm 0/5") == `line 1: expected a chance above 0, but found "0/5"`
  expect mistake("scenario storm -1")
    == `line 1: expected a chance, such as 25%, 0.25 or 1/4, but found "-1"`
}

test "a name is a small letter, and then small letters, digits or hyphens" {
  name = each("Storm", "stOrm", "2nd", "-a", "a_b", "föhn")
  code = if name == "föhn" { " (the line has U+00F6, which isn't ASCII)" } else { "" }
  expect mistake(each("scenario {name} 1", "trips Mon 1-day 1 0 in calm,{name}"))
    == "line 1: expected a name in small letters, such as storm or flu-2, but found \"{name}\""
      + code
}

test "`in` comes after the chances, and has one word of names" {
  expect mistake("trips Mon 1-day {each("in storm", "1 in", "1 in storm, flu", "in storm 1")}")
    == "line 1: expected a line such as: trips Mon 3-day 70% 30% in storm,flu"
  expect mistake("trips Mon 1-day 1 0 in storm,").ends_with(`but found ""`)
  expect mistake("trips Mon 1-day 1 0 in storm in flu").ends_with(`but found "in"`)
}

const two_scenarios = "scenario calm 80%\nscenario storm 20%\n"

test "a name has to be declared, and only once" {
  expect mistake(two_scenarios + "scenario calm 80%")
    == `line 3: the scenario "calm" is already declared`
  expect mistake(two_scenarios + "trips Mon 1-day 1 0 in storm,flu\ntrips Tue 1-day 1 0 in fog,flu")
    == `line 3: the plan doesn't declare a scenario "flu"`
  expect mistake("trips Mon 1-day 1 0 in storm")
    == `line 1: the plan doesn't declare a scenario "storm"`
}

test "odds are given once for a day, a length and a scenario" {
  expect mistake(
    two_scenarios + """
      block Mon 5-day
      trips Mon-Thu 1-day 50% 50% in calm,storm
      trips Thu-Fri 1-day 10% 90% in storm
      """
  ) == "line 5: Thu already has odds for 1-day trips in storm"
  expect mistake(two_scenarios + "trips Mon 1-day 1 0 in storm,storm")
    == "line 3: Mon already has odds for 1-day trips in storm"

  // Two lines without `in` clash even if every scenario replaces them.
  expect mistake(
    two_scenarios + "trips Mon 1-day 1 0 in calm,storm\ntrips Mon 1-day 1 0\ntrips Mon 1-day 1 0"
  ) == "line 5: Mon already has odds for 1-day trips"
}

test "scenarios have to add up to 100%, and the plan still needs a trips line" {
  expect mistake("block Mon 5-day\nscenario calm 70%\nscenario storm 20%\ntrips Mon 1-day 50% 50%")
    == "the chances of the scenarios add up to 90%, and not to 100%"
  expect mistake(two_scenarios + "scenario flu 1/3\ntrips Mon 1-day 1 0")
    == "the chances of the scenarios add up to 4/3, and not to 100%"
  expect mistake(two_scenarios) == "the plan has no trips line, so there's nothing to cover"
}

test "a block line may end in booked trips, in any order" {
  plan = parse_plan("""
    block Mon 7-day x2 flying Sat 1-day flying monday 2-day  # flying Wed 1-day
    block Sat 5-day flying Mon 1-day
    trips Mon 1-day 1 0
    """)

  expect plan.blocks.value.map(block => (block.window, block.people))
    == [(Window(0, 7), 2), (Window(5, 5), 1)]
  expect plan.blocks.value.map(block => block.booked.map(trip => (trip.day, trip.length)))
    == [[(5, 1), (0, 2)], [(7, 1)]]
}

test "`flying` comes after the number of people, and has a day and a length" {
  ending =
    each("", "Wed 2-day x2", "Wed 2-day flying", "Wed 2-day Fri 1-day", "Tue 1-day and Fri 1-day")
  expect mistake("block Mon 5-day flying {ending}")
    == "line 1: expected a line such as: block Mon 5-day x2 flying Wed 2-day"
  expect mistake(each("block Mon flying Wed 2-day", "block Mon 5-day Flying Wed 2-day"))
    == "line 1: expected a line such as: block Mon 5-day x2"
  expect mistake("block Mon 5-day flying Tue,Wed 1-day")
    == `line 1: expected a day, such as Mon, but found "Tue,Wed"`
  expect mistake("block Mon 5-day flying Wed 0-day")
    == `line 1: expected a length, such as 3-day, but found "0-day"`
}

test "a booked trip can't outlast its block, or overlap another" {
  expect mistake("\nblock Mon 5-day flying Fri 2-day")
    == "line 2: the 2-day trip booked for Fri doesn't fit inside the block"
  expect mistake("block Wed 5-day flying Tue 1-day")
    == "line 1: the 1-day trip booked for Tue doesn't fit inside the block"
  expect mistake("block Mon 9-day flying Thu 1-day flying Wed 2-day")
    == "line 1: the 2-day trip booked for Wed overlaps another booked trip"
  expect mistake("block Sat 14-day flying Mon 1-day flying Mon 1-day")
    == "line 1: the 1-day trip booked for Mon overlaps another booked trip"
}

test "a booked trip doesn't stand in for a trips line" {
  expect mistake("block Mon 5-day flying Wed 2-day")
    == "the plan has no trips line, so there's nothing to cover"
}
