// A slow and plain model for tests. It lists every week that could happen, and plays each one out
// with a diary for every person. It shares no code with the program.

pub type SmallDay = Int where 0 <= it <= 6
pub type SmallLength = Int where 1 <= it <= 4
pub type BlockLength = Int where 1 <= it <= 9
pub type Few = Int where 1 <= it <= 2
pub type Share = Int where 0 <= it <= 3

// A `flying` part of a block line.
pub data Flying { weekday: SmallDay, length: SmallLength }

pub type Flights = List<Flying> where it.size <= 4

pub data Block { start: SmallDay, days: BlockLength, people: Few, flying: Flights = [] }

// Returns one of the block's people, or none if they can't fly all that's booked for them.
pub fn Block.person(self) -> Person? {
  var person = Person { start: @start, last_day: @start + @days - 1, booked: [], trips: [] }
  for flying in @flying {
    var day: Int = @start
    while day % 7 != flying.weekday { day += 1 }
    trip = Trip { day, length: flying.length }
    if not person.can_take(trip) { return none }
    person.booked.push(trip)
  }

  person
}

// Leaves out the booked trips that the program has to refuse.
pub fn bookable(blocks: [Block]) -> List<Block> {
  blocks.map(block => {
    var kept = Block { ..block, flying: [] }
    for flying in block.flying {
      more = Block { ..kept, flying: kept.flying + [flying] }
      if more.person() is not none { kept = more }
    }

    kept
  })
}

// No trip opens, or one does, or two do, and so on, in proportion to `shares`.
pub data Draw { day: SmallDay, length: SmallLength, shares: List<Share> }

pub data SmallDraw { day: SmallDay, length: SmallLength, shares: [Share; 3] }

pub type Blocks = List<Block> where it.size <= 6
pub type Draws = List<SmallDraw> where it.size <= 6

// Leaves out draws that can't be given to the program: repeats, and those with no chances at all.
pub fn usable(draws: [SmallDraw]) -> List<Draw> {
  var kept = List<Draw>()
  for draw in draws {
    is_repeat = kept.any(other => other.day == draw.day and other.length == draw.length)
    if draw.shares.sum() > 0 and not is_repeat {
      kept.push(Draw { day: draw.day, length: draw.length, shares: copy draw.shares[..] })
    }
  }

  kept
}

// A day on which two blocks start, and up to five trips of each length open. Only one length is in
// doubt, so a week of these has 28 draws but just 128 ways to go.
pub data BusyDay {
  blocks: [(BlockLength, Few); 2],
  sure: [Share; 4],       // How many trips of each length open, at least.
  in_doubt: SmallLength,  // The length of which more may open.
  more: Few,
  shares: [Few; 2],  // The odds that those don't open, and that they do.
}

pub type BusyWeek = [BusyDay; 7]

pub fn busy_base(week: BusyWeek) -> (List<Block>, List<Draw>) {
  var blocks = List<Block>(), draws = List<Draw>()
  for day, busy in week {
    for (days, people) in busy.blocks { blocks.push(Block { start: day, days, people }) }
    for length in 1..=4 {
      var shares = List<Share>()
      shares.grow_by(busy.sure[length - 1], 0)
      shares.push(busy.shares[0])
      if length == busy.in_doubt {
        shares.grow_by(busy.more - 1, 0)
        shares.push(busy.shares[1])
      }

      draws.push(Draw { day, length, shares })
    }
  }

  (blocks, draws)
}

pub data Trip { day: Int, length: Int }

pub data Person { start: Int, last_day: Int, booked: List<Trip>, trips: List<Trip> }

// One way that the week can go. Its chance is its share of the weight of all the weeks.
pub data Week { weight: Int, opened: List<Trip>, uncovered: List<Trip>, people: List<Person> }

pub fn all_weeks(blocks: [Block], draws: [Draw], rule: Str) -> List<Week> {
  var people = List<Person>()
  for block in blocks {
    people.grow_by(block.people, block.person() else panic("the booked trips can be flown"))
  }

  var weeks: List<Week> = [Week { weight: 1, opened: [], uncovered: [], people }]
  for draw in draws {
    var longer = List<Week>()
    for week in weeks {
      for count, share in draw.shares {
        trips = List.filled(count, Trip { day: draw.day, length: draw.length })
        if share > 0 {
          longer.push(Week { ..week, weight: week.weight * share, opened: week.opened + trips })
        }
      }
    }

    weeks = longer
  }

  for edit week in weeks { week.play(rule) }
  weeks
}

// It happens in proportion to `share`. `draws` are its lines with `in`.
pub data Scenario { name: Text, share: Int, draws: List<Draw> }

// Lists every week of every scenario. Each scenario's weeks have its share of the whole weight.
pub fn all_weeks_in(
  scenarios: [Scenario],
  blocks: [Block],
  usual: [Draw],
  rule: Str,
) -> List<Week> {
  if scenarios.is_empty() { return all_weeks(blocks, usual, rule) }
  by_scenario = scenarios.map(scenario => {
    var odds = Map<(Int, Int), Draw>()
    for draw in usual + scenario.draws { odds[(draw.day, draw.length)] = draw }
    all_weeks(blocks, odds.values(), rule)
  })

  totals = by_scenario.map(weeks => weighted_sum(weeks, _ => 1))
  var common = 1
  for total in totals { common *= total / total.gcd(common) }

  var all = List<Week>()
  for at, weeks in by_scenario {
    factor = scenarios[at].share * (common / totals[at])
    for week in weeks { all.push(Week { ..week, weight: week.weight * factor }) }
  }

  all
}

fn Week.play(edit self, rule: Str) {
  order = if rule == "shortest" { 1 } else { -1 }
  for trip in @opened.sorted_by(each => (each.day, order * each.length)) {
    if choose(@people, trip, rule) is some(chosen) {
      @people[chosen].trips.push(trip)
    } else {
      @uncovered.push(trip)
    }
  }
}

fn Trip.lasts(self, day: Int) -> Bool { @day <= day < @day + @length }

fn Person.is_booked(self, day: Int) -> Bool { @booked.any(trip => trip.lasts(day)) }

// Counts up to the day before their next booked trip, or else to the end of the block.
fn Person.days_left(self, today: Int) -> Int {
  var day = today
  while day <= @last_day and not @is_booked(day) { day += 1 }
  day - today
}

// Returns the days left of each person who is on standby, and not away, on that morning.
pub fn Week.free_on(self, day: Int) -> List<Int> {
  @people.filter_map(person => {
    is_away = person.is_booked(day) or person.trips.any(trip => trip.day < day and trip.lasts(day))
    if person.start <= day <= person.last_day and not is_away {
      person.days_left(day)
    } else {
      none
    }
  })
}

fn Person.can_take(self, trip: Trip) -> Bool {
  for day in trip.day..trip.day + trip.length {
    if day < @start or day > @last_day or @trips.any(other => other.lasts(day)) { return false }
    if @is_booked(day) { return false }
  }

  true
}

fn choose(people: [Person], trip: Trip, rule: Str) -> Int? {
  able = List.filled_by(people.size, at => at).filter(at => people[at].can_take(trip))
  fewest = try able.min_by(at => people[at].days_left(trip.day))
  most = try able.max_by(at => people[at].days_left(trip.day))
  is_exact = people[fewest].days_left(trip.day) == trip.length
  if rule == "roomiest" or (rule == "matching" and not is_exact) { most } else { fewest }
}

pub fn weighted_sum(weeks: [Week], f: fn(Week) -> Int) -> Int {
  weeks.sum(week => week.weight * f(week))
}

// Returns the expected value of `f`, as a fraction in lowest terms.
pub fn average(weeks: [Week], f: fn(Week) -> Int) -> Text {
  lowest_terms(weighted_sum(weeks, f), weighted_sum(weeks, _ => 1))
}

pub fn lowest_terms(top: Int, bottom: Int) -> Text {
  divisor = top.gcd(bottom)
  if divisor == bottom { "{top / divisor}" } else { "{top / divisor}/{bottom / divisor}" }
}
