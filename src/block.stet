// A block as it's written, with the trips that its people already have.
import ./crew { Group, People, able }
import ./week { Day, Length, Window, days_in_week }

// A trip that's already booked. Its day counts from this Monday, and may be in the next week.
pub data Booking { day: Int, length: Length } where 0 <= day < 2 * days_in_week

// Whether it has a day in common with the `length` days from `day`.
pub spec fn Booking.meets(self, day: Int, length: Int) -> Bool {
  @day < day + length and day < @day + @length
}

// Whether none of the trips begins before the window or outlasts it, and no two share a day.
pub spec fn fit_in(booked: [Booking], window: Window) -> Bool {
  every at, trip in booked {
    window.first <= trip.day
      and trip.day + trip.length <= window.end
      and every other in booked[..at] { not other.meets(trip.day, trip.length) }
  }
}

// Each of the people has each of the booked trips, which are in any order.
pub type Block {
  pub readonly window: Window,
  pub readonly people: People,
  pub readonly booked: List<Booking>,
}
  claim fit_in(@booked, @window)

// Why a trip can't be booked.
pub type Clash = outlasts_block | overlaps

pub fn Block.new(start: Day, length: Length, people: People = 1) -> Block {
  claim result.window == Window(start, length) and result.people == people
  claim result.booked.is_empty()

  Block { window: Window(start, length), people, booked: [] }
}

// Books a trip that leaves on the first such weekday on or after the block's first day.
pub fn Block.book(edit self, weekday: Day, length: Length) {
  spec leaves = if weekday >= (old @window).first { weekday } else { weekday + days_in_week }

  // It's refused if it would outlast the block or overlap another, and only then.
  claim fails
    == (leaves + length > @window.end or any other in old @booked { other.meets(leaves, length) })
  claim @booked
    == if succeeds { old @booked + [Booking { day: leaves, length }] } else { old @booked }
  claim @window == old @window and @people == old @people

  day = @window.first + (weekday - @window.first).floor_mod(days_in_week)
  if day + length > @window.end { fail Clash.outlasts_block }
  if day + length > @standby_end(day) { fail Clash.overlaps }
  @booked.push(Booking { day, length })
}

// Whether all of the `length` days from `day` are in the block, and no booked trip has any of them.
pub spec fn Block.is_free(self, day: Int, length: Int) -> Bool {
  @window.first <= day
    and day + length <= @window.end
    and every trip in @booked { not trip.meets(day, length) }
}

// Returns the day on which the first booked trip leaves that isn't over by `day`, or else the
// block's end. So it's no later than `day` if they're away then.
fn Block.standby_end(self, day: Int) -> Int {
  claim result <= @window.end
  claim every from: Int, length: Length {
    if @window.first <= day <= from and (from == day or from < result) {
      @is_free(from, length) == (from + length <= result)
    }
  }

  var end = @window.end
  for done, trip in @booked {
    invariant every each in @booked[..done] { each.day + each.length <= day or end <= each.day }
    invariant end == @window.end
      or any each in @booked[..done] { day < each.day + each.length and end == each.day }

    if day < trip.day + trip.length { end = min(end, trip.day) }
  }

  end
}

// How many of the blocks' people are free for a trip of `length` days that leaves on `day`.
pub spec fn free_for(blocks: [Block], day: Day, length: Length) -> Int {
  blocks.sum(block => if block.is_free(day, length) { block.people } else { 0 })
}

// Cuts the booked trips out of the blocks, and returns the stretches of standby that begin this
// week. No trip runs from one stretch into the next, so each can count as a separate group.
pub fn stretches(blocks: [Block]) -> List<Group> {
  claim every day: Day, length: Length {
    able(result, day, length) == free_for(blocks, day, length)
  }

  var groups = List<Group>()
  groups.reserve(blocks.size)
  for block in blocks { block.add_stretches(edit groups) }
  groups
}

fn Block.add_stretches(self, edit groups: List<Group>) {
  claim every day: Day, length: Length {
    able(groups, day, length)
      == able(old groups, day, length) + if @is_free(day, length) { @people } else { 0 }
  }

  var first: Int = @window.first
  while first < min(@window.end, days_in_week) {
    invariant every day: Day, length: Length {
      able(groups, day, length)
        == able(old groups, day, length)
          + if day < first and @is_free(day, length) { @people } else { 0 }
    }

    end = @standby_end(first)
    if first < end {
      groups.push(Group { window: Window { first, end }, people: @people })
    }

    first = max(end, first + 1)
  }
}
