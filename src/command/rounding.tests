// How the usual report rounds the exact numbers.
import server/scenarios { run_command }
import /src/main { section_of, squeezed, with_tool }
import /src/model { BusyWeek, busy_base }
import /src/model_report { plan_text }
import ./plans { two_people }

fn ten_thousandths(top: Int, bottom: Int) -> Int { (top * 20_000 + bottom) / (2 * bottom) }

fn four_places(top: Int, bottom: Int) -> Text {
  units = ten_thousandths(top, bottom)
  "{units / 10_000}.{(units % 10_000).zero_pad(4)}"
}

// Reads a cell of the exact report, such as "3/8" or "2".
fn fraction_in(cell: Str) -> (Int, Int)? {
  (top, bottom) = cell.cut('/')
  (try top.to_int(), try (bottom else "1").to_int())
}

fn percentage(top: Int, bottom: Int) -> Text {
  units = ten_thousandths(top, bottom)
  if units == 0 and top > 0 { return "<0.01%" }
  if units == 10_000 and top < bottom { return ">99.99%" }
  "{units / 100}.{(units % 100).zero_pad(2)}%"
}

// Rounds a row of the exact report. Its cells are counts up to `first_chance`, and then chances.
fn rounded_row(row: Str, first_chance: Int) -> List<Text> {
  var cells = List<Text>()
  for at, cell in row.words().list() {
    cells.push(match fraction_in(cell) {
      some((top, bottom)) if at < first_chance => four_places(top, bottom)
      some((top, bottom)) => percentage(top, bottom)
      none => cell
    })
  }

  cells
}

fn units_in(cell: Str) -> Int { cell.replace(".", "").to_int() else panic("it's a decimal") }

test "the usual report is the exact one, rounded" (week: BusyWeek) with scenarios {
  (blocks, draws) = busy_base(week)
  with_tool(() => {
    exact = run_command("- --exact", input: plan_text(blocks, draws)).stdout.split_text("\n\n")
    usual = run_command("-", input: plan_text(blocks, draws)).stdout.split_text("\n\n")

    // Each table's number of rows, and the first of its columns that has chances.
    tables = [(4, 3), (8, 4), (8, 1), (7, Int.max_value()), (7, 1), (8, 3)]
    for at, (rows, first_chance) in tables {
      for row in 2..2 + rows {
        var cells = rounded_row(exact[at].lines()[row], first_chance)

        // In the trips by day, those that are covered make the row add up.
        if at == 1 {
          cells[2] = four_places(units_in(cells[1]) - units_in(cells[3]), 10_000)
        }

        expect squeezed(usual[at])[row] == cells.join(" ")
      }
    }
  })
}

test "a rounded row still adds up" with scenarios {
  with_tool(() => {
    expect section_of("--rule roomiest", two_people, "Expected trips")[3]
      == "Tue 0.3333 0.1666 0.1667 83.33%"
  })
}

test "a gain that rounding hides is still put as a gain" with scenarios {
  plan = "block Mon 7-day x5\ntrips Mon-Fri 2-day 90% 9% 0.9% 0.1%"
  with_tool(() => {
    expect section_of("", plan, "One extra").last()
      == "Start it on Mon: expected uncovered trips fall by less than 0.0001."
  })
}

type Gain = Int where 1 <= it <= 200
type Loss = Int where 0 <= it <= 1_000_000

// The extra block saves Monday's trip, and is too short for Tuesday's. Both are in millionths.
test "the advice always shows a fall, and a true one" (gain: Gain, loss: Loss) with scenarios {
  plan = "trips Mon 1-day {1_000_000 - gain}/1000000 {gain}/1000000\n"
    + "trips Tue 2-day {1_000_000 - loss}/1000000 {loss}/1000000"
  with_tool(() => {
    advice = section_of("--extra 1", plan, "One extra").last() else panic("a section has lines")
    match advice.trim_suffix(".").words().list()[8..] {
      ["from", before, "to", after] => {
        expect before != after
        expect before == four_places(loss + gain, 1_000_000)
        expect after == four_places(loss, 1_000_000)
      }
      rest => expect rest.join(" ") == "by less than 0.0001" and gain < 100
    }
  })
}
