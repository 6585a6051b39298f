import cli
import io
import system
import ./full_report { full_report }
import ./parse { parse_plan, undeclared }
import ./report { Style }
import ./rules { Rule }
import ./spread { TooBig, max_states }
import ./week { Length }

// Computes the exact odds that standby crew can cover a week's trips. A plan has lines such as
// "block Mon 5-day x2" for two people's standby, and "trips Mon-Fri 3-day 70% 25% 5%" for the
// chances that 0, 1 or 2 such trips open on each of those days. Write "100% 0%" for no trip, and
// "0% 100%" for one certain trip. A lone "100%" is refused. For a week that may bring a storm, add
// "scenario calm 80%" and "scenario storm 20%". Exactly one happens, for the whole week, and
// "trips Thu-Fri 3-day 10% 40% 50% in storm" replaces the usual odds in that one. The report
// weights the scenarios by their chances, and picks one rule and one start for all of them.
// A block line may end in trips that are already booked, as in "block Mon 7-day x2 flying Sat 1-day
// flying Mon 2-day". Each leaves on the first such weekday of the block, has to fit inside it, and
// can't overlap another. Everybody on the line flies them, and their days left count up to the day
// before the next one. A booked trip isn't an opening.
// If a base is refused as too big, --rule may help. Another rule that's too big then has no numbers
// in its row, and no rule is marked best.
data Options {
  plan: cli.FileOrDash,  // the plan's file, or - for standard input
  rule: Rule?,           // the rule to report on, in place of the best
  extra: Length?,        // days in the extra block (the longest block or trip by default)
  scenario: Text?,       // report as if this scenario were certain
  exact: Bool,           // print fractions in place of rounded numbers
}

Options is cli.Cli {
  plan as "PLAN", rule as "--rule", extra as "--extra DAYS", scenario as "--scenario NAME"
}

fn too_big_message(rule: Rule?) -> Text {
  "the base is too big: its crew could be in more than {max_states.with_commas()} states at once. "
    + "Cut down the people, the different blocks, the lengths of trip or the chances on a line."
    + if rule is none { " Naming a rule with --rule may help." } else { "" }
}

fn refuse(message: Str) -> u8 { io.report(2, "standby: {system.unquoted_line(message)}") }

fn main() -> u8 {
  options = cli.read<Options>("standby") catch e { return cli.report(e) }
  bytes = io.reader_or_stdin(options.plan.path()).read_all() catch e { return refuse("{e}") }
  text = bytes.utf8() else return refuse("the plan isn't UTF-8 text")
  whole = parse_plan(text) catch e { return refuse(e.message) }
  plan = match options.scenario {
    some(name) => whole.only(name) else return refuse(undeclared(name).message)
    none => whole
  }

  style = if options.exact { Style.exact } else { :rounded }
  extra = options.extra else plan.longest()
  output = full_report(plan, options.rule, extra, style, max_states) catch TooBig {} {
    return refuse(too_big_message(options.rule))
  }

  io.with_stdout(add => add(output)) catch e {
    return io.report(1, "standby: the report is incomplete: {e}")
  }

  0
}
