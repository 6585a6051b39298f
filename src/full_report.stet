// Decides which forecasts are made, and which of them each table of the report shows.
import ./blend { Blend }
import ./by_rule { compare_rules }
import ./by_start { compare_starts }
import ./columns { columns_for }
import ./report { Style }
import ./rules { Rule }
import ./spread { StateLimit }
import ./week { Length }
import ./whole_plan { WholePlan }

// The report is on the rule that was named, or else on the best.
spec fn is_reported(forecast: Blend, plan: WholePlan, rule: Rule?, limit: StateLimit) -> Bool {
  match rule {
    some(named) => Blend(plan, named, limit) returns reported and identical(forecast, reported)
    none => compare_rules(plan, none, limit) returns by_rule
      and by_rule.best is some(best)
      and Blend(plan, best, limit) returns reported
      and identical(forecast, reported)
  }
}

pub fn full_report(
  plan: WholePlan,
  rule: Rule?,
  extra: Length,
  style: Style,
  limit: StateLimit,
) -> Text {
  // If a rule is named, it's refused just if one of that rule's own forecasts is.
  claim if rule is some(named) {
    succeeds
      == (Blend(plan, named, limit) returns without
        and compare_starts(plan, without, extra, limit) succeeds)
  }

  // Otherwise all four rules have to fit.
  claim if rule is none and succeeds {
    every each: Rule { Blend(plan, each, limit) succeeds }
  }

  claim before report.rules_compared(by_rule, _) { by_rule.is_for(plan, limit) }
  claim before report.trips_by_day(forecast, _) { is_reported(forecast, plan, rule, limit) }
  claim before report.cover_by_length(forecast, _, _) { is_reported(forecast, plan, rule, limit) }
  claim before report.people_free(forecast, _, _) { is_reported(forecast, plan, rule, limit) }
  claim before report.morning_odds(forecast, _, _) { is_reported(forecast, plan, rule, limit) }

  // The extra block is tried on the same plan under that rule, and is set beside that forecast.
  claim before report.starts_compared(without, starts, length, _) {
    is_reported(without, plan, rule, limit)
      and identical(starts, compare_starts(plan, without, extra, limit))
      and length == extra
  }

  // Each scenario's row is under that same rule, and the same choice of start.
  claim before report.by_scenario(scenarios, without, starts, _) {
    plan.prospect is :one_of(declared)
      and scenarios == declared
      and is_reported(without, plan, rule, limit)
      and identical(starts, compare_starts(plan, without, extra, limit))
  }

  by_rule = compare_rules(plan, rule, limit)
  shown = by_rule.forecast_of(rule else by_rule.best else panic("with no name, all four rules fit"))
  by_start = compare_starts(plan, shown, extra, limit)
  var sections: List<Text> = [
    report.rules_compared(by_rule, style),
    report.trips_by_day(shown, style),
    report.cover_by_length(shown, plan.trip_lengths, style),
    report.people_free(shown, columns_for(shown), style),
    report.morning_odds(shown, plan.trip_lengths, style),
    report.starts_compared(shown, by_start, extra, style),
  ]

  if plan.prospect is :one_of(scenarios) {
    sections.push(report.by_scenario(scenarios, shown, by_start, style))
  }

  sections.join("\n")
}
