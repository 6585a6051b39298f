# Notes

## Rules that must always hold
1. Nobody is assigned to overlapping trips, whether they're booked or they open.
2. Nobody is assigned to a trip that outlasts their block, whether it's booked or it opens.
3. Expected covered and uncovered trips add up exactly to expected openings.
4. An assignment rule never uses knowledge of openings on later days.
5. No trip goes uncovered while somebody who could take it is free.
6. The odds are exact: no way that the week could go is dropped, and nothing is rounded until it's
   printed.
7. Under the reported rule, no other start for the extra block leaves fewer trips uncovered than the
   one that's picked.
8. Counting people together changes no chance, no number of trips and no choice of rule or start.
9. A run prints the whole exact report or refuses, except that with `--rule` another rule's row in the
   first table may read `too big`. No number drops a way that the week could go in order to fit.
10. Every overall chance and expected number is exactly the scenarios' own, weighted by their chances,
    under the same rule and the same start.
11. What holds of a week holds in each scenario, and covered and uncovered trips still add up overall.
12. A booked trip never counts as an opening, covered or uncovered.
13. Booked trips change nothing for a plan without `flying`: it gets the same report, as quickly.
14. A trips line whose only chance is 100%, however that's written, is refused and never guessed at.
15. No rule is called best unless all four were worked out.

## Other rules
- Exactly one scenario happens, for the whole week. Within it, each day and each length opens
  independently.
- No rest is added after a trip. Somebody who takes a 2-day trip on Monday is back on standby on
  Wednesday, if the block lasts that long.
- A booked trip leaves on the first such weekday on or after its block's first day, which may be next
  week. Everybody on the line flies it, in every scenario. One may leave on the morning after another
  ends, and may last to the block's last day.
- Days left count up to the day before the next booked trip, or else to the end of the block. The rules
  and all tables go by that, so a trip that ends just before a booked one is an exact fit.
- "Best" means the fewest expected uncovered trips in the week, whatever their lengths. One rule and
  one start are picked for all scenarios, by the weighted number, so they may not be the best in each.
- The extra block is tried under the reported rule alone. A scheduler works to one rule, and can name
  another.
- If the plan has a block of more than 7 days as written, the table of days left counts in one column
  everybody who has more days left that morning than the longest trip. That's the greatest length that
  any trips line names, even one whose trips never open, or that `--scenario` leaves out. The column
  comes just before Total, is headed `5+ left` if the longest trip is 4 days, and appears only if
  somebody can be in it, in a scenario that's reported. `--extra` and booked trips' lengths have no say
  in who is counted together.
- A base that's too big is refused, with exit code 2, nothing on standard output, and a message that
  says "too big" and what to cut down. The limit depends only on the plan and the options. One forecast
  that passes it is enough, even if it's for the extra block. With `--rule`, only that rule's forecasts
  count. Without it, all four rules' do, and the message always adds that `--rule` may help. Each
  scenario has the whole limit to itself, and with `--scenario` only the named one counts.
- A day's openings are all known that morning. A trip that isn't covered on its day is lost, and
  doesn't wait for the next.
- Each block is a separate set of people. Two blocks in a row aren't joined for one long trip.
- Only trips that open from Monday to Sunday count, so an extra block gets no credit for its days
  in the next week. It's for one person, and starts on one of those seven days.
- The extra block is as long as the plan's longest block as written, or the longest trip that a trips
  line names in any scenario, unless `--extra` says otherwise. It has no booked trips.
- All that tie exactly are marked "best", and the first is the one that's picked. If no start leaves
  fewer trips uncovered than having no extra block, none is recommended. A gain that's too small to
  show in four places is still recommended, as a fall "by less than 0.0001".
- Numbers are rounded to four places, and a half goes up. Covered trips are printed as the rounded
  openings less the rounded uncovered trips, so that a row adds up. A column may miss its total in
  the last place.
- A chance is printed as 0.00% or 100.00% only if it's exactly that. A share is "-" where no trip of
  that length can open.
- A plan is refused if it has no trips line at all, or gives odds twice for one day and length, either
  without `in` or for one scenario. `in storm,storm` gives them twice, as `Mon,Mon` does. A plan with
  no blocks is accepted. A length or a number of people has to fit in 32 bits.
- A lone chance that isn't 100% is refused for its total. A scenario's chance may be 100%.
- A plan is refused if a booked trip doesn't fit inside its block, or shares a day with another on its
  line, even if that's after Sunday. The same `flying` part twice is such an overlap. Booked trips
  don't make up for the lack of a trips line.
- A plan is refused if it declares a scenario twice, names one after `in` that it never declares, or
  has scenarios whose chances don't add up to 100%. Of two lines that clash, the later is named.
- Of several mistakes, the one that's reported is the first line that's malformed or clashes, or else
  the first name that's never declared, or else the lack of a trips line, or else the scenarios' total.
- A line, and so its comment, ends at LF, CR LF, CR, a vertical tab, a form feed, U+0085, U+2028 or
  U+2029.
