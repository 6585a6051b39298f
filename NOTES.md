# Notes

## Open questions about the spec
- **How big is "a small base", and how long are its blocks?** No plan is refused for its size, so one
  can run until memory is gone. With four lengths of trip a day, 8 people whose blocks all end on
  different days of the next two weeks take 20 seconds, and 20 such people fill 17 GB in 40 seconds.
  The alternatives are to refuse a plan past some limit, or to count together everybody who has more
  days than any trip needs, which would merge their columns in the table of days left.
- **Should the rule be chosen again with the extra block?** It isn't: every start is tried under the
  reported rule, so another start may do better under another rule. With no blocks,
  `trips Mon 3-day 0 1` and `trips Mon-Wed 1-day 0 1`, the pick is Tuesday, which leaves 2 trips
  uncovered, but Monday leaves 1 under `--rule shortest`. Trying every pair of rule and start would
  take about three times as long, and the advice would have to name a rule too.
- **Are openings independent?** The spec gives "daily odds by length" and nothing that links them,
  so each day and each length is drawn by itself. A storm that opens many trips together would
  leave more uncovered than is reported.
- **Is there rest after a trip?** None is added. Somebody who takes a 2-day trip on Monday is back
  on standby on Wednesday, if the block lasts that long. Lengthening the trip to allow for rest
  overstates what's uncovered, since the rest then has to fit inside the block too.
- **What makes a rule or a start "best"?** The fewest expected uncovered trips in the week. A 4-day
  trip counts the same as a 1-day trip, so the days of uncovered flying are shown beside it.

## Rules that must always hold
1. Nobody is assigned to overlapping trips.
2. Nobody is assigned to a trip that outlasts their block.
3. Expected covered and uncovered trips add up exactly to expected openings.
4. An assignment rule never uses knowledge of openings on later days.
5. No trip goes uncovered while somebody who could take it is free.
6. The odds are exact: no way that the week could go is dropped, and nothing is rounded until it's
   printed.
7. Under the reported rule, no other start for the extra block leaves fewer trips uncovered than the
   one that's picked.

## Other rules
- A day's openings are all known that morning. A trip that isn't covered on its day is lost, and
  doesn't wait for the next.
- Each block is a separate set of people. Two blocks in a row aren't joined for one long trip.
- Only trips that open from Monday to Sunday count, so an extra block gets no credit for its days
  in the next week. It's for one person, and starts on one of those seven days.
- The extra block is as long as the plan's longest block or trip, unless `--extra` says otherwise.
- All that tie exactly are marked "best", and the first is the one that's picked. If no start leaves
  fewer trips uncovered than having no extra block, none is recommended. A gain that's too small to
  show in four places is still recommended, as a fall "by less than 0.0001".
- Numbers are rounded to four places, and a half goes up. Covered trips are printed as the rounded
  openings less the rounded uncovered trips, so that a row adds up. A column may miss its total in
  the last place.
- A chance is printed as 0.00% or 100.00% only if it's exactly that. A share is "-" where no trip of
  that length can open.
- A plan is refused if it has no trips line, or gives odds twice for one day and length. A plan with
  no blocks is accepted. A length or a number of people has to fit in 32 bits.
- A line, and so its comment, ends at LF, CR LF, CR, a vertical tab, a form feed, U+0085, U+2028 or
  U+2029.
