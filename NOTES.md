# Notes

## Rules that must always hold
What these say of a week holds in each scenario.

1. Nobody is assigned to overlapping trips, or to one that outlasts their block, whether the trips are
   booked or they open.
2. Expected covered and uncovered trips add up exactly to expected openings, in each scenario and
   overall. A booked trip never counts as any of the three.
3. An assignment rule never uses knowledge of openings on later days.
4. No trip goes uncovered while somebody who could take it is free.
5. The odds are exact. No way that the week could go is dropped, counting people together changes no
   number and no choice, and nothing is rounded until it's printed. So a run prints the whole exact
   report or refuses, except that with `--rule` another rule's row in the first table may read
   `too big`.
6. Every overall chance and expected number is exactly the scenarios' own, weighted by their chances,
   under the same rule and the same start.
7. No rule is called best unless all four were worked out. Under the reported rule, no other start for
   the extra block leaves fewer trips uncovered than the one that's picked.
8. A trips line whose only chance is 100%, however that's written, is refused and never guessed at.

## Other rules
These are the ones that neither SPEC.md nor README.md gives.

**The week**
- A day's openings are all known that morning. A trip that isn't covered on its day is lost, and
  doesn't wait for the next.
- No rest is added after a trip. Somebody who takes a 2-day trip on Monday is back on standby on
  Wednesday, if the block lasts that long.
- A booked trip may leave on the morning after another ends, and may last to the block's last day. An
  opening that ends just before a booked trip is an exact fit.
- Each block is a separate set of people. Two blocks in a row aren't joined for one long trip.
- Only trips that open from Monday to Sunday count, so an extra block gets no credit for its days
  in the next week. It's for one person, and starts on one of those seven days.

**The report**
- All that tie exactly are marked "best", and the first is the one that's picked. A gain that's
  too small to show in four places is still recommended, as a fall "by less than 0.0001".
- The longest trip, which the columns and the extra block's default length go by, is the greatest length
  that any trips line names, even one whose trips never open.
- A column such as `5+ left` comes just before Total, and appears only if somebody can be in it, in a
  scenario that's reported. `--extra` has no say in who is counted together.
- Numbers are rounded to four places, and a half goes up. A column may miss its total in the last place.
- A chance is printed as 0.00% or 100.00% only if it's exactly that. A share is "-" where no trip of
  that length can open.

**Reading and refusing a plan**
- A line, and so its comment, ends at LF, CR LF, CR, a vertical tab, a form feed, U+0085, U+2028 or
  U+2029.
- A plan is refused if it has no trips line at all, even if it has booked trips. A plan with no blocks
  is accepted. A length or a number of people has to fit in 32 bits.
- A plan is refused if it gives odds twice for one day and length, either without `in` or for one
  scenario. `in storm,storm` gives them twice, as `Mon,Mon` does.
- A lone chance that isn't 100% is refused for its total. A scenario's chance may be 100%.
- Booked trips overlap even if the day that they share is after Sunday, or if they're the same `flying`
  part twice.
- A plan is refused if it declares a scenario twice, or names one after `in` that it never declares.
- Of several mistakes, the one that's reported is the first line that's malformed or clashes with an
  earlier one, or else the first name that's never declared, or else the lack of a trips line, or else
  the scenarios' total.
- Whether a base is too big depends only on the plan and the options. Its refusal prints nothing on
  standard output, and its message says "too big" and what to cut down. Without `--rule`, the message
  always adds that `--rule` may help.
