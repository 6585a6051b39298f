# Standby Days Remaining

This command helps a crew scheduler at a small airline base to see whether the people on standby can
cover the week's trips. People are on standby for blocks of consecutive days. Somebody with two days
left can't take a three-day trip, and whoever is sent out today is gone until the trip ends.

You write a *plan*, which lists the standby blocks and the daily odds that trips will *open*, and so
need somebody. The command works out the exact odds that those trips are covered. It compares four
rules for giving out trips, and finds the best day on which to start one extra block.

It's [proved](#whats-proved) that the expected numbers of covered and uncovered trips are exact, and
that nobody is given a trip that they can't fly. Reading the plan and printing the report are
[only tested](#whats-only-tested).

## A first run
This plan, which is examples/three-people.txt, has three people on standby. A 1-day trip has a 30%
chance of opening on each day, and a 3-day trip has a 40% chance on each day from Monday to Friday.

    block Mon 3-day
    block Mon 5-day
    block Thu 4-day
    trips Mon-Sun 1-day 70% 30%
    trips Mon-Fri 3-day 60% 40%

Build the command from the top of this project, and give it the plan.

    stet build -o standby
    ./standby examples/three-people.txt

The second command prints this report.

    Assignment rules over the week
    Rule      Uncovered trips  Uncovered trip days  Chance all covered
    tightest           0.8317               1.4717              45.69%
    roomiest           0.9137               2.0657              39.37%
    matching           0.8317               1.4717              45.69%
    shortest           0.7861               1.7777              43.80%  best
      tightest: longest trip first, to the person with the fewest days left
      roomiest: longest trip first, to the person with the most days left
      matching: longest trip first, to an exact fit, or else the most days left
      shortest: shortest trip first, to the person with the fewest days left

    Expected trips by day (rule: shortest)
    Day   Openings  Covered  Uncovered  Chance all covered
    Mon     0.7000   0.7000     0.0000             100.00%
    Tue     0.7000   0.6184     0.0816              91.84%
    Wed     0.7000   0.4769     0.2231              78.63%
    Thu     0.7000   0.6377     0.0623              93.77%
    Fri     0.7000   0.5307     0.1693              83.75%
    Sat     0.3000   0.1244     0.1756              82.44%
    Sun     0.3000   0.2257     0.0743              92.57%
    Week    4.1000   3.3139     0.7861              43.80%

    Share of openings covered, by trip length
    Day     1-day    3-day
    Mon   100.00%  100.00%
    Tue   100.00%   79.60%
    Wed    92.16%   50.11%
    Thu   100.00%   84.43%
    Fri    94.39%   61.90%
    Sat    41.47%        -
    Sun    75.24%        -
    Week   86.18%   75.21%

    Expected people free each morning, by days left
    Day  1 left  2 left  3 left  4 left  5 left   Total
    Mon  0.0000  0.0000  1.0000  0.0000  1.0000  2.0000
    Tue  0.0000  0.7200  0.0000  0.8800  0.0000  1.6000
    Wed  0.7200  0.0000  0.5616  0.0000  0.0000  1.2816
    Thu  0.0000  0.4812  0.0000  1.0000  0.0000  1.4812
    Fri  0.7996  0.0000  0.6623  0.0000  0.0000  1.4618
    Sat  0.0000  0.4147  0.0000  0.0000  0.0000  0.4147
    Sun  0.7524  0.0000  0.0000  0.0000  0.0000  0.7524

    Chance each morning that somebody can take a trip
    Day    1-day    3-day
    Mon  100.00%  100.00%
    Tue  100.00%   88.00%
    Wed   92.16%   56.16%
    Thu  100.00%  100.00%
    Fri   94.39%   66.23%
    Sat   41.47%    0.00%
    Sun   75.24%    0.00%

    One extra 5-day block (rule: shortest)
    Start  Uncovered trips  Uncovered trip days  Chance all covered
    None            0.7861               1.7777              43.80%
    Mon             0.4649               0.8685              61.81%
    Tue             0.2376               0.4512              77.98%
    Wed             0.1755               0.4546              83.18%  best
    Thu             0.3594               0.9410              68.66%
    Fri             0.4122               1.1125              64.97%
    Sat             0.5362               1.5278              56.16%
    Sun             0.7118               1.7034              47.18%
    Start it on Wed: expected uncovered trips fall from 0.7861 to 0.1755.

The first table compares the rules. The best is the one that leaves the fewest trips uncovered on
average, whatever their lengths, and the other tables are all under that rule. Here 4.1 trips open in
an average week, and about 0.79 of them go uncovered. The last line says that one more person, on
standby for five days from Wednesday, would cut that to about 0.18.

For a larger plan, with nine people, try examples/small-base.txt. The command has four options.

- `--rule roomiest` reports on that rule in place of the best.
- `--extra 3` makes the extra block 3 days long. Otherwise it's as long as the plan's longest block or
  trip.
- `--scenario storm` reports on just one of the plan's [scenarios](#scenarios).
- `--exact` prints fractions in place of rounded numbers.

## The plan
Give the command the plan's file, or `-` to have it read standard input. A plan with a mistake is
refused, with exit code 2. A `block` line puts people on standby, and a `trips` line gives the odds
for trips of one length.

    block Mon 5-day x2                # Two people are on standby from Monday to Friday.
    block Sat 4-day                   # A block can run past Sunday, and so can its trips.
    trips Mon-Fri 3-day 70% 25% 5%    # On each of these days, the chances that 0, 1 or 2 open.
    trips Sat,Sun 1-day 2/3 1/3       # Write 25%, 0.25 or 1/4. A line has to add up to 100%.
    trips Wed 2-day 100% 0%           # No such trip opens.
    trips Thu 2-day 0% 100%           # One is certain to.

A trips line whose only chance is 100% could mean either of the last two, so it's refused.

Outside its comment, a line has to be plain ASCII. Pasted text often has a no-break space or another
character that you can't see, so the message for such a line gives the first one's code, as in `U+00A0`.
A byte-order mark at the very start of the plan is ignored.

The week runs from Monday to Sunday. For a block that began last week, give the first day on which
the person is free, and the days that they have left then. Each day and each length is taken to be
independent of the others, within a scenario. NOTES.md has the other assumptions.

If any block has more than 7 days, the table of days left has one column, such as `5+ left`, for
everybody who has more days than the plan's longest trip.

Each rule says which of a day's trips is filled first, and who gets it.

| Rule | Fills first | Gives the trip to the person with |
|-|-|-|
| tightest | the longest trip | the fewest days left that are enough |
| roomiest | the longest trip | the most days left |
| matching | the longest trip | exactly enough days, or else the most |
| shortest | the shortest trip | the fewest days left that are enough |

## Trips that are already booked
A block line may end in any number of `flying DAY LENGTH` parts, in any order, after the number of
people. Each person on the line has each of those trips, in every scenario.

    block Mon 5-day flying Wed 2-day                      # Free on Monday, Tuesday and Friday.
    block Mon 7-day x2 flying Sat 1-day flying Mon 2-day
    block Sat 5-day flying Mon 1-day                      # This trip leaves next week.

A trip leaves on the first such weekday on or after the block's first day. Its people aren't free on
its days, and are back on standby the morning after it ends. Their days left count up to the day before
their next booked trip, or else to the end of the block, and the rules and all tables go by that. The
first person above has 2 days left on Monday, and 1 on Friday.

A booked trip isn't an opening. Its length makes no column, and has no say in the longest trip. The
extra block's default length, and whether a block has more than 7 days, go by the blocks' lengths as
written. The extra block has no booked trips.

Nobody may have trips that overlap, or one that outlasts their block, so **a line whose booked trips
do either is refused.** If a trip really runs past the last day of standby, shorten the trip to end
with the block: for a 4-day trip, write `block Mon 5-day flying Fri 1-day`. Leave out a trip that starts
after the block's last day.

**A booked trip leaves within its block's first seven days,** since the line can't say which week is
meant. So `block Mon 14-day flying Tue 2-day` is this Tuesday's trip. For a later one, leave it out and
end the block the day before that trip, as in `block Mon 8-day` for next Tuesday's. Then give `--extra`,
here `--extra 14`, to keep the extra block's length.

## Scenarios
Standby is for bad weeks, when many trips open for days running. Blending a storm into each line's
odds hides that pile-up, so give the storm its own scenario, as examples/storm.txt does.

    scenario calm 80%
    scenario storm 20%
    trips Mon-Sun 1-day 60% 30% 10%
    trips Mon-Sun 2-day 70% 30%
    trips Thu-Fri 2-day 10% 40% 50% in storm

Exactly one scenario happens, for the whole week, and the blocks are the same in all. A name is a
letter from a to z, and then any such letters, digits or hyphens. Each chance is above 0, and they
have to add up to 100%. A line that ends in `in storm`, or `in storm,flu`, gives the odds for its days
and length in those scenarios. A line without `in` holds everywhere else. Lines come in any order.

The report weights each chance and expected number by the scenarios' chances, and a share covered is
weighted covered trips over weighted openings. You commit before you know the weather, so it picks
one rule and one start for all scenarios. Its last table has the week's numbers if each one happens.
"With extra block" is the uncovered trips under the recommended start, or `-` if there's none.

    By scenario (rule: shortest)
    Scenario   Chance  Openings  Uncovered trips  Uncovered trip days  Chance all covered  With extra block
    calm       80.00%    5.6000           0.0180               0.0360              98.21%            0.0000
    storm      20.00%    7.8000           0.1656               0.3313              85.22%            0.0150
    All       100.00%    6.0400           0.0475               0.0951              95.61%            0.0030

`--scenario storm` reports as if the storm were certain, with its own best rule and start, and without
that table. The length columns, the longest trip and the extra block's default length are still the
whole plan's, and the whole plan is still checked for mistakes.

## How big a base can be
The program keeps every *state* that the crew could be in: how many people are back on each day, for
each day on which a block ends or a booked trip leaves. **A plan is refused as too big, with exit code
2, if that takes more than 3,000,000 states at once,** under any of the four rules or with any start
of the extra block. Cut down the people, the different blocks, the lengths of trip or the chances on a
trips line.

Naming a rule may help too, since with `--rule` only that rule's forecasts can refuse a plan. Another
rule that passes the limit keeps its row in the first table, which reads `too big`, `-` and `-`, and
then no rule is marked best. The rest of the report is whole, and the exit code is 0. Such a rule is
still tried up to the limit, which takes as much time and memory as a refusal does.

| Base, with trips of 1 to 4 days | Most openings a day | Time | Memory |
|-|-:|-:|-:|
| the 9 people of examples/small-base.txt | 6 | under 0.1 s | 1 MB |
| 20 people with blocks of 10, 11 and so on to 29 days | 12 | 0.1 s | 7 MB |
| 33 people with blocks of up to five days | 12 | 2 s | 85 MB |
| 44 such people | 16 | 15 s | 550 MB |
| 44 such people | 36 | 50 s | 1 GB |
| 132 such people | 36 | refused after 6 s | 2.2 GB |
| 35 people with 7-day blocks, five starting on each day | 12 | refused after 15 s | 2.6 GB |

The table is only a rough guide, for three reasons.

- **Week-long blocks reach the limit sooner.** The table's 35 people on 7-day blocks are refused with
  12 openings a day, though its 44 people on shorter blocks are answered with 36.
- **One long trip can make a small base too big,** since long blocks are cheap only if they still have
  more days than the longest trip on Sunday. That's so even if the trip never opens, or is only in a
  scenario that `--scenario` leaves out. Ten people with blocks of 10 to 19 days take 0.1 s, but are
  refused once the plan has `trips Mon 21-day 100% 0%`.
- **A refusal can take over 6 GB, or over a minute and a half.** The limit counts states and not bytes
  or seconds, and many different blocks or very long fractions make each state cost more. One base of
  70 people, all on different blocks, took 6.3 GB, and one of 49 with 36 openings a day took 95 s.

The limit applies to each scenario separately. A rule is too big if it passes the limit in any of them,
but with `--scenario` only the named one counts. A run takes the time of its scenarios added up, and
the memory of the largest, plus about 0.1 MB for each scenario's results.

## What's proved
A proof covers every plan, where a test covers only the plans that it tries. These are the three rules
of SPEC.md, and all three are proved.

1. **Nobody is given two trips that overlap, or a trip that runs past the end of their block.** That
   goes for trips that are already booked, as well as those that open.
2. **Every trip that opens is counted as either covered or uncovered.** The expected numbers add up
   exactly, for each length, each day and the week, both in each scenario and overall.
3. **No rule looks ahead when it gives out a trip.** Under a given rule, a day's numbers are the same
   whatever the odds for later days are. A longer trip on a later day can only change who is counted
   together, in a column such as `5+ left`.

The rest of what's proved follows. All of it is about exact numbers, before they're rounded for printing.
A *forecast* is one scenario's week under one rule, and a plan with no scenario lines counts as one
scenario that's certain.

**Booked trips and odds**
- A booked trip leaves on the first such weekday on or after its block's first day. Once its day and
  length are read, it's refused if it would outlast the block or overlap another, and only then.
- A trips line's odds are exactly the chances that were read from it. The line is refused for its
  total if that isn't 100%, and only then. The same goes for the total of the scenarios' chances.
- A trips line that's accepted has at least two chances, so it's never a lone 100%.
- A scenario has the plan's blocks, its own odds where it gives them, and the usual odds for every
  other day and length.

**One forecast**
- Its numbers are exactly those that you'd get by playing out every possible week, person by person,
  starting from their booked trips. That covers each day's expected covered and uncovered trips of each
  length, the chance that all are covered that day and up to that day, and who is free each morning. In
  each of those weeks:
  - Every trip is inside its person's block, and overlaps none of their others.
  - Days left count up to the day before the next booked trip, or else to the end of the block.
  - A trip is left uncovered only if nobody who is free has enough days for it.
  - Trips are filled in the order, and go to the people, that the table of rules says.
- Counting people together, as in `5+ left`, changes none of those numbers. It only hides how many days
  somebody has beyond the longest trip, and only if a block has more than 7 days. All scenarios count
  the same people together.
- Expected openings are the ones that the odds give, so a booked trip never counts as one.
- A day's openings and uncovered trips are the sums of its lengths', and the week's are the sums of its
  days'.
- Uncovered trip days count each uncovered trip by its length. The adding up is proved, but that each
  trip is counted with the right length is only tested.
- No way that the week could go is dropped: the chances of the crew's states always add up to 100%. A
  forecast never carries on with more than 3,000,000 states.

**Weighting and choosing**
- A weighted number is exactly the sum of each scenario's own number times its chance, with the same
  rule and the same extra block in all. A loss in a very rare scenario still counts, even if it's
  printed as 0.0000.
- No other rule of the four, and no other start under the reported rule, leaves fewer weighted
  uncovered trips in the week than the one that's picked. A tie goes to the first.
- A start is recommended just if it leaves fewer trips uncovered than having no extra block.
- The first table is made from the forecast of every rule that isn't too big, and a best rule is picked
  only from all four. The other tables, and the starts that are tried for the extra block, use the rule
  that `--rule` names, or else the best.
- With `--rule`, a plan is refused as too big just if one of that rule's forecasts is, with or without
  the extra block. Without `--rule`, there's a report only if none of the four rules is too big.

**Where the proofs stop.** They start once the plan and the options have been read, and don't cover
which number is printed where, or how. Rounding to the nearest last place, with a half going up, is
proved, but its use in the report is only tested. They don't say that a run finishes or fits in memory,
or that a forecast isn't wrongly found too big. src/roster.stet, src/history.stet and the spec
functions of src/block.stet define what playing out a week means, so read them as part of the claims.

## What's only tested
Reading the plan and the options is only tested, and so is printing the report. That includes which
columns appear, which number goes in which cell, the shares covered, the lengths in uncovered trip days
and the extra block's default length.

The main tests compare every table of `--exact` with a separate model, which plays out each week person
by person. They use generated plans with booked trips or up to three scenarios, both small ones and ones
that are busy on all seven days, with and without each of the other options. The model also says which
line is refused for its booked trips.

Generated tests also check that a plan means the same with any day names, ranges, notation for
chances and line ends, that the advice shows a true fall, and that a refused line's message has its
exact total, or the code of its first character beyond ASCII. On plans without scenarios, they check
that each cell of the usual report is the exact one rounded, apart from the Covered column. That's the
rounded openings less the rounded uncovered trips, so that its row adds up, and may be one off in the
last place.

That a forecast is too big only past the limit is tested with small limits, as is the printing of a
`too big` row and of no "best" beside it. test/too_big.sh checks the refusal at the real limit,
test/too_big_storm.sh that one scenario is enough to cause it, test/named_rule.sh that a rule which
isn't the named one doesn't, and slow/one_gigabyte.sh that a base of 1 GB is answered. Time and memory
were measured by hand.

The other messages for mistakes, the rules' summaries and the spacing of the tables are tested by
examples. That a denominator divides exactly when it's reduced is checked on every call.

To check all of this, run `stet prove --thorough` and then `stet test --thorough --scripts`.
slow/one_gigabyte.sh is run by hand, as its first lines say.
