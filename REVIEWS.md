# Reviews

## 2027-01-09, at dd401fe (booked trips)
**No bug found.**

### What was tried
- 3,000 random plans, against a new person-by-person model in Python, which isn't committed. They mixed
  booked trips (back to back, next week, filling a block, clashing), blocks of up to 16 days, scenarios
  and every option. Every cell matched, rounded or exact, and so did the line named in each of the 123
  refusals. The owner's 20 cases match too.
- Malformed `flying` parts, chances, names and options, numbers at and past 32 bits, a byte-order mark,
  tabs, control characters and UTF-16. Also an empty plan, the same plan twice, a link, a pipe, a
  folder, a full disk and the report as its own input. Each was read rightly or refused with a message.
- Size: 44 people who each have a booked trip (0.3 s, or 13 s with blocks of 7 to 14 days), 1,000
  scenarios (5 s), a million block lines (0.6 s), 14 lengths of trip and chances with 17 digits.
- Speed without `flying`, against the program before the ticket. 33 people take the same time. A
  million block lines take 0.3 s in place of 0.2 s, which no real base would notice.

### For the owner to decide
These are as README.md, NOTES.md or a ticket says, so none is counted as a bug. Each could hurt a user.

1. **README.md's way round a refused booked trip can change the advice.** `block Mon 5-day flying Fri
   4-day` is refused (see the question in NOTES.md), and README.md says to lengthen the block. That
   also lengthens the extra block, which nobody asked for:

       block Mon 5-day
       block Wed 5-day
       block Mon 8-day flying Fri 4-day
       trips Mon-Sun 1-day 50% 50%
       trips Mon-Sun 2-day 50% 50%

   This recommends an 8-day block from Mon. With `block Mon 5-day flying Fri 1-day`, who is free on the
   same days, it's a 5-day block from Thu. Should such a trip be accepted, or README.md say to shorten it?
2. **A trip can't be booked after a block's first seven days, and trying to gives no warning.**
   `block Mon 14-day flying Tue 2-day` always means this Tuesday. A scheduler who copies next Tuesday's
   trip from the roster is told that `trips Tue 1-day 0 1` goes uncovered, though the person is free.
3. **A long trip that can't open still gets a small base refused.** Take ten people from Mon, with
   blocks of 10 to 19 days, and `trips Mon-Sun N-day 55% 33% 10% 2%` for N from 1 to 4. That takes 0.1 s.
   Add `trips Mon 21-day 100%`, which never opens, and it's "too big" after 23 s. Without the 19-day
   block it's answered, in 39 s. Likewise `--scenario calm` is refused for twenty such people (10 to 29
   days) if only another scenario has a 21-day trip, though "only the named one counts".
4. **A refusal can take a lot of memory, or of time.**
   - 6.3 GB: 70 people, one for each weekday and each even length from 10 to 28 days, with
     `trips Mon-Sun N-day 41% 33% 19% 7%` for N from 1 to 4, and `trips Mon 21-day 99% 1%`.
   - 95 s and 3.8 GB: 49 people, one for each weekday and each length from 1 to 7 days, with ten
     chances of 10% on every day for lengths 1 to 4.

## 2027-01-09, at 33b4a33 (a second look, where the review above didn't)
**No bug found.**

### What was tried
- Big numbers. 1,500 random plans had denominators at and around 2^32, 2^64, 2^128 and up to 2^521, and
  a third had lengths up to 2^32 - 1. The tables of rules and starts matched a new model in Python,
  which isn't committed, both rounded and exact. Scenarios came in the order declared.
- The tickets' promises to keep old reports. 300 busy plans of up to 16 people got the same exact report
  from the program as it was before each of the last three tickets, apart from the `5+ left` table.
- Changes that mustn't matter, on those plans: shuffled lines, `x2` as two lines, two identical
  scenarios, and the extra block written into the plan by hand. None changed a number.
- The real limit's edge. Exactly 3,000,000 states are answered, and 3,015,000 are refused. The program
  before the limit took 1.9 and 2.6 GB for two plans that are now refused, so neither was owed an answer.
- Size. README.md's times and memory for 33 and 44 people hold, and three scenarios take three times as
  long as one, in the same memory. Also 16,000 scenarios (11 s), 365 with their own denominators (3 s),
  chances of 300 digits, 30 lengths of trip, and 1,000 chances on a line (10 s).
- A plan cut short at every byte, typed at a terminal or sent through a slow or non-blocking pipe, closed
  streams, odd file names, repeated options, and scenarios named `in`, `trips` or `flying`.

### For the owner to decide
These are as README.md or NOTES.md says, so none is counted as a bug. Each could hurt a user.

1. **One rule can get a small base refused, even if `--rule` names another.** Take 21 people on
   three-week blocks that began on different days, so `block Mon 1-day` up to `block Mon 21-day`, with
   `trips Mon-Sun N-day 70% 25% 5%` for N from 1 to 5. It's "too big", with or without `--rule tightest`.
   Only `shortest` passes the limit: a scratch copy that forecasts one rule answers for each of the other
   three, and for `matching` in 1 s and 39 MB. The same goes for 13 people (1 to 13 days) with N from 1
   to 7. Should a scheduler who names a rule get its report, with the other rule's row left out?
2. **Week-long blocks reach the limit well before README.md's table suggests.** It shows 44 people
   answered with 36 openings a day. But `block DAY 7-day x5` for each weekday is 35 people, and with
   `trips Mon-Sun N-day 55% 33% 10% 2%` for N from 1 to 4 (12 openings a day) it's refused. With `x4` it
   takes 38 s and 1.3 GB.
3. **A lone `100%` means that no trip opens, though it reads as a trip that's certain.** With
   `trips Thu 2-day 100% in storm`, the storm loses its usual Thursday trips, and may look safer than a
   calm week, with no warning. A certain trip is `0% 100%`, which neither README.md nor `--help` shows.
4. **A pasted line can be refused with a message that seems to contradict itself.** With a no-break
   space or a zero-width space after `5-day`, it's `expected a length, such as 3-day, but found "5-day"`,
   and the stray character is printed as it is, so nothing looks wrong. The same goes for a no-break
   hyphen, and for the byte-order mark of a second file that's joined on with `cat`.
