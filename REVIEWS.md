# Reviews

## 2027-01-09, at dd401fe (booked trips)
**No bug found.**

### What was tried
- 3,000 random plans, against a new person-by-person model in Python, which isn't committed. They mixed
  booked trips (back to back, next week, filling a block, clashing), blocks of up to 16 days, scenarios
  and every option. Every cell matched, rounded or exact, and so did the line named in each of the 123
  refusals. The owner's 20 cases match too.
- Malformed `flying` parts, chances, names and options, numbers at and past 32 bits, a byte-order mark,
  tabs, control characters and UTF-16. Also an empty plan, the same plan twice, a link, a pipe, a
  folder, a full disk and the report as its own input. Each was read rightly or refused with a message.
- Size: 44 people who each have a booked trip (0.3 s, or 13 s with blocks of 7 to 14 days), 1,000
  scenarios (5 s), a million block lines (0.6 s), 14 lengths of trip and chances with 17 digits.
- Speed without `flying`, against the program before the ticket. 33 people take the same time. A
  million block lines take 0.3 s in place of 0.2 s, which no real base would notice.

### For the owner to decide
These are as README.md, NOTES.md or a ticket says, so none is counted as a bug. Each could hurt a user.

1. **README.md's way round a refused booked trip can change the advice.** `block Mon 5-day flying Fri
   4-day` is refused (see the question in NOTES.md), and README.md says to lengthen the block. That
   also lengthens the extra block, which nobody asked for:

       block Mon 5-day
       block Wed 5-day
       block Mon 8-day flying Fri 4-day
       trips Mon-Sun 1-day 50% 50%
       trips Mon-Sun 2-day 50% 50%

   This recommends an 8-day block from Mon. With `block Mon 5-day flying Fri 1-day`, who is free on the
   same days, it's a 5-day block from Thu. Should such a trip be accepted, or README.md say to shorten it?
2. **A trip can't be booked after a block's first seven days, and trying to gives no warning.**
   `block Mon 14-day flying Tue 2-day` always means this Tuesday. A scheduler who copies next Tuesday's
   trip from the roster is told that `trips Tue 1-day 0 1` goes uncovered, though the person is free.
3. **A long trip that can't open still gets a small base refused.** Take ten people from Mon, with
   blocks of 10 to 19 days, and `trips Mon-Sun N-day 55% 33% 10% 2%` for N from 1 to 4. That takes 0.1 s.
   Add `trips Mon 21-day 100%`, which never opens, and it's "too big" after 23 s. Without the 19-day
   block it's answered, in 39 s. Likewise `--scenario calm` is refused for twenty such people (10 to 29
   days) if only another scenario has a 21-day trip, though "only the named one counts".
4. **A refusal can take a lot of memory, or of time.**
   - 6.3 GB: 70 people, one for each weekday and each even length from 10 to 28 days, with
     `trips Mon-Sun N-day 41% 33% 19% 7%` for N from 1 to 4, and `trips Mon 21-day 99% 1%`.
   - 95 s and 3.8 GB: 49 people, one for each weekday and each length from 1 to 7 days, with ten
     chances of 10% on every day for lengths 1 to 4.
