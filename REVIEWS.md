# Reviews

## 2027-01-08, of e7092a2
I found one bug, with two effects. Options and limits below are the defaults, unless they're given.

### What I tried
All of it went through a caller that isn't committed. These were right:
- 18,000 numbers of up to 15 digits, many of them at or beside a tie, rounded and compared with exact fractions.
- 1,200 small tables with random gaps, steps, a rule and the ban, compared with a list of every row that they allow. For a sample of them, I worked out the columns' distances too.
- Odd CSV: byte-order marks, blank lines and cells, quotes, line breaks in cells, and long, huge and tiny numbers.
- A seed's rows on one core and on four, and in a shorter draw, with steps.
- The README's calls and fees, on 100,000 rows. Tens of thousands of categories, 200 columns, a depth of a million, a step of 5e-324 and a rule that can't be met each took 3 s or less.

### Bug: rules also see a column's unrounded numbers
README.md says that rules "see the values that you get back", and that with a step they "see it rounded". NOTES.md says so too, and that a rule that selects a part of the source by one column gives rows that look like that part.

**Rules that accept the same rounded numbers give very different rows.**
- Input: the source has `group` and `age`, in that order: 90 rows of (A, 17), 10 of (A, 12) and 100 of (B, 12). Age has a step of 10, so it's always 10 or 20. Draw 10,000 rows with `:limit("age", :below, 20.0)`, and again with `:limit("age", :at_most, 10.0)`.
- Right answer: both accept 10 and refuse 20, so they should give the same rows. About 9% should be A, since 10 of the 110 source rows that round to 10 are.
- What it did: `:at_most` 10 gives 9.2% A, but `:below` 20 gives **47.3%**, as does `:differs_from` 20. If the source is rounded beforehand, all three give 9.2%.

**A custom rule is called with a number that isn't a multiple of the step.**
- Input: the source has one column, `x`: 12.4, 17.5 and 31.2. Its step is 1. Draw 20 rows with `:custom(["x"], is_small)`, where `is_small` relies on the step: it panics unless x is whole, and otherwise returns `x < 20.0`.
- Right answer: 20 rows of 12 and 18, with the function given only 12, 18 and 31.
- What it did: it called the function with **31.2**, so the draw panicked.

### For the owner to decide
Each of these follows from something that README.md or NOTES.md says, but could hurt a user.
1. **A coarse step distorts later columns that have no step, and can put real values out of reach.** Later trees see only the few rounded numbers, so most of their leaves are never used. Learn demo/bookings.csv in the order nightly_rate, room, guests, check_in, check_out, and draw 10,000 rows with a step of 25 for nightly_rate alone. Check_in goes from "1 to 27, mean 15.57" to "1 to 24, mean 13.56", and its distance from 0.014 to 0.231. The rule that check_in is at least 25, which 12 of the 160 source rows meet, then gets no rows at all. The shortfall blames only the rule, and the README's advice to raise `max_tries` can't help. The README doesn't warn of this. Is it acceptable?
2. **A step weakens the ban on copies.** Draw 10,000 rows from demo/bookings.csv in its own order, with copies banned and a step of 5 for nightly_rate. Of those, 3,380 equal a real booking with its rate rounded. Should the ban also compare with the rounded source?
3. **A float's error in a computed column gets past both a step and the ban.** The source is one row, (0.35, 3, 1.05), and the total is computed as price times quantity, as in the ticket's case 6. With a step of 0.1 the total is 1, where on paper it's 1.1. With no step and copies banned, `0.35,3,1.0499999999999998` is returned. The README tells you to round your function's result, but not that you still have to when its column has a step.
4. **A step can put an end before its start.** With the one source row (101, 103), end as a gap from start, and a step of 10 for end, the drawn row is `101,100`. Only a rule prevents that.
5. **A `:when` rule can skew shares.** Groups A and B each have 90 rows of age 17 and 10 of age 12, and the rule is that A's age is at most 15. A is 9% of the source rows that pass. It's 9% of the drawn rows too, but 15.5% if `min_leaf` is 101, so that both groups share a leaf.
