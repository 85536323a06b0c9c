# Reviews

## 2027-01-08, of e7092a2
I found one bug, with two effects. Options and limits below are the defaults, unless they're given.

### What I tried
All of it went through a caller that isn't committed. These were right:
- 18,000 numbers of up to 15 digits, many of them at or beside a tie, rounded and compared with exact fractions.
- 1,200 small tables with random gaps, steps, a rule and the ban, compared with a list of every row that they allow. For a sample of them, I worked out the columns' distances too.
- Odd CSV: byte-order marks, blank lines and cells, quotes, line breaks in cells, and long, huge and tiny numbers.
- A seed's rows on one core and on four, and in a shorter draw, with steps.
- The README's calls and fees, on 100,000 rows. Tens of thousands of categories, 200 columns, a depth of a million, a step of 5e-324 and a rule that can't be met each took 3 s or less.

### Bug: rules also see a column's unrounded numbers
README.md says that rules "see the values that you get back", and that with a step they "see it rounded". NOTES.md says so too, and that a rule that selects a part of the source by one column gives rows that look like that part.

**Rules that accept the same rounded numbers give very different rows.**
- Input: the source has `group` and `age`, in that order: 90 rows of (A, 17), 10 of (A, 12) and 100 of (B, 12). Age has a step of 10, so it's always 10 or 20. Draw 10,000 rows with `:limit("age", :below, 20.0)`, and again with `:limit("age", :at_most, 10.0)`.
- Right answer: both accept 10 and refuse 20, so they should give the same rows. About 9% should be A, since 10 of the 110 source rows that round to 10 are.
- What it did: `:at_most` 10 gives 9.2% A, but `:below` 20 gives **47.3%**, as does `:differs_from` 20. If the source is rounded beforehand, all three give 9.2%.

**A custom rule is called with a number that isn't a multiple of the step.**
- Input: the source has one column, `x`: 12.4, 17.5 and 31.2. Its step is 1. Draw 20 rows with `:custom(["x"], is_small)`, where `is_small` relies on the step: it panics unless x is whole, and otherwise returns `x < 20.0`.
- Right answer: 20 rows of 12 and 18, with the function given only 12, 18 and 31.
- What it did: it called the function with **31.2**, so the draw panicked.

### For the owner to decide
Each of these follows from something that README.md or NOTES.md says, but could hurt a user.
1. **A coarse step distorts later columns that have no step, and can put real values out of reach.** Later trees see only the few rounded numbers, so most of their leaves are never used. Learn demo/bookings.csv in the order nightly_rate, room, guests, check_in, check_out, and draw 10,000 rows with a step of 25 for nightly_rate alone. Check_in goes from "1 to 27, mean 15.57" to "1 to 24, mean 13.56", and its distance from 0.014 to 0.231. The rule that check_in is at least 25, which 12 of the 160 source rows meet, then gets no rows at all. The shortfall blames only the rule, and the README's advice to raise `max_tries` can't help. The README doesn't warn of this. Is it acceptable?
2. **A step weakens the ban on copies.** Draw 10,000 rows from demo/bookings.csv in its own order, with copies banned and a step of 5 for nightly_rate. Of those, 3,380 equal a real booking with its rate rounded. Should the ban also compare with the rounded source?
3. **A float's error in a computed column gets past both a step and the ban.** The source is one row, (0.35, 3, 1.05), and the total is computed as price times quantity, as in the ticket's case 6. With a step of 0.1 the total is 1, where on paper it's 1.1. With no step and copies banned, `0.35,3,1.0499999999999998` is returned. The README tells you to round your function's result, but not that you still have to when its column has a step.
4. **A step can put an end before its start.** With the one source row (101, 103), end as a gap from start, and a step of 10 for end, the drawn row is `101,100`. Only a rule prevents that.
5. **A `:when` rule can skew shares.** Groups A and B each have 90 rows of age 17 and 10 of age 12, and the rule is that A's age is at most 15. A is 9% of the source rows that pass. It's 9% of the drawn rows too, but 15.5% if `min_leaf` is 101, so that both groups share a leaf.

## 2027-01-08, of 19ddc42
The code is the same as in the review above, so its bug is still there. That review was mostly about steps, so this one looked at what the trees learn. I found two bugs. Unless something else is given, the limits and options are the defaults, the order is the columns' own, and a share is of 10,000 drawn rows.

### What I tried
All of it went through a caller that isn't committed. I built tables from known relationships, with unrelated columns before them, and counted the drawn rows that break the relationship. These were right:
- Products that each belong to one of up to 100 departments, behind an unrelated date and customer.
- 1,924 pairs' distances, and the quartiles and means, of 600 small tables, against a separate calculation. Summaries of the largest and smallest floats.
- A limit on one column, declared as a gap or not. The mean start and gap were those of the source rows that pass.
- Drawn CSV read back as a source, with odd categories and numbers. A file that ends in the middle of a row or a quote is refused, with its line.
- Seven seeds, including both ends of Int, share no run of rows. With 5,000 `:when` rules, 100,000 rows take 5 s.

Both bugs go against SPEC.md's "draws new rows that keep its relationships". Neither is one of the README's exceptions, which are a tiny gap, hundreds of categories and a cycle. The draw succeeds, and only the pair's distance shows that anything is wrong.

### Bug 1: an exact relationship is lost when one group's numbers lie on both sides of the other's
- Input: the columns are `date`, `shift` and `hour`, with one row for each date from 1 to 1,095 and each hour from 0 to 23. The shift is `day` for the hours 6 to 17, and otherwise `night`.
- Right answer: every day row has an hour from 6 to 17, and no night row has. One question about the shift would give that, with 13,140 rows on each side.
- What it did: **50% of the rows have an hour from the wrong shift**, which is no better than shuffling. The pair's distance is 0.416, against 0.417 if shuffled. If the day shift is 7 to 18 instead, no row is wrong.

It doesn't take a large or regular table, and raising `max_depth` doesn't always cure it:
- With 2,000 rows of an unrelated age, the shift and the hour, 27% are wrong, and none if the age is left out. In Python, after `random.seed(1)`, row i has the age `random.randint(18, 89)` and the hour `i % 24`.
- In 20 tables of 2,000 rows with random hours and two unrelated columns first, 1% to 41% were wrong. With a `max_depth` of 1,000, 1% to 19% still were.
- A weekend flag before a weekday that's numbered from Sunday as 0 gave up to 35%, in tables of the same kind.

### Bug 2: how a category is spelled decides whether its relationship is kept
- Input: the columns are `day`, `shop` and `size`, with 2,000 rows. Row i, from 0, has the day `1 + i * i % 359`, and the shop `s` followed by `i % 20`. Its size is `medium` if i is odd. Otherwise it's `large` if `i / 20`, rounded down, is even, and else `small`. So ten shops sell only medium, and the other ten never do.
- Right answer: no shop gets a size that it never sold, whatever the sizes are called. One question about the shop would give that, with 1,000 rows on each side.
- What it did: **25% of the rows give a shop a size that it never sold.** If `medium` is renamed `tall` and nothing else changes, none do. With 200 shops of 50 rows each, it's 47% against none.

It happens in random tables too. I made ten of 20,000 rows, with a random day and 500 shops in two chains, where each chain has 20 products of its own. In eight, 5% to 31% of the rows had the other chain's product. With the chain put at the start of each product's name, none had. A `max_depth` of 1,000 brought all of these to under 0.1%.

### For the owner to decide
1. **The ban on copies can leave only nonsense, with no shortfall.** The source has 100 rows of (Paris, France), 100 of (Rome, Italy) and 3 of (Oslo, Norway). With copies banned, every row is `Rome,Norway` or `Oslo,Italy`, since the ban keeps only the trees' mistakes. The README's advice to raise `min_leaf` when the tries were copies doesn't warn of that. Should it?
2. **Even without a step, a custom rule is called with source rows that an earlier rule excludes.** The source has `nights` and `total`: (0, 500), (1, 50) and (2, 150). The first rule is that nights is above 0. The second is a custom one on both columns, which checks that a night costs at most 100, and panics on 0 nights. The draw panics, though no try gets as far as a total with 0 nights. README.md says that rules "see the values that you get back". Whoever fixes the last review's bug should know that rounding alone won't make that true. May a rule rely on an earlier one?
3. **"Raise `max_depth`" for a weekday means far more than a reader would guess.** With ten rows for each of 365 dates, the weekday is wrong in 79% of the rows at the default depth, 73% at 20 and 16% at 100. At 200 it's right. With 100,000 rows of 20 columns over ten years, 100 leaves 80% wrong, and 10,000 is right, but learning takes 54 s instead of 2 s. Should the README give a figure, or suggest a computed column?
