# Notes

## Open questions
- **May a number be missing?** The spec names only numbers and categories, so a blank, a NaN or an infinity in a column of numbers is refused. A blank category is a category like any other.
- **May a drawn number be one that the source doesn't have?** The spec says that rows are drawn from leaves, so numbers are reused as they are, with no noise added. A small table therefore has only so many rows that aren't copies.
- **What if source rows break the rules?** They're accepted and learned from. The rules bind only the rows that are returned.
- **How closely should rows follow the part of the source that passes the rules?** If many source rows break a `:when` rule, rows that meet its condition can be drawn too often: suites were 18% of a draw, and 10% of the source rows that passed. Rejecting the whole row each time would avoid that, but a draw with many rules would then run out of tries.
- **Should a draw go on after one row runs out of tries?** It stops, so that impossible rules are reported at once. But a rule that 1 source row in 2,000 passes then gave only 35 of 1,000 rows, with the default `max_tries`. The alternative is one budget of tries for the whole draw.
- **May a caller skip the comparison?** The spec says that it's returned, so every draw compares the whole source. Drawing one row takes 25 s from 100,000 rows of 100 columns.

## What must always hold
1. Every row that I get back passes all of my rules.
2. Every category that I get back occurred in that column of my table.
3. No tree is split so that a leaf has fewer rows than my minimum.
4. When I ban copies, no row that I get back equals a row of my table.
5. I get as many rows as I asked for, or I'm told how many are missing.
6. Each value is drawn from the leaf that matches its row so far.
7. A draw gives up only when a row has used all of its tries, and the reasons that I'm given are true.
8. A table and rules that were accepted never cause a panic, unless my own function does, or my rules are nested deeply enough to fill the stack.

## Other rules
- The order names every column exactly once. Drawn rows keep the source's layout, whatever the order.
- A source with no rows is refused. One with fewer rows than the minimum is accepted, and each tree is then a single leaf.
- Drawn rows may repeat each other, even when copies of the source are banned.
- Categories and column names are compared exactly, with their case and spaces. 0 equals -0.
- The same source, order, limits, rules and options give the same rows on any number of cores, and a longer draw starts with the rows of a shorter one.
- A rule that names an unknown column, a column of the wrong kind or a limit of NaN is refused before anything is drawn. A rule may name a category that the source lacks.
- A value that breaks a rule is drawn again from its leaf, from at most 20 donors in all, and then the row starts again. It starts again at once if the donor's own row breaks a rule on that column, so a rule that selects a part of the source by one column gives rows that look like that part. With a rule on several columns, that's only roughly so.
- Drawing stops at the first row that runs out of tries, and the shortfall's reasons count only that row's tries.
- If no rows were drawn, there's no comparison.
- A CSV header that repeats a name is refused, even if that column isn't read.
- In CSV, spaces around a number are ignored, and a whole number that would be written back with other digits is refused, even if it ends in `.0`. One with a fraction or an exponent is rounded to the nearest 64-bit float.
- In a CSV file of one column, every blank line after the header is a blank cell, even at the end. Other blank lines are skipped.
