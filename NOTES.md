# Notes

## Open questions
None.

## What must always hold
1. Every row that I get back passes all of my rules.
2. Every category that I get back occurred in that column of my table.
3. No tree is split so that a leaf has fewer rows than my minimum.
4. When I ban copies, no row that I get back equals a row of my table.
5. I get as many rows as I asked for, or I'm told how many are missing.
6. Every value in a gap column is its row's base plus the gap of a source row in the matching leaf. Every value in a computed column is what my function gives for its row. Every other value is a source value from its matching leaf. In a column with a step, I get the multiple of the step that's nearest to that number instead, within the limit on digits.
7. A draw gives up only when a row has used all of its tries, and the reasons that I'm given are true.
8. A table, declarations, rules and steps that were accepted never cause a panic, unless my own function does, or my rules are nested deeply enough to fill the stack.
9. If I rename categories one for one, in my source, rules and functions, a seed gives the same rows under the new names.
10. In a column with a step, every number that a rule sees has been rounded to it.
11. A custom rule is never given values that break an earlier rule on which it may rely, which is one whose every column it names.

## Other rules
- A missing number is refused, whether it's a blank, a NaN or an infinity. A blank category is a category like any other.
- Categories and column names are compared exactly, with their case and spaces. 0 equals -0.
- Source rows that break the rules are accepted and learned from. Reordering the source's rows may change a seed's rows.
- Drawn rows keep the source's layout, whatever the order. They may repeat each other, even when copies of the source are banned.
- A rule that names an unknown column, a column of the wrong kind or a limit of NaN is refused before anything is drawn. A rule may name a category that the source lacks. One that names no columns is tried at the first column in the order.
- A value that breaks a rule is drawn again from its leaf, from at most 20 donors in all, and then the row starts again. It starts again at once if the value is computed or bad, or if the donor's own row breaks a rule on that column. So a rule on one column gives rows that look like the part of the source that it selects. With several columns that's only roughly so, and a `:when` rule that many source rows break can favor the rows that meet its condition.
- A donor's own row is rounded as a drawn one would be, and counts as breaking the rule if that leaves a number that isn't finite. A donor that an earlier rule has ruled out doesn't end a try under a later rule that covers it, whether that's built in or custom.
- A bad value is counted under its column, and never under a rule on that column.
- A step rounds a gap column's value, and not its gap. Later columns and the comparison see the row's own gap, which is its value minus its base, and the value is bad if that's infinite.
- If a drawn base equals its donor's, the drawn value is exactly the donor's, however many digits it has, unless its column has a step. So a float's limits don't get that row past the ban on copies.
- A computed column may have no inputs, or name one twice. Its function is only called while drawing, and may be called for tries that are then rejected.
- If no rows were drawn, there's no comparison. Its pairs are of the source's own columns, and never of gaps. There, a number that the source lacks is in the band of the nearest that it has.
- A CSV header that repeats a name is refused, even if that column isn't read.
- In CSV, spaces around a number are ignored, and a whole number that would be written back with other digits is refused, even if it ends in `.0`. One with a fraction or an exponent is rounded to the nearest 64-bit float.
- In a CSV file of one column, every blank line after the header is a blank cell, even at the end. Other blank lines are skipped.
