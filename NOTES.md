# Notes

## Open questions
None.

## What must always hold
1. Every row that I get back passes all of my rules.
2. Every category that I get back occurred in that column of my table.
3. No tree is split so that a leaf has fewer rows than my minimum.
4. When I ban copies, no row that I get back equals a row of my table.
5. I get as many rows as I asked for, or I'm told how many are missing.
6. Every value in a gap column is its row's base plus the gap of a source row in the matching leaf. Every value in a computed column is what my function gives for its row. Every other value is a source value from its matching leaf. In a column with a step, I get the multiple of the step that's nearest to that number instead, within the limit on digits.
7. A draw gives up only when a row has used all of its tries, and the reasons that I'm given are true.
8. A table, declarations, rules and steps that were accepted never cause a panic, unless my own function does, or my rules are nested deeply enough to fill the stack.
9. If I rename categories one for one, in my source, rules and functions, a seed gives the same rows under the new names.
10. In a column with a step, every number that a rule sees has been rounded to it.
11. A custom rule is never given values that break an earlier rule on which it may rely, which is one whose every column it names.

## Other rules
- A missing number is refused, whether it's a blank, a NaN or an infinity. A blank category is a category like any other.
- No noise is added to a number, so a small table has only so many rows that aren't copies.
- Source rows that break the rules are accepted and learned from. The rules bind only the rows that are returned.
- A conditional rule may skew shares. If many source rows break a `:when` rule, rows that meet its condition can be drawn more often than they occur among the source rows that pass.
- Every draw is compared with the whole source, and a caller can't skip that.
- The order names every column exactly once. Drawn rows keep the source's layout, whatever the order.
- A source with no rows is refused. One with fewer rows than the minimum is accepted, and each tree is then a single leaf.
- Drawn rows may repeat each other, even when copies of the source are banned.
- Categories and column names are compared exactly, with their case and spaces. 0 equals -0.
- Reordering the source's rows may change a seed's rows, though relationships are still kept.
- The same source, order, limits, rules and options give the same rows on any number of cores, and a longer draw starts with the rows of a shorter one.
- A rule that names an unknown column, a column of the wrong kind or a limit of NaN is refused before anything is drawn. A rule may name a category that the source lacks.
- A value that breaks a rule is drawn again from its leaf, from at most 20 donors in all, and then the row starts again. It starts again at once if the donor's own row breaks a rule on that column, so a rule that selects a part of the source by one column gives rows that look like that part. With a rule on several columns, that's only roughly so.
- No rule is tried on a donor's own row that breaks an earlier rule whose every column it names. So a built-in rule and a custom one that mean the same give the same rows.
- A rule that names no columns is tried at the first column in the order, and every later rule may rely on it.
- With steps, a donor's own row is rounded as a drawn one would be, so its gap is added to its rounded base. If that leaves a number that isn't finite, it counts as breaking the rule.
- A computed value that breaks a rule starts its row again at once, and so does any value that its column can't hold. The second is counted under its column, and never under a rule on that column.
- Drawing stops at the first row that runs out of tries, even if others might have been luckier, and the shortfall's reasons count only that row's tries.
- Later columns and the comparison see a drawn row's own gap, which is its value minus its base. A try is rejected if rounding makes that infinite.
- If a drawn base equals its donor's, the drawn value is exactly the donor's, however many digits it has, unless its column has a step. So a float's limits don't get that row past the ban on copies.
- A drawn number or gap that the source lacks is treated as the nearest one that it has, both by later trees and by the bands of a pair's distance.
- A gap isn't compared in pairs, which are only of the source's own columns.
- A number is rounded to its step as soon as it's drawn. Rules, the ban on copies, later trees, gaps and computed columns all see the rounded number.
- A step rounds a gap column's value, and not its gap.
- The ban compares rounded rows with the source as it is, so a source row that a step has changed isn't a copy.
- If the nearest multiple is too large for a float, the try is rejected as a bad value, even in a column that isn't declared.
- Two steps for one column are refused even if they're equal. If both a rule and a step are wrong, the error is the rule's.
- A computed column may have no inputs, or name one twice. Its function is only called while drawing, and may be called for tries that are then rejected.
- If no rows were drawn, there's no comparison.
- A CSV header that repeats a name is refused, even if that column isn't read.
- In CSV, spaces around a number are ignored, and a whole number that would be written back with other digits is refused, even if it ends in `.0`. One with a fraction or an exponent is rounded to the nearest 64-bit float.
- In a CSV file of one column, every blank line after the header is a blank cell, even at the end. Other blank lines are skipped.
