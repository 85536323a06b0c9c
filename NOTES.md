# Notes

## Open questions
- **May a number be missing?** The spec names only numbers and categories, so a blank, a NaN or an infinity in a column of numbers is refused. A blank category is a category like any other.
- **May a drawn number be one that the source doesn't have?** The spec says that rows are drawn from leaves, so numbers are reused as they are, with no noise added. A small table therefore has only so many rows that aren't copies.
- **What if source rows break the rules?** They're accepted and learned from. The rules bind only the rows that are returned.

## What must always hold
1. Every row that I get back passes all of my rules.
2. Every category that I get back occurred in that column of my table.
3. No tree is split so that a leaf has fewer rows than my minimum.
4. When I ban copies, no row that I get back equals a row of my table.
5. I get as many rows as I asked for, or I'm told how many are missing.
