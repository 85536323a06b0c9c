// Compares the distribution of one column, or of its gaps, in the source and in the drawn rows.

import math
import sorted
import ./declarations
import ./tables { Table }

pub data ColumnComparison {
  name: Text,
  // This goes from 0 for the same distribution to 1 for nothing in common. It's the
  // Kolmogorov-Smirnov distance for numbers, and the total variation distance for categories.
  distance: F64,
  details: Details,
}

// Compares the gaps from `base` to `column`, as a column of numbers is compared.
pub data GapComparison { column: Text, base: Text, distance: F64, source: Summary, drawn: Summary }

// The shares are of all the source's categories, with the commonest there first.
pub type Details = numbers(source: Summary, drawn: Summary) | categories(Shares)
pub type Shares = List<Share> where it.size > 0

pub data Summary {
  lowest: F64,
  lower_quartile: F64,
  median: F64,
  upper_quartile: F64,
  highest: F64,
  mean: F64,
}

// The fraction of each table's rows that have a category.
pub data Share { category: Text, source: F64, drawn: F64 }

pub fn compare_column(source: Table, drawn: Table, position: Size) -> ColumnComparison {
  require source.columns == drawn.columns, source.rows.size > 0, drawn.rows.size > 0
  require position < source.columns.size
  claim never panics

  column = source.columns[position]
  match column.kind {
    :number => compare_numbers(column.name, source.numbers(position), drawn.numbers(position))
    :category =>
      compare_categories(column.name, source.categories(position), drawn.categories(position))
  }
}

pub fn compare_gaps(source: Table, drawn: Table, position: Size, base: Size) -> GapComparison {
  proved require source.rows.size > 0 and declarations.has_gaps(source, position, base)
  proved require drawn.rows.size > 0 and declarations.has_gaps(drawn, position, base)
  claim never panics

  column = source.columns[position].name
  compared = compare_numbers(
    column,
    declarations.gaps_in(source, position, base),
    declarations.gaps_in(drawn, position, base),
  )

  :numbers(in_source, in_drawn) = compared.details else panic("numbers were compared")
  GapComparison {
    column,
    base: source.columns[base].name,
    distance: compared.distance,
    source: in_source,
    drawn: in_drawn,
  }
}

fn compare_numbers(name: Str, take source: List<F64>, take drawn: List<F64>) -> ColumnComparison {
  proved require can_summarize(source) and can_summarize(drawn)

  source.sort()
  drawn.sort()

  // The source's running share is furthest ahead at one of its own numbers, and furthest behind
  // just before one.
  var distance = 0.0
  for at, number in source {
    drawn_below = drawn.partition_point(other => other < number)
    drawn_up_to = drawn.partition_point(other => other <= number)
    ahead = fraction(at + 1, source) - fraction(drawn_up_to, drawn)
    behind = fraction(drawn_below, drawn) - fraction(at, source)
    distance = max(distance, max(ahead, behind))
  }

  ColumnComparison { name, distance, details: :numbers(summarize(source), summarize(drawn)) }
}

fn fraction(count: Int, numbers: [F64]) -> F64 { F64(count) / F64(numbers.size) }

spec fn can_summarize(numbers: [F64]) -> Bool {
  numbers.size > 0 and every number in numbers { number.is_finite() }
}

fn summarize(numbers: [F64]) -> Summary {
  proved require can_summarize(numbers)

  some([lowest, lower_quartile, median, upper_quartile, highest]) =
    sorted.quantiles(numbers, [0.0, 0.25, 0.5, 0.75, 1.0]) else panic("a column has finite numbers")

  // Each is divided first, since their plain sum could overflow. Rounding those quotients can
  // carry the result just past the numbers themselves, where no mean can be.
  mean = math.exact_sum(numbers.map(number => number / F64(numbers.size))).clamp(lowest, highest)
  Summary { lowest, lower_quartile, median, upper_quartile, highest, mean }
}

fn compare_categories(name: Str, source: [Str], drawn: [Str]) -> ColumnComparison {
  proved require source.size > 0

  (source_counts, drawn_counts) = (tally(source), tally(drawn))
  var shares = source_counts.map((category, count) => Share {
    category,
    source: F64(count) / F64(source.size),
    drawn: F64(drawn_counts.get(category) else 0) / F64(drawn.size),
  })

  shares.sort_by(share => -share.source)
  distance = shares.sum(share => (share.source - share.drawn).abs()) / 2.0
  ColumnComparison { name, distance, details: :categories(shares) }
}

fn tally(categories: [Str]) -> Map<Text, Int> {
  claim every category in categories { result.has(category) }

  var counts = Map<Text, Int>()
  for category in categories { counts.increment(category) }

  counts
}
