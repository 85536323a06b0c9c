// Says how much the drawn rows look like the source.

import unicode
import ./declarations { Plan }
import ./distributions { ColumnComparison, GapComparison, Summary }
import ./relationships { PairComparison }
import ./tables { Table }

pub data Comparison {
  columns: List<ColumnComparison>,
  pairs: List<PairComparison>,
  // There's one for each gap column, in the source's own order.
  gaps: List<GapComparison> = [],
}

// Returns none if no rows were drawn, since they then have no distribution.
pub fn compare(source: Table, drawn: Table, plans: [Plan] = []) -> Comparison? {
  proved require source.rows.size > 0 and drawn.is_drawn_from(source)
  proved require every at, plan in plans {
    if plan is :gap(base) {
      declarations.has_gaps(source, at, base) and declarations.has_gaps(drawn, at, base)
    }
  }

  claim (result is none) == drawn.rows.is_empty()

  if drawn.rows.is_empty() { return none }

  columns =
    List.filled_by(source.columns.size, at => distributions.compare_column(source, drawn, at))

  var gaps = List<GapComparison>()
  for at, plan in plans {
    if plan is :gap(base) {
      gaps.push(distributions.compare_gaps(source, drawn, at, base))
    }
  }

  Comparison { columns, pairs: relationships.compare_pairs(source, drawn), gaps }
}

// Has a line for each column and each gap, and then one for each pair, with the strongest
// relationship first.
Comparison is Shown {
  fn text(self) -> Text {
    if @pairs.is_empty() { return columns_text(@columns, @gaps) }
    "{columns_text(@columns, @gaps)}\n\n{pairs_text(@pairs)}"
  }
}

fn columns_text(columns: [ColumnComparison], gaps: [GapComparison]) -> Text {
  var lines: List<List<Text>> = [["column", "distance", "source", "drawn"]]
  for column in columns {
    (in_source, in_drawn) = match column.details {
      :numbers(source, drawn) => (summary_text(source), summary_text(drawn))
      :categories(shares) => {
        commonest = shares[0]
        (
          share_text(commonest.category, commonest.source),
          share_text(commonest.category, commonest.drawn),
        )
      }
    }

    lines.push([column.name, column.distance.to_fixed(3), in_source, in_drawn])
  }

  for gap in gaps {
    lines.push([
      "{gap.column} - {gap.base}",
      gap.distance.to_fixed(3),
      summary_text(gap.source),
      summary_text(gap.drawn),
    ])
  }

  unicode.format_table(lines, [:left, :right, :left, :left]).trim_end()
}

// A column of tiny numbers gets more places, or its mean would print as 0.00.
fn summary_text(summary: Summary) -> Text {
  largest = max(summary.lowest.abs(), summary.highest.abs())
  places = if largest == 0.0 { 2 } else { (2.0 - largest.log10().floor()).to_int_clamped(2, 100) }
  "{summary.lowest} to {summary.highest}, mean {summary.mean.to_fixed(places)}"
}

fn share_text(category: Str, share: F64) -> Text { "{(share * 100.0).to_fixed(0)}% {category}" }

fn pairs_text(pairs: [PairComparison]) -> Text {
  var lines: List<List<Text>> = [["pair", "distance", "if shuffled"]]
  for pair in pairs.sorted_by(each_pair => -each_pair.distance_if_shuffled) {
    lines.push([
      "{pair.first}, {pair.second}",
      pair.distance.to_fixed(3),
      pair.distance_if_shuffled.to_fixed(3),
    ])
  }

  unicode.format_table(lines, [:left, :right, :right]).trim_end()
}
