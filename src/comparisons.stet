// Says how much the drawn rows look like the source.

import ./distributions { ColumnComparison }
import ./relationships { PairComparison }
import ./tables { Table }

pub data Comparison { columns: List<ColumnComparison>, pairs: List<PairComparison> }

// Returns none if no rows were drawn, since they then have no distribution.
pub fn compare(source: Table, drawn: Table) -> Comparison? {
  if drawn.rows.is_empty() { return none }

  columns =
    List.filled_by(source.columns.size, at => distributions.compare_column(source, drawn, at))
  Comparison { columns, pairs: relationships.compare_pairs(source, drawn) }
}
