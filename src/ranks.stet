// The trees see each value as its rank in its column. So a column's unit doesn't matter, and one
// huge outlier can't take over a tree or overflow its sums.

import ./tables { Kind, Table }

// There's a rank for each row, from 0 up to but not including the number of rows. Two rows have the
// same rank exactly when their values are equal. Categories are ranked by their spelling.
pub data RankedColumn { kind: Kind, ranks: List<Size> }

pub fn rank_column(source: Table, position: Size) -> RankedColumn {
  kind = source.columns[position].kind
  ranks = match kind {
    :number => middle_ranks(source.numbers(position))
    :category => middle_ranks(source.categories(position))
  }

  RankedColumn { kind, ranks }
}

// Equal values share the middle of the places that they'd have in sorted order.
fn middle_ranks<T: Ordered + Copy>(values: [T]) -> List<Size> {
  sorted_rows = values.sorted_indexes((a, b) => a < b)
  var ranks = List.filled(values.size, Size(0)), lower = 0
  for tied in sorted_rows.chunks_by(row => values[row]) {
    for row in tied { ranks[row] = lower + tied.size / 2 }
    lower += tied.size
  }

  ranks
}
