// The trees see each value as its rank in its column. So a column's unit doesn't matter, and one
// huge outlier can't take over a tree or overflow its sums.

import ./tables { Kind, Table, Value }

// There's a rank for each row. A category's is the first row that has it, so that nothing that's
// learned can depend on its spelling.
pub data RankedColumn { kind: Kind, ranks: List<Size> }

// Whether there's a rank for each of this many rows, and each is below that number.
pub spec fn RankedColumn.has_rows(self, row_count: Int) -> Bool {
  @ranks.size == row_count and every rank in @ranks { rank < row_count }
}

// Whether two rows have the same rank exactly when their values are equal, and a lower number has
// a lower rank.
pub spec fn RankedColumn.stands_for(self, source: Table, position: Int) -> Bool {
  0 <= position < source.columns.size
    and @kind == source.columns[position].kind
    and @has_rows(source.rows.size)
    and every i, first in source.rows {
      every j, second in source.rows {
        (@ranks[i] == @ranks[j]) == (first[position] == second[position])
          and if first[position] is :number(a) and second[position] is :number(b) {
            (@ranks[i] < @ranks[j]) == (a < b)
          }
      }
    }
}

pub fn rank_column(source: Table, position: Size) -> RankedColumn {
  require position < source.columns.size
  claim result.stands_for(source, position)
  claim never panics

  kind = source.columns[position].kind
  ranks = match kind {
    :number => middle_ranks(source.numbers(position))
    :category => first_rows(source.categories(position))
  }

  RankedColumn { kind, ranks }
}

pub fn rank_numbers(numbers: [F64]) -> RankedColumn {
  proved require every number in numbers { number.is_finite() }
  claim result.has_rows(numbers.size)
  claim every i, a in numbers {
    every j, b in numbers { (result.ranks[i] < result.ranks[j]) == (a < b) }
  }

  RankedColumn { kind: :number, ranks: middle_ranks(numbers) }
}

fn first_rows(categories: [Str]) -> List<Size> {
  claim result.size == categories.size
  claim every row, first in result { categories.find(categories[row]) == first }

  var firsts = Map<Text, Size>(), ranks = List<Size>()
  for row, category in categories {
    invariant ranks.size == row
    invariant every name: Text { firsts.get(name) == categories[..row].find(name) }

    ranks.push(firsts.get_or_insert(category, row))
  }

  ranks
}

// Equal values share the middle of the places that they'd have in sorted order.
fn middle_ranks<T: Ordered + Copy>(values: [T]) -> List<Size> {
  proved require every value in values { value == value }  // There's no NaN.
  claim result.size == values.size and every rank in result { rank < values.size }
  claim every i, a in values {
    every j, b in values { (result[i] < result[j]) == (a < b) }
  }

  sorted_rows = rows_by_value(values)
  var ranks = List.filled(values.size, Size(0)), lower = 0
  while lower < values.size {
    invariant every i in 0..lower { ranks[sorted_rows[i]] < lower }
    invariant every i in 0..lower {
      every j in lower..values.size { values[sorted_rows[i]] < values[sorted_rows[j]] }
    }

    invariant every i in 0..lower {
      every j in 0..lower {
        (ranks[sorted_rows[i]] < ranks[sorted_rows[j]])
          == (values[sorted_rows[i]] < values[sorted_rows[j]])
      }
    }

    value = values[sorted_rows[lower]]
    var upper = lower + 1
    while upper < values.size and values[sorted_rows[upper]] == value {
      invariant every i in lower..upper { values[sorted_rows[i]] == value }

      upper += 1
    }

    spec before = ranks
    for at in lower..upper {
      invariant every i in 0..lower { ranks[sorted_rows[i]] == before[sorted_rows[i]] }
      invariant every i in lower..at { ranks[sorted_rows[i]] == (lower + upper) / 2 }

      ranks[sorted_rows[at]] = (lower + upper) / 2
    }

    lower = upper
  }

  ranks
}

// This is `sorted_indexes`, but much faster on a long list of numbers.
fn rows_by_value<T: Ordered + Copy>(values: [T]) -> List<Int> {
  proved require every value in values { value == value }
  claim result.size == values.size and every row in result { 0 <= row < values.size }
  claim result.all_distinct(row => row) and every row in 0..values.size { result.has(row) }
  claim every i, later in result {
    every j in 0..i { not values[later] < values[result[j]] }
  }

  var pairs = List.filled_by(values.size, row => (copy values[row], row))
  pairs.sort_by(pair => pair.0)
  pairs.map(pair => pair.1)
}
