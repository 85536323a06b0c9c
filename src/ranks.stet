// The trees see each value as its rank in its column. So a column's unit doesn't matter, and one
// huge outlier can't take over a tree or overflow its sums.

import ./nearest
import ./scales { Scale }
import ./tables { Kind, Table, Value }

pub data RankedColumn {
  kind: Kind,
  // There's a rank for each row. A category's is the first row that has it, so that nothing that's
  // learned can depend on its spelling.
  ranks: List<Size>,
  // This gives the same ranks by value, for a drawn value that isn't a donor's own.
  scale: Scale,
}

// Whether there's a rank for each of this many rows, and each is below that number.
pub spec fn RankedColumn.has_rows(self, row_count: Int) -> Bool {
  @ranks.size == row_count and every rank in @ranks { rank < row_count }
}

// Whether two rows have the same rank exactly when their values are equal, and a lower number has
// a lower rank.
pub spec fn RankedColumn.stands_for(self, source: Table, position: Int) -> Bool {
  0 <= position < source.columns.size
    and @kind == source.columns[position].kind
    and @has_rows(source.rows.size)
    and every i, first in source.rows {
      every j, second in source.rows {
        (@ranks[i] == @ranks[j]) == (first[position] == second[position])
          and if first[position] is :number(a) and second[position] is :number(b) {
            (@ranks[i] < @ranks[j]) == (a < b)
          }
      }
    }
}

pub fn rank_column(source: Table, position: Size) -> RankedColumn {
  require position < source.columns.size
  claim result.stands_for(source, position)
  claim if source.rows.size > 0 { result.scale.is_for(source, position, result.ranks) }
  claim never panics

  match source.columns[position].kind {
    :number => rank_numbers(source.numbers(position))
    :category => rank_categories(source.categories(position))
  }
}

pub fn rank_numbers(numbers: [F64]) -> RankedColumn {
  proved require every number in numbers { number.is_finite() }
  claim result.kind == :number and result.has_rows(numbers.size)
  claim every i, a in numbers {
    every j, b in numbers { (result.ranks[i] < result.ranks[j]) == (a < b) }
  }

  claim result.scale.has_numbers() == (numbers.size > 0) and result.scale.has_no_categories()
  claim every row, number in numbers { result.scale.rank(:number(number)) == result.ranks[row] }
  claim never panics

  rows = rows_by_value(numbers)
  ascending = rows.map(row => numbers[row])
  middles = middle_ranks(ascending)
  var ranks = List.filled(numbers.size, Size(0))
  for at, row in rows {
    invariant every done in 0..at { ranks[rows[done]] == middles[done] }

    ranks[row] = middles[at]
  }

  RankedColumn { kind: :number, ranks, scale: Scale.of_numbers(ascending, middles) }
}

fn rank_categories(categories: [Str]) -> RankedColumn {
  claim result.kind == :category and result.ranks.size == categories.size
  claim every row, first in result.ranks { categories.find(categories[row]) == first }
  claim not result.scale.has_numbers()
  claim every name: Text { result.scale.rank(:category(name)) == categories.find(name) }

  var firsts = Map<Text, Size>(), ranks = List<Size>()
  for row, category in categories {
    invariant ranks.size == row
    invariant every name: Text { firsts.get(name) == categories[..row].find(name) }

    ranks.push(firsts.get_or_insert(category, row))
  }

  RankedColumn { kind: :category, ranks, scale: Scale.of_categories(firsts) }
}

// Equal numbers share the middle of their places.
fn middle_ranks(ascending: [F64]) -> List<Size> {
  proved require nearest.is_ascending(ascending)
  claim result.size == ascending.size and every rank in result { rank < ascending.size }
  claim every i, a in ascending {
    every j, b in ascending { (result[i] < result[j]) == (a < b) }
  }

  var ranks = List.filled(ascending.size, Size(0)), lower = 0
  while lower < ascending.size {
    invariant every i in 0..lower { ranks[i] < lower }
    invariant every i in 0..lower {
      every j in lower..ascending.size { ascending[i] < ascending[j] }
    }

    // The ranks so far are in the same order as their numbers.
    invariant every i in 0..lower {
      every j in 0..lower { (ranks[i] < ranks[j]) == (ascending[i] < ascending[j]) }
    }

    var upper = lower + 1
    while upper < ascending.size and ascending[upper] == ascending[lower] {
      invariant every i in lower..upper { ascending[i] == ascending[lower] }

      upper += 1
    }

    for at in lower..upper { ranks[at] = (lower + upper) / 2 }

    lower = upper
  }

  ranks
}

// This is `sorted_indexes`, but much faster on a long list.
fn rows_by_value(numbers: [F64]) -> List<Int> {
  proved require every number in numbers { not number.is_nan() }
  claim result.size == numbers.size and every row in result { 0 <= row < numbers.size }
  claim result.all_distinct(row => row) and every row in 0..numbers.size { result.has(row) }
  claim every i, later in result {
    every j in 0..i { not numbers[later] < numbers[result[j]] }
  }

  var pairs = List.filled_by(numbers.size, row => (numbers[row], row))
  pairs.sort_by(pair => pair.0)
  pairs.map(pair => pair.1)
}
