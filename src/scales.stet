// Finds a rank for a value that no donor had, so that later trees can ask about it.

import ./nearest
import ./tables { Table, Value }

// Only the fields for one kind of value are filled in. An empty scale has no rank for anything.
pub type Scale {
  ascending: List<F64> = [],
  // There's one for each of those numbers.
  number_ranks: List<Size> = [],
  category_ranks: Map<Text, Size> = Map(),
}
  claim @number_ranks.size == @ascending.size

pub fn Scale.empty() -> Scale { Scale {} }

// There's a rank for each of the source's rows.
pub fn Scale.of_column(source: Table, position: Size, ranks: [Size]) -> Scale {
  proved require position < source.columns.size and ranks.size == source.rows.size

  match source.columns[position].kind {
    :number => Scale.of_numbers(source.numbers(position), ranks)
    :category => Scale.of_categories(source.categories(position), ranks)
  }
}

pub fn Scale.of_numbers(numbers: [F64], ranks: [Size]) -> Scale {
  proved require ranks.size == numbers.size

  rows = numbers.sorted_indexes((a, b) => a < b)
  Scale { ascending: rows.map(row => numbers[row]), number_ranks: rows.map(row => ranks[row]) }
}

fn Scale.of_categories(categories: [Str], ranks: [Size]) -> Scale {
  proved require ranks.size == categories.size

  var category_ranks = Map<Text, Size>()
  for row, category in categories { category_ranks[category] = ranks[row] }

  Scale { category_ranks }
}

// A number that the source lacks has the rank of the nearest. Returns none for a number that isn't
// finite, a value of the wrong kind, or a category that the source lacks.
pub fn Scale.rank(self, value: Value) -> Size? {
  claim never panics
  claim terminates

  match value {
    :number(number) => {
      if @ascending.is_empty() or not number.is_finite() { return none }
      @number_ranks[nearest.index_in(@ascending, number)]
    }
    :category(category) => copy try @category_ranks.get(category)
  }
}
