// Finds a rank for a value that no donor had, so that later trees can ask about it.

import ./nearest
import ./ranks { RankedColumn }
import ./tables { Table, Value }

// Only the fields for one kind of value are filled in. An empty scale has no rank for anything.
pub type Scale {
  ascending: List<F64> = [],
  // There's one for each of those numbers.
  number_ranks: List<Size> = [],
  category_ranks: Map<Text, Size> = Map(),
} where number_ranks.size == ascending.size

// Whether it gives each source row's value its own rank, and has a rank for just those values that
// the column can hold.
pub spec fn Scale.is_for(self, source: Table, position: Int, ranks: [Size]) -> Bool {
  0 <= position < source.columns.size
    and ranks.size == source.rows.size
    and (every at, own in source.rows { @rank(own[position]) == ranks[at] })
    and @has_numbers() == (source.columns[position].kind == :number)
    and every category: Text {
      @category_ranks.has(category) == source.can_hold(position, :category(category))
    }
}

pub spec fn Scale.has_numbers(self) -> Bool { @ascending.size > 0 }

pub fn Scale.empty() -> Scale { Scale {} }

pub fn Scale.of_column(source: Table, position: Size, column: RankedColumn) -> Scale {
  proved require source.rows.size > 0 and column.stands_for(source, position)
  claim result.is_for(source, position, column.ranks)
  claim never panics

  match source.columns[position].kind {
    :number => Scale.of_numbers(source.numbers(position), column.ranks)
    :category => Scale.of_categories(source.categories(position), column.ranks)
  }
}

pub fn Scale.of_numbers(numbers: [F64], ranks: [Size]) -> Scale {
  proved require ranks.size == numbers.size and every number in numbers { number.is_finite() }
  proved require every i, a in numbers {
    every j, b in numbers { a != b or ranks[i] == ranks[j] }
  }

  claim result.has_numbers() == (numbers.size > 0) and result.category_ranks.is_empty()
  claim every at, number in numbers { result.rank(:number(number)) == ranks[at] }
  claim never panics

  rows = numbers.sorted_indexes((a, b) => a < b)
  ascending = rows.map(row => numbers[row])
  number_ranks = rows.map(row => ranks[row])
  prove nearest.is_ascending(ascending)
  Scale { ascending, number_ranks }
}

fn Scale.of_categories(categories: [Str], ranks: [Size]) -> Scale {
  proved require ranks.size == categories.size
  proved require every i, a in categories {
    every j, b in categories { a != b or ranks[i] == ranks[j] }
  }

  claim not result.has_numbers()
  claim every at, category in categories { result.category_ranks.get(category) == ranks[at] }
  claim every category: Text {
    result.category_ranks.has(category) == any own in categories { own == category }
  }

  var category_ranks = Map<Text, Size>()
  for row, category in categories { category_ranks[category] = ranks[row] }

  Scale { category_ranks }
}

// A number that the source lacks has the rank of the nearest. Returns none for a number that isn't
// finite, a value of the wrong kind, or a category that the source lacks.
pub fn Scale.rank(self, value: Value) -> Size? {
  claim never panics
  claim terminates

  match value {
    :number(number) => {
      if @ascending.is_empty() or not number.is_finite() { return none }
      @number_ranks[nearest.index_in(@ascending, number)]
    }
    :category(category) => copy try @category_ranks.get(category)
  }
}
