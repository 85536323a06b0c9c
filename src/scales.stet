// Finds a rank for a value that no donor had, so that later trees can ask about it.

import ./nearest
import ./tables { Table, Value }

// Only the fields for one kind of value are filled in.
pub type Scale {
  ascending: List<F64> = [],
  // There's one for each of those numbers.
  number_ranks: List<Size> = [],
  category_ranks: Map<Text, Size> = Map(),
} where number_ranks.size == ascending.size

// Whether it gives each source row's value its own rank, and has a rank for just those values that
// the column can hold.
pub spec fn Scale.is_for(self, source: Table, position: Int, ranks: [Size]) -> Bool {
  0 <= position < source.columns.size
    and ranks.size == source.rows.size
    and (every at, own in source.rows { @rank(own[position]) == ranks[at] })
    and @has_numbers() == (source.columns[position].kind == :number)
    and every category: Text {
      @category_ranks.has(category) == source.can_hold(position, :category(category))
    }
}

pub spec fn Scale.has_numbers(self) -> Bool { @ascending.size > 0 }

pub spec fn Scale.has_no_categories(self) -> Bool { @category_ranks.is_empty() }

pub fn Scale.of_numbers(take ascending: List<F64>, take ranks: List<Size>) -> Scale {
  proved require ranks.size == ascending.size and nearest.is_ascending(ascending)
  proved require every number in ascending { number.is_finite() }
  proved require every i, a in ascending {
    every j, b in ascending { a != b or ranks[i] == ranks[j] }
  }

  claim result.has_numbers() == (old ascending.size > 0) and result.has_no_categories()
  claim every at, number in old ascending { result.rank(:number(number)) == (old ranks)[at] }
  claim never panics

  Scale { ascending, number_ranks: ranks }
}

pub fn Scale.of_categories(take ranks: Map<Text, Size>) -> Scale {
  claim not result.has_numbers()
  claim every category: Text {
    result.rank(:category(category)) == (old ranks).get(category)
  }

  Scale { category_ranks: ranks }
}

// A number that the source lacks has the rank of the nearest. Returns none for a number that isn't
// finite, a value of the wrong kind, or a category that the source lacks.
pub fn Scale.rank(self, value: Value) -> Size? {
  claim never panics
  claim terminates

  match value {
    :number(number) => {
      if @ascending.is_empty() or not number.is_finite() { return none }
      @number_ranks[nearest.index_in(@ascending, number)]
    }
    :category(category) => copy try @category_ranks.get(category)
  }
}
