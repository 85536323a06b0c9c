// A set of rows, for spotting a copy without reading the whole source.

import ./tables { Value }

// A float can't be a key, so its bits stand for it.
type CellKey = number(u64) | category(Text)

pub type RowSet { keys: Set<List<CellKey>> }

pub fn RowSet.new(rows: [List<Value>]) -> RowSet {
  claim result.is_made_of(rows)

  var keys = Set<List<CellKey>>()
  for at, row in rows {
    invariant every own in rows[..at] { keys.has(own.map(value => key_of(value))) }

    keys.put(row.map(value => key_of(value)))
  }

  RowSet { keys }
}

pub fn RowSet.has(self, row: [Value]) -> Bool {
  claim result == @contains(row)

  @keys.has(row.map(value => key_of(value)))
}

fn key_of(value: Value) -> CellKey {
  match value {
    :number(number) => :number(if number == 0.0 { 0 } else { number.bits() })  // -0 equals 0.
    :category(category) => :category(category)
  }
}

pub spec fn RowSet.contains(self, row: [Value]) -> Bool {
  @keys.has(row.map(value => key_of(value)))
}

pub spec fn RowSet.is_made_of(self, rows: [List<Value>]) -> Bool {
  (every row in rows { @contains(row) }) and every key in @keys {
    any row in rows { key == row.map(value => key_of(value)) }
  }
}

// Searching the set gives the same answer as comparing the row with each one that it was made of.
pub proof fn agrees_with_search(set: RowSet, rows: [List<Value>], row: [Value]) {
  require set.is_made_of(rows) and every value in row { value == value }  // There's no NaN.
  claim set.contains(row) == any own in rows { tables.are_equal(row, own) }
}
