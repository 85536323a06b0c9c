// A set of rows, for spotting a copy without reading the whole source.

import ./tables { Value }

// A float can't be a key, so its bits stand for it.
type CellKey = number(u64) | category(Text)

pub type RowSet { keys: Set<List<CellKey>> }

pub fn RowSet.new(rows: [List<Value>]) -> RowSet {
  claim every row in rows { result.contains(row) }
  claim if rows.is_empty() { result.is_empty() }

  var keys = Set<List<CellKey>>()
  for row in rows { keys.put(row.map(value => key_of(value))) }

  RowSet { keys }
}

pub fn RowSet.has(self, row: [Value]) -> Bool {
  claim result == @contains(row)

  @keys.has(row.map(value => key_of(value)))
}

fn key_of(value: Value) -> CellKey {
  match value {
    :number(number) => :number(if number == 0.0 { 0 } else { number.bits() })  // -0 equals 0.
    :category(category) => :category(category)
  }
}

pub spec fn RowSet.contains(self, row: [Value]) -> Bool {
  @keys.has(row.map(value => key_of(value)))
}

pub spec fn RowSet.is_empty(self) -> Bool { @keys.is_empty() }
