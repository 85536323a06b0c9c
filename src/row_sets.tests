type Pick = Int where 0 <= it < 7

const values: List<Value> = [
  :number(0.0),
  :number(-0.0),
  :number(1.0),
  :number(-1.0),
  :category(""),
  :category("1"),
  :category("11"),
]

fn row_of(picks: [Pick]) -> List<Value> { picks.map(pick => values[pick]) }

test "it agrees with searching a list" (picked: List<[Pick; 2]>, sought: [Pick; 2]) {
  rows = picked.map(picks => row_of(picks))
  expect RowSet.new(rows).has(row_of(sought)) == rows.has(row_of(sought))
}

expect RowSet.new([[:number(0.0)]]).has([:number(-0.0)])
