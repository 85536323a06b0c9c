import /tests/samples { numbers }

// The ends are 1, 5 and 2 after their starts.
fn spans() -> Features {
  source = numbers(["start", "end", "fee"], [[0.0, 1.0, 9.0], [10.0, 15.0, 9.0], [20.0, 22.0, 9.0]])
  Features.new(source, [:undeclared, :gap(0), :undeclared])
}

test "only a gap column has a second feature, which is the one that its tree learns" {
  expect spans().ranked.map(feature => feature.ranks)
    == [[0, 1, 2], [0, 1, 2], [1, 1, 1], [0, 2, 1]]
  expect spans().learned_for(1) == 3 and spans().learned_for(2) == 2
  expect spans().of_columns([1, 0]) == [1, 0, 3] and spans().of_columns([0]) == [0]
}

test "a new value in a gap column is ranked with the gap that it gives" {
  row: List<Value> = [:number(10.0), :number(0.0), :number(0.0)]
  var row_ranks = List.filled(4, Size(0))
  expect spans().rank_cell(1, :number(14.0), row, edit row_ranks) and row_ranks == [0, 1, 0, 2]
  expect not spans().rank_cell(1, :number(F64.infinity()), row, edit row_ranks)
}
