import /tests/samples { table_of }

expect rank_numbers([1e300, -4.0, 2.5]).ranks == [2, 0, 1]
expect rank_numbers([0.0, -0.0, 0.0, 1.0]).ranks == [1, 1, 1, 3]

test "a category is ranked by the first row that has it" {
  sizes = table_of(["size"], [[:category("small")], [:category("large")], [:category("small")]])
  ranked = rank_column(sizes, 0)
  expect ranked.kind == :category and ranked.ranks == [0, 1, 0]
}

test "ranks are in the same order as their values" (values: List<u8>) {
  ranks = rank_numbers(values.map(value => F64(value))).ranks
  for i, a in values {
    expect ranks[i] < values.size
    for j, b in values { expect (a < b) == (ranks[i] < ranks[j]) }
  }
}
