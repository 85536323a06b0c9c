test "no item is nearer than the one that's found" (first: i8, others: List<i8>, wanted: i16) {
  ascending = (others + [first]).map(item => F64(item)).sorted()
  number = F64(wanted % 600) / 4.0
  found = ascending[index_in(ascending, number)]
  expect ascending.all(item => (item - number).abs() >= (found - number).abs())
}

test "a distance that overflows is the longer one" {
  ascending = [-F64.max_value(), F64.max_value()]
  expect index_in(ascending, 1e308) == 1 and index_in(ascending, -1e308) == 0
}
