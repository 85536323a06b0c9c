test "each category is a class, in the order of their ranks" (drawn: List<u8>) {
  ranks = drawn.map(rank => Size(rank))
  different = Set.of(ranks.sorted()).keys()
  classes = classify(:category, ranks)
  expect classes.count == different.size
  expect classes.of_rows.map(class => different[class]) == ranks
}

test "numbers are put in bands with equal shares, and few rows get fewer bands" {
  (size, count) = each((16, 8), (3200, 32))
  classes = classify(:number, List.filled_by(size, row => Size((size - row).pow(2))))
  expect classes.count == count
  for row, class in classes.of_rows.reversed() { expect class == row * count / size }
}

test "a rare number between two common ones has a band of its own" {
  classes = classify(:number, List.filled(500, Size(0)) + [1] + List.filled(300, Size(2)))
  expect classes.count == 3 and classes.of_rows[499..502] == [0, 1, 2]
}
