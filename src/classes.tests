test "classes are in the order of their ranks, with none skipped" (drawn: List<u8>) {
  ranks = drawn.map(rank => Size(rank))
  different = Set.of(ranks.sorted()).keys()
  classes = classify(ranks)
  expect classes.count == different.size
  expect classes.of_rows.map(class => different[class]) == ranks
}
