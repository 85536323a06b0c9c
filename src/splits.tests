import ./scales { Scale }

// Splitting never looks at a column's scale.
fn numbers(ranks: [Size]) -> RankedColumn {
  RankedColumn { kind: :number, ranks, scale: Scale.of_numbers([], []) }
}

fn categories(ranks: [Size]) -> RankedColumn { RankedColumn { ..numbers(ranks), kind: :category } }

// Splits all the rows, to learn the last column from the others.
fn split_of(columns: [RankedColumn], min_leaf: Size) -> Split? {
  target = columns.size - 1
  row_count = columns[target].ranks.size
  scorer = Scorer.new(row_count)
  earlier = List.filled_by(target, at => Size(at))
  best_split(columns, earlier, target, List.filled_by(row_count, at => Size(at)), min_leaf, scorer)
}

test "the column that explains the target is chosen, and cut in the middle of its gap" {
  columns = [numbers([0, 1, 0, 1, 0, 1]), numbers([0, 1, 5, 5, 5, 5]), numbers([0, 1, 4, 5, 5, 4])]
  expect split_of(columns, 1)
    == Split { column: 1, question: :at_most(3), yes: [0, 1], no: [2, 3, 4, 5] }
}

test "the best cut gives way to the minimum size" {
  columns = [numbers([0, 1, 2, 3, 4, 5]), categories([0, 3, 3, 3, 3, 3])]
  expect split_of(columns, 1)?.yes == [0]
  expect split_of(columns, 2)?.yes == [0, 1]
  expect split_of(columns, 3)?.yes == [0, 1, 2]
  expect split_of(columns, 4) is none
}

test "categories that behave alike go together, and the smaller side is named" {
  columns = [categories([0, 1, 2, 3, 4]), categories(each([4, 1, 4, 1, 4], [1, 4, 1, 4, 1]))]
  expect split_of(columns, 1)
    == Split { column: 0, question: :among(Set.of([1, 3])), yes: [1, 3], no: [0, 2, 4] }
}

test "rows that give the same answer are never parted" {
  expect split_of([numbers([1, 1, 1, 3]), numbers([0, 1, 2, 3])], 2) is none
}

test "rows that agree on the target aren't split" {
  expect split_of([numbers([0, 1, 2, 3]), numbers([2, 2, 2, 2])], 1) is none
}

test "of cuts that are equally good, the most even is made" {
  columns = [numbers([1, 1, 3, 3, 5, 5, 7, 7]), numbers([2, 6, 2, 6, 2, 6, 2, 6])]
  expect split_of(columns, 1)?.yes == [0, 1, 2, 3]
}
