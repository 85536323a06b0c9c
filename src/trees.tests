import ./scales { Scale }
import ./tables { Column, Table, Value }

type Digit = Int where 0 <= it <= 9

// A tree never looks at a column's scale.
fn categories(ranks: [Size]) -> RankedColumn {
  RankedColumn { kind: :category, ranks, scale: Scale.of_categories(Map()) }
}

fn Tree.depth(self, at: Size = 0) -> Int {
  :branch(_, _, yes, no) = @nodes[at] else return 0
  1 + max(@depth(yes), @depth(no))
}

// Makes four columns, which alternate between numbers and categories.
fn ranked(rows: [[Digit; 4]]) -> List<RankedColumn> {
  source = Table.new(
    List.filled_by(4, at => Column {
      name: "{at}",
      kind: if at % 2 == 0 { :number } else { :category },
    }),
    rows.map(row => List.filled_by(4, at => {
      if at % 2 == 0 { Value.number(F64(row[at])) } else { Value.category("{row[at]}") }
    })),
  )

  List.filled_by(4, at => ranks.rank_column(source, at))
}

test "a leaf holds exactly the source rows that its questions lead to, within the limits" (
  rows: List<[Digit; 4]>,
  spare: Digit,
  max_depth: Digit,
) {
  columns = ranked(rows)
  min_leaf = 1 + spare / 2
  for target in 2..4 {
    tree = grow(columns, [0, 1], target, TreeLimits { min_leaf, max_depth })
    reached =
      List.filled_by(rows.size, row => tree.matching_rows(columns.map(column => column.ranks[row])))
    for row, leaf in reached {
      expect leaf.has(row) and leaf.size == reached.count(other => other == leaf)
      expect leaf.size >= min(min_leaf, rows.size)
    }

    expect tree.depth() <= max_depth
    expect tree.leaf_sizes().sum(size => Int(size)) == rows.size
  }
}

test "a relationship is found even if neither column shows it alone" {
  columns = [categories([0, 0, 1, 1]), categories([0, 1, 0, 1]), categories([0, 1, 1, 0])]
  expect grow(columns, [0, 1], 2, TreeLimits { min_leaf: 1 }).leaf_sizes() == [1, 1, 1, 1]
}

test "six questions tell 64 countries apart by their 256 towns" {
  towns = List.filled_by(1024, row => Size(row % 256))
  countries = towns.map(town => Size(town * 37 % 64))
  tree = grow([categories(towns), categories(countries)], [0], 1, TreeLimits {})
  expect tree.depth() == 6
  for row, town in towns {
    expect tree.matching_rows([town]).all(other => countries[other] == countries[row])
  }
}

test "a category that a question never saw goes with the majority" {
  columns = [categories([0, 0, 0, 1]), categories(each([0, 0, 0, 1], [1, 1, 1, 0]))]
  expect grow(columns, [0], 1, TreeLimits { min_leaf: 1 }).matching_rows([2]) == [0, 1, 2]
}

test "growing stops when nothing is left to split, however deep it may go" {
  expect grow([categories([0, 1])], [], 0, TreeLimits { max_depth: 1 << 50 }).leaf_sizes() == [2]
}
