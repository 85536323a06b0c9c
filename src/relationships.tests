type Group = Size where it < 3

test "two columns that always agree are half way from shuffled ones" {
  column = Grouped { source: [0, 1], drawn: [1, 0] }
  expect distances(column, column) == (0.0, 0.5)
  expect distances(column, Grouped { ..column, drawn: [0, 1] }) == (1.0, 0.5)
}

test "numbers fall in five even bands" {
  numbers = List.filled_by(10, at => F64(at * at))
  expect group_numbers(numbers, [81.0, 4.0])
    == Grouped { source: [0, 0, 1, 1, 2, 2, 3, 3, 4, 4], drawn: [4, 1] }
}

test "a rare number on either side of a common one has its own band" {
  expect group_numbers(List.filled(98, 1.0) + [0.0, 2.0], [0.0, 1.0, 2.0]).drawn == [0, 2, 4]
}

test "a number that the source lacks is in the band of the nearest that it has" {
  numbers = List.filled_by(10, at => F64(at))
  expect group_numbers(numbers, [-5.0, 1.4, 1.6, 9.5, 1e300]).drawn == [0, 0, 1, 4, 4]
  expect group_numbers([0.0, 0.0, 10.0, 10.0], [-1.0, 4.0, 6.0, 11.0])
    == Grouped { source: [1, 1, 3, 3], drawn: [1, 1, 3, 3] }
}

expect group_categories(["b", "a", "b"], ["a"]) == Grouped { source: [0, 1, 0], drawn: [1] }

fn share_of(rows: [[Group; 2]], matches: fn([Group; 2]) -> Bool) -> F64 {
  F64(rows.count(row => matches(row))) / F64(rows.size)
}

test "the distances agree with their definition" (
  source: List<[Group; 2]>,
  drawn: List<[Group; 2]>,
) {
  if source.is_empty() or drawn.is_empty() { return }

  var from_drawn = 0.0, from_shuffled = 0.0
  for a in 0..3 {
    for b in 0..3 {
      share = share_of(source, row => row[0] == a and row[1] == b)
      independent = share_of(source, row => row[0] == a) * share_of(source, row => row[1] == b)
      from_drawn += (share - share_of(drawn, row => row[0] == a and row[1] == b)).abs() / 2.0
      from_shuffled += (share - independent).abs() / 2.0
    }
  }

  columns = [0, 1].map(at => Grouped {
    source: source.map(row => Size(row[at])),
    drawn: drawn.map(row => Size(row[at])),
  })

  found = distances(columns[0], columns[1])
  expect found.0.is_near(from_drawn, 1e-12) and found.1.is_near(from_shuffled, 1e-12)
}

test "a distance is exactly 0 for the same shares, and exactly 1 for nothing in common" (
  first: u8,
  others: List<u8>,
) {
  groups = (others + [first]).map(group => Size(group))
  same = Grouped { source: groups, drawn: groups + groups + groups }
  apart = Grouped { source: groups, drawn: same.drawn.map(group => Size(group + 1)) }
  expect distances(same, same).0 == 0.0
  expect distances(same, apart).0 == 1.0
}
