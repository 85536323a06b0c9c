// Sorts some rows into classes by the column that's being learned. A good question is one that
// keeps the classes apart.

// There's a class for each row. They're numbered from 0 with none skipped, lowest ranks first.
pub data Classes { of_rows: List<Size>, count: Size }

// Each different rank is a class.
pub fn classify(ranks: [Size]) -> Classes {
  claim result.of_rows.size == ranks.size and result.count <= ranks.size
  claim every class in result.of_rows { class < result.count }
  claim never panics

  var ascending = List.filled_by(ranks.size, row => Size(row))
  ascending.sort_by_int(row => ranks[row])

  var of_rows = List.filled(ranks.size, Size(0)), count: Size = 0
  for at, row in ascending {
    if at == 0 or ranks[row] != ranks[ascending[at - 1]] { count += 1 }
    of_rows[row] = count - 1
  }

  Classes { of_rows, count }
}
