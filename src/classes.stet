// Sorts some rows into classes by the column that's being learned. A good question is one that
// keeps the classes apart.

import ./tables { Kind }

// More bands see narrower groups, but let an unrelated column gain more by chance. Each node bands
// its own rows, so a deeper one still sees finer detail.
const max_bands = 32

// There's a class for each row. They're numbered from 0 with none skipped, lowest ranks first.
pub data Classes { of_rows: List<Size>, count: Size }

// Each category is a class. Numbers are put in bands that have about equal shares of the rows.
pub fn classify(kind: Kind, ranks: [Size]) -> Classes {
  claim result.of_rows.size == ranks.size and result.count <= ranks.size
  claim every class in result.of_rows { class < result.count }
  claim never panics

  var ascending = copy ranks
  ascending.sort()
  starts = match kind {
    :number => band_starts(ascending)
    :category => {
      ascending.dedup()
      ascending
    }
  }

  Classes {
    of_rows: ranks.map(rank => starts[1..].partition_point(start => start <= rank)),
    count: starts.size,
  }
}

// Returns the lowest rank of each band that has any.
fn band_starts(ascending: [Size]) -> List<Size> {
  claim min(1, ascending.size) <= result.size <= ascending.size

  band_count = min(max_bands, 2 * ascending.size.isqrt())
  var starts = List<Size>(), lower = 0, next_band = 0
  for at, rank in ascending {
    if ascending.get(at + 1) == rank { continue }

    // Equal numbers go by the middle of their run, so that a common one doesn't hide a rare one.
    middle = (lower + at + 1) * band_count
    if middle >= next_band * 2 * ascending.size {
      starts.push(rank)
      next_band = middle / (2 * ascending.size) + 1
    }

    lower = at + 1
  }

  starts
}
