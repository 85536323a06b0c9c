// Compares how each two columns go together. Shuffling keeps every column's own distribution, so
// only this can tell a good draw from nonsense.

import ./tables { Table }

// Numbers are counted in this many bands, which have about equal shares of the source.
const band_count = 5

pub data PairComparison {
  first: Text,
  second: Text,
  // The total variation distance between the pair's joint distributions in the two tables, from 0
  // for the same to 1 for nothing in common.
  distance: F64,
  // What the distance would be if the two columns were independent. It measures how strong their
  // relationship is, so a distance far below this one means that it was kept.
  distance_if_shuffled: F64,
}

// A column of both tables, with each value replaced by the index of its band or category.
data Grouped { source: List<Size>, drawn: List<Size> }

// Every value that was drawn has to occur in the source.
pub fn compare_pairs(source: Table, drawn: Table) -> List<PairComparison> {
  require source.columns == drawn.columns, source.rows.size > 0, drawn.rows.size > 0

  columns = source.columns
  grouped = List.filled_by(columns.size, at => match columns[at].kind {
    :number => group_numbers(source.numbers(at), drawn.numbers(at))
    :category => group_categories(source.categories(at), drawn.categories(at))
  })

  var pairs = List<PairComparison>()
  for i in 0..columns.size {
    for j in i + 1..columns.size {
      (distance, distance_if_shuffled) = distances(grouped[i], grouped[j])
      pairs.push(PairComparison {
        first: columns[i].name,
        second: columns[j].name,
        distance,
        distance_if_shuffled,
      })
    }
  }

  pairs
}

fn group_numbers(source: [F64], drawn: [F64]) -> Grouped {
  ascending = source.sorted()
  Grouped {
    source: source.map(number => band_of(number, ascending)),
    drawn: drawn.map(number => band_of(number, ascending)),
  }
}

// Equal numbers go by the middle of their run, so that a common one doesn't hide its rare
// neighbors.
fn band_of(number: F64, ascending: [F64]) -> Size {
  run_start = ascending.partition_point(other => other < number)
  run_end = ascending.partition_point(other => other <= number)
  (run_start + run_end) * band_count / (2 * ascending.size)
}

fn group_categories(source: [Str], drawn: [Str]) -> Grouped {
  var known = Set<Text>()
  for category in source { known.add(category) }

  Grouped {
    source: source.map(category => index_of(category, known)),
    drawn: drawn.map(category => index_of(category, known)),
  }
}

fn index_of(category: Str, known: Set<Text>) -> Size {
  known.position(category) else panic("every category occurs in the source")
}

// Returns the source's distance from the drawn rows, and from independent columns. Shares add up to
// 1, so it's enough to total what each lacks of the combinations that the source has.
fn distances(first: Grouped, second: Grouped) -> (F64, F64) {
  (source_size, drawn_size) = (first.source.size, first.drawn.size)
  first_shares = shares(source_size, row => first.source[row])
  second_shares = shares(source_size, row => second.source[row])
  drawn_shares = shares(drawn_size, row => (first.drawn[row], second.drawn[row]))

  var from_drawn = 0.0, from_shuffled = 0.0
  for (a, b), share in shares(source_size, row => (first.source[row], second.source[row])) {
    from_drawn += max(0.0, share - (drawn_shares.get((a, b)) else 0.0))
    from_shuffled += max(0.0, share - first_shares[a] * second_shares[b])
  }

  (from_drawn, from_shuffled)
}

fn shares<K: Key + Plain>(row_count: Size, key_of: fn(Int) -> K) -> Map<K, F64> {
  var totals = Map<K, F64>()
  for row in 0..row_count { totals.get_or_insert(key_of(row), 0.0) += 1.0 }
  for _, edit total in totals { total /= F64(row_count) }

  totals
}
