// Compares how each two columns go together. Shuffling keeps every column's own distribution, so
// only this can tell a good draw from nonsense.

import ./nearest
import ./tables { Table }

// Numbers are counted in this many bands, which have about equal shares of the source.
const band_count = 5

pub data PairComparison {
  first: Text,
  second: Text,
  // The total variation distance between the pair's joint distributions in the two tables, from 0
  // for the same to 1 for nothing in common.
  distance: F64,
  // What the distance would be if the two columns were independent. It measures how strong their
  // relationship is, so a distance far below this one means that it was kept.
  distance_if_shuffled: F64,
}

// A column of both tables, with each value replaced by the index of its band or category.
data Grouped { source: List<Size>, drawn: List<Size> }

pub fn compare_pairs(source: Table, drawn: Table) -> List<PairComparison> {
  require source.columns == drawn.columns, source.rows.size > 0, drawn.rows.size > 0
  proved require drawn.is_drawn_from(source)
  claim never panics

  columns = source.columns
  var grouped = List<Grouped>()
  for at, column in columns {
    invariant grouped.size == at and every done in grouped {
      done.source.size == source.rows.size and done.drawn.size == drawn.rows.size
    }

    grouped.push(match column.kind {
      :number => group_numbers(source.numbers(at), drawn.numbers(at))
      :category => group_categories(source.categories(at), drawn.categories(at))
    })
  }

  var pairs = List<PairComparison>()
  for i in 0..columns.size {
    for j in i + 1..columns.size {
      (distance, distance_if_shuffled) = distances(grouped[i], grouped[j])
      pairs.push(PairComparison {
        first: columns[i].name,
        second: columns[j].name,
        distance,
        distance_if_shuffled,
      })
    }
  }

  pairs
}

fn group_numbers(source: [F64], drawn: [F64]) -> Grouped {
  proved require source.size > 0

  ascending = source.sorted()
  Grouped {
    source: source.map(number => band_of(number, ascending)),
    drawn: drawn.map(number => band_of(number, ascending)),
  }
}

// Equal numbers go by the middle of their run, so that a common one doesn't hide its rare
// neighbors. One that the source lacks goes with the nearest, since it could otherwise fall in a
// band that has none of the source.
fn band_of(number: F64, ascending: [F64]) -> Size {
  proved require ascending.size > 0

  var run_start = ascending.partition_point(other => other < number)
  var run_end = ascending.partition_point(other => other <= number)
  if run_start == run_end {
    own = ascending[nearest.index_in(ascending, number)]
    run_start = ascending.partition_point(other => other < own)
    run_end = ascending.partition_point(other => other <= own)
  }

  (run_start + run_end) * band_count / (2 * ascending.size)
}

fn group_categories(source: [Str], drawn: [Str]) -> Grouped {
  proved require every category in drawn {
    any own in source { own == category }
  }

  var known = Set<Text>()
  for category in source { known.add(category) }

  Grouped {
    source: source.map(category => index_of(category, known)),
    drawn: drawn.map(category => index_of(category, known)),
  }
}

fn index_of(category: Str, known: Set<Text>) -> Size {
  proved require known.has(category)

  known.position(category) else panic("every category occurs in the source")
}

// Returns the source's distance from the drawn rows, and from independent columns. Shares add up to
// 1, so it's enough to total what each lacks of the combinations that the source has. The totals
// are in source rows, because rounded shares could add up to more than 1.
fn distances(first: Grouped, second: Grouped) -> (F64, F64) {
  proved require first.source.size == second.source.size and first.drawn.size == second.drawn.size

  (source_size, drawn_size) = (F64(first.source.size), F64(first.drawn.size))
  (first_counts, second_counts) = (counts(first.source), counts(second.source))
  drawn_counts = joint_counts(first.drawn, second.drawn)

  var from_drawn = 0.0, from_shuffled = 0.0
  for (a, b), count in joint_counts(first.source, second.source) {
    from_drawn += max(0.0, count - (drawn_counts.get((a, b)) else 0.0) * source_size / drawn_size)
    from_shuffled += max(0.0, count - first_counts[a] * second_counts[b] / source_size)
  }

  (from_drawn / source_size, from_shuffled / source_size)
}

fn counts(groups: [Size]) -> Map<Size, F64> {
  claim every group in groups { result.has(group) }

  var totals = Map<Size, F64>()
  for at, group in groups {
    invariant every seen in groups[..at] { totals.has(seen) }

    totals.get_or_insert(group, 0.0) += 1.0
  }

  totals
}

fn joint_counts(first: [Size], second: [Size]) -> Map<(Size, Size), F64> {
  proved require first.size == second.size
  claim every pair, _ in result { first.has(pair.0) and second.has(pair.1) }

  var totals = Map<(Size, Size), F64>()
  for row, group in first {
    invariant every pair, _ in totals { first.has(pair.0) and second.has(pair.1) }

    totals.get_or_insert((group, second[row]), 0.0) += 1.0
  }

  totals
}
