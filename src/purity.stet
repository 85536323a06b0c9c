// Measures how alike the rows on one side of a split are, in the column that's being learned.

import ./tables { Kind }

// One scorer serves a whole tree, so that a small leaf doesn't pay for lists as long as the table.
pub type Scorer {
  kind: Kind,
  counts: List<Size>,  // This is indexed by rank.
  n_log_n: List<F64>,
}
  claim @n_log_n.size == @counts.size + 1

  // No call leaves counts behind, which would spoil the next one's scores.
  claim every count in @counts { count == 0 }

pub spec fn Scorer.row_count(self) -> Int { @counts.size }

pub fn Scorer.new(kind: Kind, row_count: Size) -> Scorer {
  claim result.row_count() == row_count

  Scorer {
    kind,
    counts: List.filled(row_count, Size(0)),
    n_log_n: List.filled_by(row_count + 1, n => if n == 0 { 0.0 } else { F64(n) * F64(n).ln() }),
  }
}

// Item n of the result is the purity of the first n ranks. It means nothing alone, but of two ways
// to divide the same rows, the better one has the higher sum.
pub fn Scorer.running_purity(edit self, ranks: [Size]) -> List<F64> {
  proved require ranks.size <= @row_count() and every rank in ranks { rank < @row_count() }
  claim result.size == ranks.size + 1 and @row_count() == (old self).row_count()
  claim never panics

  match @kind {
    :number => running_squares(ranks)
    :category => @running_likelihood(ranks)
  }
}

// The squared error around a mean is the sum of the squares, which no split changes, minus this.
fn running_squares(ranks: [Size]) -> List<F64> {
  var purities = List.filled(ranks.size + 1, 0.0), sum = 0.0
  for at, rank in ranks {
    sum += F64(rank)
    purities[at + 1] = sum * sum / F64(at + 1)
  }

  purities
}

// This is minus the entropy, times the number of rows. Entropy likes to halve a large set of
// categories, where Gini impurity would peel them off one at a time and run out of depth.
fn Scorer.running_likelihood(edit self, ranks: [Size]) -> List<F64> {
  proved require ranks.size <= @row_count() and every rank in ranks { rank < @row_count() }

  var purities = List.filled(ranks.size + 1, 0.0), sum = 0.0
  for at, rank in ranks {
    invariant every other, count in @counts { count <= at and (count == 0 or ranks.has(other)) }

    count = @counts[rank]
    sum += @n_log_n[count + 1] - @n_log_n[count]
    @counts[rank] = count + 1
    purities[at + 1] = sum - @n_log_n[at + 1]
  }

  for rank in ranks { @counts[rank] = 0 }

  purities
}
