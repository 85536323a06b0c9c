// Measures how much more alike a cut leaves the rows on each side, in the column that's being
// learned. Both measures take the rows in order, and give at index n the gain from cutting off the
// first n.

// The gain is the fall in the ranks' squared error.
pub fn gains_by_means(ranks: [Size]) -> List<F64> {
  claim result.size == ranks.size
  claim never panics

  (size, total) = (F64(ranks.size), ranks.sum(rank => F64(rank)))
  var gains = List.filled(ranks.size, 0.0), sum = 0.0
  for at in 1..ranks.size {
    sum += F64(ranks[at - 1])
    lead = sum * size - F64(at) * total
    gains[at] = lead * lead / (size * F64(at) * F64(ranks.size - at))
  }

  gains
}

// One scorer serves a whole tree, so that each logarithm is worked out once.
pub type Scorer { n_log_n: List<F64> }

pub spec fn Scorer.row_count(self) -> Int { @n_log_n.size - 1 }

pub fn Scorer.new(row_count: Size) -> Scorer {
  claim result.row_count() == row_count

  Scorer {
    n_log_n: List.filled_by(row_count + 1, n => if n == 0 { 0.0 } else { F64(n) * F64(n).ln() }),
  }
}

// The gain is the fall in entropy, times the number of rows. Entropy likes to halve a large set of
// classes, where Gini impurity would peel them off one at a time and run out of depth.
pub fn Scorer.gains_by_classes(self, classes: [Size], class_count: Size) -> List<F64> {
  proved require classes.size <= @row_count() and every class in classes { class < class_count }
  claim result.size == classes.size
  claim never panics

  var before = List.filled(class_count, Size(0)), after = List.filled(class_count, Size(0))
  for at, class in classes {
    invariant every other, count in after { count == classes[..at].count(own => own == other) }

    after[class] += 1
  }

  size = classes.size
  var gains = List.filled(size, 0.0), sum = @n_log_n[size]
  for at, class in classes {
    invariant every other, count in after { count == classes[at..].count(own => own == other) }
    invariant every count in before { count <= at }

    gains[at] = sum - @n_log_n[at] - @n_log_n[size - at]
    (left, right) = (before[class], after[class])
    sum += (@n_log_n[left + 1] - @n_log_n[left]) - (@n_log_n[right] - @n_log_n[right - 1])
    before[class] = left + 1
    after[class] = right - 1
  }

  gains
}

// How far the ranks are from their mean, which is the most that a cut could gain by means.
pub fn squared_error(ranks: [Size]) -> F64 {
  mean = ranks.sum(rank => F64(rank)) / F64(ranks.size)
  ranks.sum(rank => (F64(rank) - mean).powi(2))
}

// Turns a gain by means into one in log-likelihood, which is what a gain by classes is.
pub fn as_likelihood(gain: F64, error: F64, row_count: Size) -> F64 {
  -F64(row_count) / 2.0 * max(1.0 - gain / error, 0.0).ln()
}

// Allows for what a cut gains by chance when it's judged by bands and not by means, which is more
// if it was free to order many categories.
pub fn allowance(band_count: Size, category_count: Size?) -> F64 {
  spare_bands = F64(band_count) - 1.0
  categories = category_count else return spare_bands
  spare_bands + (spare_bands * (F64(categories) - 1.0)).sqrt()
}
