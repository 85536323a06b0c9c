type Rank = Int where 0 <= it < 5

fn error_of(ranks: [Size]) -> F64 {
  mean = ranks.sum(rank => F64(rank)) / F64(ranks.size)
  ranks.sum(rank => (F64(rank) - mean).powi(2))
}

test "a gain by means is the fall in squared error" (drawn: List<Rank>) {
  ranks = drawn.map(rank => Size(rank))
  for at, gain in gains_by_means(ranks) {
    expect gain.is_near(squared_error(ranks) - error_of(ranks[..at]) - error_of(ranks[at..]), 1e-6)
  }
}

fn entropy_of(side: [Size]) -> F64 {
  -side.sum(class => (F64(side.count(other => other == class)) / F64(side.size)).ln())
}

test "a gain by classes is the fall in entropy" (drawn: List<Rank>) {
  classes = drawn.map(class => Size(class))
  for at, gain in Scorer.new(classes.size).gains_by_classes(classes, 5) {
    expected = entropy_of(classes) - entropy_of(classes[..at]) - entropy_of(classes[at..])
    expect gain.is_near(expected, 1e-6)
  }
}

test "halving some ranks is worth as much by means as by classes" {
  ranks = List.filled_by(1000, rank => Size(rank))
  by_means = as_likelihood(gains_by_means(ranks)[500], squared_error(ranks), 1000)
  by_classes = Scorer.new(1000).gains_by_classes(ranks.map(rank => Size(rank / 500)), 2)[500]
  expect by_means.is_near(by_classes, 0.01)
}
