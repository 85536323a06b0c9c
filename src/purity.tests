type Rank = Int where 0 <= it < 5

test "numbers are scored by their squared error" (drawn: List<Rank>) {
  ranks = drawn.map(rank => Size(rank))
  var scorer = Scorer.new(:number, ranks.size + 5)
  for size, purity in scorer.running_purity(ranks) {
    side = ranks[..size].map(rank => F64(rank))
    mean = side.sum() / F64(size)
    expect purity.is_near(side.sum(x => x * x) - side.sum(x => (x - mean).powi(2)), 1e-6)
  }
}

test "categories are scored by their entropy, whatever was scored before" (drawn: List<Rank>) {
  ranks = drawn.map(rank => Size(rank))
  var scorer = Scorer.new(:category, ranks.size + 5)
  _ = scorer.running_purity([0, 1, 1, 4])
  for size, purity in scorer.running_purity(ranks) {
    side = ranks[..size]
    shares = side.map(rank => F64(side.count(other => other == rank)) / F64(size))
    expect purity.is_near(shares.sum(share => share.ln()), 1e-6)
  }
}
