// How a cut is judged, which is by how well it divides the column that's being learned.

part of splits

// Each case has an item for each of the rows that are being split.
type Measure =
  // How far apart the cut sets its sides' mean ranks. `error` is the ranks' squared error.
  | means(ranks: List<Size>, error: F64)
  // How well it keeps bands of numbers apart.
  | bands(Classes)
  // How well it keeps categories apart.
  | categories(Classes)

spec fn Measure.has_rows(self, row_count: Int) -> Bool {
  match self {
    :means(ranks, _) => ranks.size == row_count
    :bands(classed) | :categories(classed) => classed.of_rows.size == row_count
      and every class in classed.of_rows { class < classed.count }
  }
}

// Means show a slight trend best, but can't see a group that lies on both sides of another. So
// numbers are judged in both ways.
fn measures_for(kind: Kind, take ranks: List<Size>) -> List<Measure> {
  claim every measure in result { measure.has_rows(old ranks.size) }
  claim never panics

  (classed, error) = (classes.classify(kind, ranks), purity.squared_error(ranks))
  match kind {
    :number => [:means(ranks, error), :bands(classed)]
    :category => [:categories(classed)]
  }
}

// Returns the groups' indexes, in an order where those that this measure finds alike are together.
fn Measure.order_of(self, groups: [[Point]]) -> List<Int> {
  proved require any row_count: Size { @has_rows(row_count) and are_indexed(groups, row_count) }
  claim is_permutation(result, range_list(0, groups.size))
  claim never panics

  match self {
    :means(ranks, _) => order_by_means(groups, ranks)
    :bands(classed) | :categories(classed) =>
      order_by_classes(groups, classed.of_rows, classed.count)
  }
}

// Returns at index n the gain from cutting off the first n points.
fn Measure.gains(self, points: [Point], scorer: Scorer) -> List<F64> {
  proved require @has_rows(points.size) and points.size <= scorer.row_count()
  proved require every point in points { point.index < points.size }
  claim result.size == points.size
  claim never panics

  match self {
    :means(ranks, _) => purity.gains_by_means(points.map(point => ranks[point.index]))
    :bands(classed) | :categories(classed) =>
      scorer.gains_by_classes(points.map(point => classed.of_rows[point.index]), classed.count)
  }
}

// Turns a gain into a figure that can be compared with another measure's. There's a
// `category_count` if the cut is of categories, which were put in the order that suited it.
fn Measure.merit(self, gain: F64, category_count: Size?) -> F64 {
  match self {
    :means(ranks, error) => purity.as_likelihood(gain, error, ranks.size)
    :bands(classed) => gain - purity.allowance(classed.count, category_count)
    :categories(_) => gain
  }
}
