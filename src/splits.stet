// Finds the question about an earlier column that best divides some of the source's rows.

import ./purity { Scorer }
import ./ranks { RankedColumn }

// Both cases are in terms of ranks, and not values.
pub type Question = at_most(Size) | among(Set<Size>)

pub fn Question.is_true_of(self, rank: Size) -> Bool {
  match self {
    :at_most(limit) => rank <= limit
    :among(categories) => categories.has(rank)
  }
}

// `yes` and `no` are the indexes of the source rows that give each answer.
pub data Split { column: Size, question: Question, yes: List<Size>, no: List<Size> }

// A source row, with its ranks in the column that's asked about and the one that's being learned.
data Point { row: Size, asked: Size, target: Size }

// Divides the points into the first `at` and the rest.
data Cut { column: Size, points: List<Point>, at: Size, purity: F64 }

// Returns none if the rows already agree on the target, or no cut leaves enough on both sides.
//
// A split that gains nothing is still made, since it may let the next one gain, as when the target
// depends on whether two other columns are equal.
pub fn best_split(
  columns: [RankedColumn],
  earlier: [Size],
  target: Size,
  rows: [Size],
  min_leaf: Size,
  edit scorer: Scorer,
) -> Split? {
  claim if result is some(split) { split.yes.size >= min_leaf and split.no.size >= min_leaf }
  claim if result is some(split) { is_permutation(split.yes + split.no, rows) }

  targets = columns[target].ranks
  if rows.size / 2 < min_leaf or rows.all(row => targets[row] == targets[rows[0]]) { return none }

  var best: Cut? = none
  for column in earlier {
    invariant if best is some(cut) {
      is_permutation(cut.points.map(point => point.row), rows)
        and min_leaf <= cut.at <= rows.size - min_leaf
    }

    points = line_up(columns[column], targets, rows)
    (at, purity) = best_cut(points, min_leaf, edit scorer) else continue
    if best is some(rival) and rival.purity >= purity { continue }
    best = Cut { column, points, at, purity }
  }

  cut = try best
  match columns[cut.column].kind {
    :number => split_numbers(cut)
    :category => split_categories(cut)
  }
}

// Puts the rows in an order where each question that's worth asking is a cut. Categories have too
// many subsets to try, so they go by their mean target, which puts those that behave alike
// together.
fn line_up(asked: RankedColumn, targets: [Size], rows: [Size]) -> List<Point> {
  claim is_permutation(result.map(point => point.row), rows)

  var points = rows.map(row => Point { row, asked: asked.ranks[row], target: targets[row] })
  points.sort_by_int(point => point.asked)
  if asked.kind == :category {
    places = places_by_mean(points)
    points.sort_by_int(
      point => places.position(point.asked) else panic("every category has a place")
    )
  }

  points
}

// Lists the categories of points that are sorted by category, with the lowest mean target first.
fn places_by_mean(points: [Point]) -> Set<Size> {
  var means = points.chunks_by(point => point.asked).map(group => {
    (group.sum(point => F64(point.target)) / F64(group.size), group[0].asked)
  })

  means.sort()
  Set.of(means.map(((_, category)) => category))
}

// Returns where to cut, and the purity that results. A tie goes to the more even cut, which keeps
// the tree shallow.
fn best_cut(points: [Point], min_leaf: Size, edit scorer: Scorer) -> (Size, F64)? {
  claim if result is some((at, _)) { min_leaf <= at <= points.size - min_leaf }

  var targets = points.map(point => point.target)
  from_start = scorer.running_purity(targets)
  targets.reverse()
  from_end = scorer.running_purity(targets)

  var best: (Size, F64)? = none, best_merit = (-F64.infinity(), 0)
  for at in 1..points.size {
    smaller_side = min(at, points.size - at)
    if smaller_side < min_leaf or points[at - 1].asked == points[at].asked { continue }

    purity = from_start[at] + from_end[points.size - at]
    if (purity, smaller_side) > best_merit {
      best = (at, purity)
      best_merit = (purity, smaller_side)
    }
  }

  best
}

// A drawn row may have a number that's between the two sides, and then goes to the nearer one.
fn split_numbers(cut: Cut) -> Split {
  Cut { column, points, at, .. } = cut
  limit = (points[at - 1].asked + points[at].asked) / 2
  Split { column, question: :at_most(limit), yes: rows_of(points[..at]), no: rows_of(points[at..]) }
}

// A drawn row may have a category that's on neither side. The question names those of the smaller
// side, so that such a row goes with the majority.
fn split_categories(cut: Cut) -> Split {
  Cut { column, points, at, .. } = cut
  (fewer, more) = if at <= points.size / 2 {
    (points[..at], points[at..])
  } else {
    (points[at..], points[..at])
  }

  categories = Set.of(fewer.map(point => point.asked))
  Split { column, question: :among(categories), yes: rows_of(fewer), no: rows_of(more) }
}

fn rows_of(points: [Point]) -> List<Size> { points.map(point => point.row) }
