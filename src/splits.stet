// Finds the question about an earlier column that best divides some of the source's rows.

part category_orders, split_measures, split_proofs

import ./classes { Classes }
import ./purity { Scorer }
import ./ranks { RankedColumn }
import ./tables { Kind }

// Both cases are in terms of ranks, and not values.
pub type Question = at_most(Size) | among(Set<Size>)

pub fn Question.is_true_of(self, rank: Size) -> Bool {
  match self {
    :at_most(limit) => rank <= limit
    :among(categories) => categories.has(rank)
  }
}

// `yes` and `no` are the indexes of the source rows that give each answer.
pub data Split { column: Size, question: Question, yes: List<Size>, no: List<Size> }

// Whether each row is on the side that its own answer to the question puts it.
pub spec fn Split.follows_answers(self, ranks: [Size]) -> Bool {
  (every row in @yes { row < ranks.size and @question.is_true_of(ranks[row]) })
    and every row in @no { row < ranks.size and not @question.is_true_of(ranks[row]) }
}

// A row, by its index among those being split, with its rank in the column that's asked about.
data Point { index: Size, asked: Size }

// A place to divide a column's points, which is just before the one at `at`.
data Cut { column: Size, points: List<Point>, at: Size, merit: F64 }

// Returns none if the rows already agree on the target, or no cut leaves enough on both sides.
//
// A split that gains nothing is still made, since it may let the next one gain, as when the target
// depends on whether two other columns are equal.
pub fn best_split(
  columns: [RankedColumn],
  earlier: [Size],
  target: Size,
  rows: [Size],
  min_leaf: Size,
  scorer: Scorer,
) -> Split? {
  spec row_count = scorer.row_count()
  proved require target < columns.size and every column in earlier { column < columns.size }
  proved require columns[target].has_rows(row_count)
  proved require every column in earlier { columns[column].has_rows(row_count) }
  proved require rows.size <= row_count and every row in rows { row < row_count }
  claim never panics
  claim if result is some(split) {
    earlier.has(split.column) and split.follows_answers(columns[split.column].ranks)
  }

  claim if result is some(split) { split.yes.size >= min_leaf and split.no.size >= min_leaf }
  claim if result is some(split) { is_permutation(split.yes + split.no, rows) }

  targets = rows.map(row => columns[target].ranks[row])
  if rows.size / 2 < min_leaf or targets.all(rank => rank == targets[0]) { return none }

  measures = measures_for(columns[target].kind, targets)
  var best: Cut? = none
  for column in earlier {
    invariant if best is some(cut) {
      earlier.has(cut.column) and cut.is_sound(columns, rows, min_leaf)
    }

    sorted = sorted_points(columns[column], rows)
    for measure in measures {
      invariant if best is some(cut) {
        earlier.has(cut.column) and cut.is_sound(columns, rows, min_leaf)
      }

      cut = best_cut(column, columns[column].kind, sorted, measure, min_leaf, scorer) else continue
      proof permutation_map(cut.points, sorted, point => row_of(point, rows))
      if best is some(other) and cut.merit <= other.merit { continue }
      best = cut
    }
  }

  split_at(try best, columns, rows)
}

fn sorted_points(asked: RankedColumn, rows: [Size]) -> List<Point> {
  proved require every row in rows { row < asked.ranks.size }
  claim are_points_of(result, asked.ranks, rows) and is_ascending(result)
  claim never panics

  var points = List.filled_by(rows.size, index => Point { index, asked: asked.ranks[rows[index]] })
  spec unsorted = points
  points.sort_by_int(point => point.asked)

  // There was a point for each row, and sorting only moves them.
  prove identical(unsorted.map(point => row_of(point, rows)), rows)
  points
}

// Returns the cut of one column that this measure likes best, if any leaves enough on both sides.
fn best_cut(
  column: Size,
  kind: Kind,
  sorted: [Point],
  measure: Measure,
  min_leaf: Size,
  scorer: Scorer,
) -> Cut? {
  proved require is_ascending(sorted) and measure.has_rows(sorted.size)
  proved require sorted.size <= scorer.row_count()
    and every point in sorted { point.index < sorted.size }
  claim never panics
  claim if result is some(cut) {
    cut.column == column
      and is_permutation(cut.points, sorted)
      and is_in_order(cut.points, kind)
      and cut.is_allowed(min_leaf)
  }

  (points, category_count): (List<Point>, Size?) = match kind {
    // Numbers are already in the order to cut them in.
    :number => (copy sorted, none)
    :category => {
      groups = sorted.chunks_by(point => point.asked)
      proof runs_are_groups(sorted)
      (line_up(groups, measure.order_of(groups)), some(groups.size))
    }
  }

  gains = measure.gains(points, scorer)
  at = try best_place(points, gains, min_leaf)
  Cut { column, points, at, merit: measure.merit(gains[at], category_count) }
}

// Returns where to cut. A tie goes to the more even cut, which keeps the tree shallow.
fn best_place(points: [Point], gains: [F64], min_leaf: Size) -> Size? {
  proved require gains.size == points.size
  claim if result is some(at) { min_leaf <= at <= points.size - min_leaf }
  claim if result is some(at) {
    0 < at < points.size and points[at - 1].asked != points[at].asked
  }

  var best: Size? = none, best_merit = (-F64.infinity(), 0)
  for at in 1..points.size {
    if gains[at] < best_merit.0 { continue }
    smaller_side = min(at, points.size - at)
    if smaller_side < min_leaf or points[at - 1].asked == points[at].asked { continue }

    if (gains[at], smaller_side) > best_merit {
      best = at
      best_merit = (gains[at], smaller_side)
    }
  }

  best
}

fn split_at(cut: Cut, columns: [RankedColumn], rows: [Size]) -> Split {
  proved require cut.is_sound(columns, rows, 0)
  claim result.column == cut.column and result.follows_answers(columns[cut.column].ranks)
  claim min(result.yes.size, result.no.size) == min(cut.at, cut.points.size - cut.at)
  claim is_permutation(result.yes + result.no, rows)
  claim never panics

  Cut { column, points, at, .. } = cut
  (before, after) = (rows_of(points[..at], rows), rows_of(points[at..], rows))
  prove identical(before + after, points.map(point => row_of(point, rows)))
  match columns[column].kind {
    // A drawn row may have a number that's between the two sides, and then goes to the nearer one.
    :number => {
      limit = (points[at - 1].asked + points[at].asked) / 2
      Split { column, question: :at_most(limit), yes: before, no: after }
    }

    // A drawn row may have a category that's on neither side. The question names those of the
    // smaller side, so that such a row goes with the majority.
    :category => if at <= points.size / 2 {
      Split { column, question: among(points[..at]), yes: before, no: after }
    } else {
      Split { column, question: among(points[at..]), yes: after, no: before }
    }
  }
}

fn among(points: [Point]) -> Question { :among(Set.of(points.map(point => point.asked))) }

fn rows_of(points: [Point], rows: [Size]) -> List<Size> { points.map(point => rows[point.index]) }
