// Finds the question about an earlier column that best divides some of the source's rows.

part category_orders, split_proofs

import ./classes
import ./purity { Scorer }
import ./ranks { RankedColumn }

// Both cases are in terms of ranks, and not values.
pub type Question = at_most(Size) | among(Set<Size>)

pub fn Question.is_true_of(self, rank: Size) -> Bool {
  match self {
    :at_most(limit) => rank <= limit
    :among(categories) => categories.has(rank)
  }
}

// `yes` and `no` are the indexes of the source rows that give each answer.
pub data Split { column: Size, question: Question, yes: List<Size>, no: List<Size> }

// Whether each row is on the side that its own answer to the question puts it.
pub spec fn Split.follows_answers(self, ranks: [Size]) -> Bool {
  (every row in @yes { row < ranks.size and @question.is_true_of(ranks[row]) })
    and every row in @no { row < ranks.size and not @question.is_true_of(ranks[row]) }
}

// A cut is judged by how far apart it sets its sides' mean ranks, or their classes.
type Measure = means | classes

// A row, by its index among those being split, with its rank in the column that's asked about.
data Point { index: Size, asked: Size }

// Whether there's a point for each row, with equal ranks together and numbers in order.
spec fn is_lined_up(points: [Point], asked: RankedColumn, rows: [Size]) -> Bool {
  are_points_of(points, asked.ranks, rows) and match asked.kind {
    :number => is_ascending(points)
    :category => is_grouped(points)
  }
}

spec fn are_points_of(points: [Point], ranks: [Size], rows: [Size]) -> Bool {
  is_permutation(points.map(point => row_of(point, rows)), rows) and every point in points {
    point.index < rows.size
      and rows[point.index] < ranks.size
      and point.asked == ranks[rows[point.index]]
  }
}

spec fn row_of(point: Point, rows: [Size]) -> Size { rows.get(point.index) else 0 }

spec fn is_ascending(points: [Point]) -> Bool { points.sorted((a, b) => a.asked < b.asked) }

spec fn is_grouped(points: [Point]) -> Bool {
  every last in 0..points.size {
    every first in 0..last {
      if points[first].asked == points[last].asked {
        every between in first..last { points[between].asked == points[last].asked }
      }
    }
  }
}

// Returns none if the rows already agree on the target, or no cut leaves enough on both sides.
//
// A split that gains nothing is still made, since it may let the next one gain, as when the target
// depends on whether two other columns are equal.
pub fn best_split(
  columns: [RankedColumn],
  earlier: [Size],
  target: Size,
  rows: [Size],
  min_leaf: Size,
  scorer: Scorer,
) -> Split? {
  spec row_count = scorer.row_count()
  proved require target < columns.size and every column in earlier { column < columns.size }
  proved require columns[target].has_rows(row_count)
  proved require every column in earlier { columns[column].has_rows(row_count) }
  proved require rows.size <= row_count and every row in rows { row < row_count }
  claim never panics
  claim if result is some(split) {
    earlier.has(split.column) and split.follows_answers(columns[split.column].ranks)
  }

  claim if result is some(split) { split.yes.size >= min_leaf and split.no.size >= min_leaf }
  claim if result is some(split) { is_permutation(split.yes + split.no, rows) }

  targets = rows.map(row => columns[target].ranks[row])
  if rows.size / 2 < min_leaf or targets.all(rank => rank == targets[0]) { return none }

  kind = columns[target].kind
  (classed, error) = (classes.classify(kind, targets), purity.squared_error(targets))

  // Means show a slight trend best, but can't see a group that lies on both sides of another.
  measures: List<Measure> = if kind == :number { [:means, :classes] } else { [:classes] }

  var best: Split? = none, best_merit = -F64.infinity()
  for column in earlier {
    invariant if best is some(split) { is_sound(split, columns, earlier, rows, min_leaf) }

    asked = columns[column]
    sorted = sorted_points(asked, rows)

    // Numbers are already in the order to cut them in, so only categories are grouped.
    groups = if asked.kind == :category { sorted.chunks_by(point => point.asked) } else { [] }
    proof runs_are_groups(sorted)
    for measure in measures {
      invariant if best is some(split) { is_sound(split, columns, earlier, rows, min_leaf) }

      values = if measure == :means { targets[..] } else { classed.of_rows[..] }
      lined_up = line_up(groups, measure, values, classed.count)
      points = if asked.kind == :category { lined_up[..] } else { sorted[..] }
      proof permutation_map(points, sorted, point => row_of(point, rows))
      prove is_lined_up(points, asked, rows) and points.size == rows.size
      in_order = points.map(point => values[point.index])
      gains = match measure {
        :means => purity.gains_by_means(in_order)
        :classes => scorer.gains_by_classes(in_order, classed.count)
      }

      at = best_cut(points, gains, min_leaf) else continue
      merit = match measure {
        :means => purity.as_likelihood(gains[at], error, rows.size)
        :classes if kind == :number =>
          gains[at] - purity.allowance(classed.count, max(groups.size, 1))
        :classes => gains[at]
      }

      if merit <= best_merit { continue }
      best_merit = merit
      best = split_at(columns, column, points, at, rows)
    }
  }

  best
}

fn sorted_points(asked: RankedColumn, rows: [Size]) -> List<Point> {
  proved require every row in rows { row < asked.ranks.size }
  claim are_points_of(result, asked.ranks, rows) and is_ascending(result)
  claim never panics

  var points = List.filled_by(rows.size, index => Point { index, asked: asked.ranks[rows[index]] })
  spec unsorted = points
  points.sort_by_int(point => point.asked)

  // There was a point for each row, and sorting only moves them.
  prove identical(unsorted.map(point => row_of(point, rows)), rows)
  proof permutation_map(points, unsorted, point => row_of(point, rows))
  points
}

spec fn is_sound(
  split: Split,
  columns: [RankedColumn],
  earlier: [Size],
  rows: [Size],
  min_leaf: Int,
) -> Bool {
  earlier.has(split.column)
    and split.column < columns.size
    and split.follows_answers(columns[split.column].ranks)
    and split.yes.size >= min_leaf
    and split.no.size >= min_leaf
    and is_permutation(split.yes + split.no, rows)
}

// Returns where to cut. A tie goes to the more even cut, which keeps the tree shallow.
fn best_cut(points: [Point], gains: [F64], min_leaf: Size) -> Size? {
  proved require gains.size == points.size
  claim if result is some(at) { min_leaf <= at <= points.size - min_leaf }
  claim if result is some(at) {
    0 < at < points.size and points[at - 1].asked != points[at].asked
  }

  var best: Size? = none, best_merit = (-F64.infinity(), 0)
  for at in 1..points.size {
    if gains[at] < best_merit.0 { continue }
    smaller_side = min(at, points.size - at)
    if smaller_side < min_leaf or points[at - 1].asked == points[at].asked { continue }

    if (gains[at], smaller_side) > best_merit {
      best = at
      best_merit = (gains[at], smaller_side)
    }
  }

  best
}

fn split_at(
  columns: [RankedColumn],
  column: Size,
  points: [Point],
  at: Size,
  rows: [Size],
) -> Split {
  proved require column < columns.size and is_lined_up(points, columns[column], rows)
  proved require 0 < at < points.size and points[at - 1].asked != points[at].asked
  claim result.column == column and result.follows_answers(columns[column].ranks)
  claim min(result.yes.size, result.no.size) == min(at, points.size - at)
  claim is_permutation(result.yes + result.no, rows)
  claim never panics

  (before, after) = (rows_of(points[..at], rows), rows_of(points[at..], rows))
  prove identical(before + after, points.map(point => row_of(point, rows)))
  match columns[column].kind {
    // A drawn row may have a number that's between the two sides, and then goes to the nearer one.
    :number => {
      limit = (points[at - 1].asked + points[at].asked) / 2
      Split { column, question: :at_most(limit), yes: before, no: after }
    }

    // A drawn row may have a category that's on neither side. The question names those of the
    // smaller side, so that such a row goes with the majority.
    :category => if at <= points.size / 2 {
      Split { column, question: among(points[..at]), yes: before, no: after }
    } else {
      Split { column, question: among(points[at..]), yes: after, no: before }
    }
  }
}

fn among(points: [Point]) -> Question { :among(Set.of(points.map(point => point.asked))) }

fn rows_of(points: [Point], rows: [Size]) -> List<Size> { points.map(point => rows[point.index]) }
