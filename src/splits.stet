// Finds the question about an earlier column that best divides some of the source's rows.

part category_orders

import ./classes { Classes }
import ./purity { Scorer }
import ./ranks { RankedColumn }
import ./tables { Kind }

// Both cases are in terms of ranks, and not values.
pub type Question = at_most(Size) | among(Set<Size>)

pub fn Question.is_true_of(self, rank: Size) -> Bool {
  match self {
    :at_most(limit) => rank <= limit
    :among(categories) => categories.has(rank)
  }
}

// `yes` and `no` are the indexes of the source rows that give each answer.
pub data Split { column: Size, question: Question, yes: List<Size>, no: List<Size> }

// Whether each row is on the side that its own answer to the question puts it.
pub spec fn Split.follows_answers(self, ranks: [Size]) -> Bool {
  (every row in @yes { row < ranks.size and @question.is_true_of(ranks[row]) })
    and every row in @no { row < ranks.size and not @question.is_true_of(ranks[row]) }
}

// A source row, with its ranks in the column that's asked about and the one that's being learned,
// and its class in the second.
data Point { row: Size, asked: Size, target: Size, class: Size }

// Divides the points into the first `at` and the rest.
data Cut { column: Size, points: List<Point>, at: Size, purity: F64 }

// Whether the points carry this column's ranks, and the cut parts no two that have the same one.
// For numbers, it also has all the lower ones on its first side.
spec fn Cut.is_clean(self, asked: RankedColumn) -> Bool {
  0 < @at < @points.size
    and is_lined_up(@points, asked)
    and @points[@at - 1].asked != @points[@at].asked
}

// Whether the points carry this column's ranks, with equal ones together and numbers in order.
spec fn is_lined_up(points: [Point], asked: RankedColumn) -> Bool {
  (every point in points {
    point.row < asked.ranks.size and point.asked == asked.ranks[point.row]
  })
    and match asked.kind {
      :number => points.sorted((a, b) => a.asked < b.asked)
      :category => is_grouped(points)
    }
}

spec fn is_grouped(points: [Point]) -> Bool {
  every last in 0..points.size {
    every first in 0..last {
      if points[first].asked == points[last].asked {
        every between in first..last { points[between].asked == points[last].asked }
      }
    }
  }
}

// Returns none if the rows already agree on the target, or no cut leaves enough on both sides.
//
// A split that gains nothing is still made, since it may let the next one gain, as when the target
// depends on whether two other columns are equal.
pub fn best_split(
  columns: [RankedColumn],
  earlier: [Size],
  target: Size,
  rows: [Size],
  min_leaf: Size,
  edit scorer: Scorer,
) -> Split? {
  spec row_count = (old scorer).row_count()
  proved require target < columns.size and every column in earlier { column < columns.size }
  proved require columns[target].has_rows(row_count)
  proved require every column in earlier { columns[column].has_rows(row_count) }
  proved require rows.size <= row_count and every row in rows { row < row_count }
  claim never panics
  claim scorer.row_count() == row_count
  claim if result is some(split) {
    earlier.has(split.column) and split.follows_answers(columns[split.column].ranks)
  }

  claim if result is some(split) { split.yes.size >= min_leaf and split.no.size >= min_leaf }
  claim if result is some(split) { is_permutation(split.yes + split.no, rows) }

  targets = rows.map(row => columns[target].ranks[row])
  if rows.size / 2 < min_leaf or targets.all(rank => rank == targets[0]) { return none }

  classed = classes.classify(targets)
  var best: Cut? = none
  for column in earlier {
    invariant if best is some(cut) {
      is_permutation(cut.points.map(point => point.row), rows)
        and earlier.has(cut.column)
        and cut.is_clean(columns[cut.column])
        and min_leaf <= cut.at <= rows.size - min_leaf
    }

    var points = points_of(columns[column], rows, targets, classed)
    if columns[column].kind == :category {
      line_up(edit points, columns[target].kind, classed.count)
    }

    (at, purity) = best_cut(points, min_leaf, edit scorer) else continue
    if best is some(rival) and rival.purity >= purity { continue }
    best = Cut { column, points, at, purity }
  }

  cut = try best
  asked = columns[cut.column]
  match asked.kind {
    :number => split_numbers(cut)
    :category => split_categories(cut)
  }
}

// Returns a point for each row, sorted by the column that's asked about.
fn points_of(asked: RankedColumn, rows: [Size], targets: [Size], classed: Classes) -> List<Point> {
  proved require every row in rows { row < asked.ranks.size }
  proved require targets.size == rows.size and classed.of_rows.size == rows.size
  claim is_permutation(result.map(point => point.row), rows)
  claim is_lined_up(result, asked)
  claim every point in result {
    targets.has(point.target) and classed.of_rows.has(point.class)
  }

  claim never panics

  var points = List.filled_by(rows.size, at => Point {
    row: rows[at],
    asked: asked.ranks[rows[at]],
    target: targets[at],
    class: classed.of_rows[at],
  })

  spec unsorted = points
  points.sort_by_int(point => point.asked)
  proof permutation_map(points, unsorted, point => point.row)
  prove identical(unsorted.map(point => point.row), rows)
  points
}

// Moves points that are grouped by category into an order where each question that's worth asking
// is a cut.
fn line_up(edit points: List<Point>, target_kind: Kind, class_count: Size) {
  proved require every point in points { point.class < class_count }
  claim is_permutation(points, old points) and is_grouped(points)
  claim never panics

  groups = points.chunks_by(point => point.asked)
  proof every_category_has_a_group(points)
  places = match target_kind {
    :number => places_by_mean(groups)
    :category => places_by_classes(groups, class_count)
  }

  points.sort_by_int(point => places.position(point.asked) else panic("every category has a place"))
}

proof fn every_category_has_a_group(points: [Point]) {
  decreases points.size
  claim every point in points {
    any group in points.chunks_by(other => other.asked) { group[0].asked == point.asked }
  }

  if points.size > 0 {
    spec groups = points.chunks_by(other => other.asked)
    spec rest = points[groups[0].size..]
    every_category_has_a_group(rest)
  }
}

// Returns where to cut, and the purity that results. A tie goes to the more even cut, which keeps
// the tree shallow.
fn best_cut(points: [Point], min_leaf: Size, edit scorer: Scorer) -> (Size, F64)? {
  proved require points.size <= scorer.row_count()
  proved require every point in points { point.target < scorer.row_count() }
  claim scorer.row_count() == (old scorer).row_count()
  claim if result is some((at, _)) { min_leaf <= at <= points.size - min_leaf }
  claim if result is some((at, _)) {
    0 < at < points.size and points[at - 1].asked != points[at].asked
  }

  var targets = points.map(point => point.target)
  from_start = scorer.running_purity(targets)
  targets.reverse()
  from_end = scorer.running_purity(targets)

  var best: (Size, F64)? = none, best_merit = (-F64.infinity(), 0)
  for at in 1..points.size {
    smaller_side = min(at, points.size - at)
    if smaller_side < min_leaf or points[at - 1].asked == points[at].asked { continue }

    purity = from_start[at] + from_end[points.size - at]
    if (purity, smaller_side) > best_merit {
      best = (at, purity)
      best_merit = (purity, smaller_side)
    }
  }

  best
}

// A drawn row may have a number that's between the two sides, and then goes to the nearer one.
fn split_numbers(cut: Cut) -> Split {
  proved require 0 < cut.at < cut.points.size

  Cut { column, points, at, .. } = cut
  limit = (points[at - 1].asked + points[at].asked) / 2
  Split { column, question: :at_most(limit), yes: rows_of(points[..at]), no: rows_of(points[at..]) }
}

// A drawn row may have a category that's on neither side. The question names those of the smaller
// side, so that such a row goes with the majority.
fn split_categories(cut: Cut) -> Split {
  proved require cut.at < cut.points.size

  Cut { column, points, at, .. } = cut
  (fewer, more) = if at <= points.size / 2 {
    (points[..at], points[at..])
  } else {
    (points[at..], points[..at])
  }

  categories = Set.of(fewer.map(point => point.asked))
  Split { column, question: :among(categories), yes: rows_of(fewer), no: rows_of(more) }
}

fn rows_of(points: [Point]) -> List<Size> { points.map(point => point.row) }
