// What it means for points to be lined up, and lemmas about putting their groups in another order.

part of splits

// Whether there's a point for each row, with equal ranks together and numbers in order.
spec fn is_lined_up(points: [Point], asked: RankedColumn, rows: [Size]) -> Bool {
  are_points_of(points, asked.ranks, rows) and is_in_order(points, asked.kind)
}

spec fn is_in_order(points: [Point], kind: Kind) -> Bool {
  match kind {
    :number => is_ascending(points)
    :category => is_grouped(points)
  }
}

spec fn are_points_of(points: [Point], ranks: [Size], rows: [Size]) -> Bool {
  is_permutation(points.map(point => row_of(point, rows)), rows) and every point in points {
    point.index < rows.size
      and rows[point.index] < ranks.size
      and point.asked == ranks[rows[point.index]]
  }
}

spec fn row_of(point: Point, rows: [Size]) -> Size { rows.get(point.index) else 0 }

spec fn is_ascending(points: [Point]) -> Bool { points.sorted((a, b) => a.asked < b.asked) }

spec fn is_grouped(points: [Point]) -> Bool {
  every last in 0..points.size {
    every first in 0..last {
      if points[first].asked == points[last].asked {
        every between in first..last { points[between].asked == points[last].asked }
      }
    }
  }
}

// Whether it leaves enough points on each side, and parts no two that have the same rank.
spec fn Cut.is_allowed(self, min_leaf: Int) -> Bool {
  0 < @at < @points.size
    and min_leaf <= @at <= @points.size - min_leaf
    and @points[@at - 1].asked != @points[@at].asked
}

spec fn Cut.is_sound(self, columns: [RankedColumn], rows: [Size], min_leaf: Int) -> Bool {
  @column < columns.size and is_lined_up(@points, columns[@column], rows) and @is_allowed(min_leaf)
}

// Whether each group has the points of one category, which no other has.
spec fn are_groups(groups: [[Point]]) -> Bool {
  (every group in groups {
    group.size > 0 and every point in group { point.asked == group[0].asked }
  })
    and every j, later in groups {
      every i in 0..j { groups[i][0].asked < later[0].asked }
    }
}

proof fn runs_are_groups(points: [Point]) {
  require is_ascending(points)
  decreases points.size

  spec groups = points.chunks_by(point => point.asked)
  claim are_groups(groups) and identical(groups.flat_map(group => group), points)
  claim every group in groups {
    every point in group { points.has(point) }
  }

  if points.size > 0 { runs_are_groups(points[groups[0].size..]) }
}

spec fn joined(groups: [[Point]], order: [Int]) -> [Point] {
  order.flat_map(at => groups.get(at) else [])
}

proof fn joining_is_a_permutation(groups: [[Point]], order: [Int]) {
  require is_permutation(order, range_list(0, groups.size))
  claim is_permutation(joined(groups, order), groups.flat_map(group => group))

  flat_map_same(range_list(0, groups.size), at => groups.get(at) else [], groups, group => group)

  // A point's count is a sum over the groups, which their order doesn't change.
  prove every point: Point {
    joined(groups, order).count_of(point)
      == joined(groups, range_list(0, groups.size)).count_of(point)
  } by {
    counts_add_up(groups, order, point)
    counts_add_up(groups, range_list(0, groups.size), point)
    permutation_sum(
      order,
      range_list(0, groups.size),
      at => (groups.get(at) else []).count_of(point),
    )
  }
}

proof fn counts_add_up(groups: [[Point]], order: [Int], point: Point) {
  claim joined(groups, order).count_of(point)
    == order.sum(at => (groups.get(at) else []).count_of(point))
}
