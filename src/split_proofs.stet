// Lemmas about putting groups of points in another order.

part of splits

// Whether each group has the points of one category, which no other has.
spec fn are_groups(groups: [[Point]]) -> Bool {
  (every group in groups {
    group.size > 0 and every point in group { point.asked == group[0].asked }
  })
    and every j, later in groups {
      every i in 0..j { groups[i][0].asked < later[0].asked }
    }
}

proof fn runs_are_groups(points: [Point]) {
  require is_ascending(points)
  decreases points.size

  spec groups = points.chunks_by(point => point.asked)
  claim are_groups(groups) and identical(groups.flat_map(group => group), points)
  claim every group in groups {
    every point in group { points.has(point) }
  }

  if points.size > 0 { runs_are_groups(points[groups[0].size..]) }
}

spec fn joined(groups: [[Point]], order: [Int]) -> [Point] {
  order.flat_map(at => groups.get(at) else [])
}

proof fn joining_is_a_permutation(groups: [[Point]], order: [Int]) {
  require is_permutation(order, range_list(0, groups.size))
  claim is_permutation(joined(groups, order), groups.flat_map(group => group))

  flat_map_same(range_list(0, groups.size), at => groups.get(at) else [], groups, group => group)

  // A point's count is a sum over the groups, which their order doesn't change.
  prove every point: Point {
    joined(groups, order).count_of(point)
      == joined(groups, range_list(0, groups.size)).count_of(point)
  } by {
    counts_add_up(groups, order, point)
    counts_add_up(groups, range_list(0, groups.size), point)
    permutation_sum(
      order,
      range_list(0, groups.size),
      at => (groups.get(at) else []).count_of(point),
    )
  }
}

proof fn counts_add_up(groups: [[Point]], order: [Int], point: Point) {
  claim joined(groups, order).count_of(point)
    == order.sum(at => (groups.get(at) else []).count_of(point))
}
