// A column's categories have too many subsets to try. So they're put in an order where those that
// behave alike are together, and only the cuts of that order are tried.

part of splits

// More rounds tell sparser groups apart, but each takes another pass.
const rounds = 6

// Returns the groups' points, with the groups in this order. Each has the points of one category.
fn line_up(groups: [[Point]], order: [Int]) -> List<Point> {
  proved require are_groups(groups) and is_permutation(order, range_list(0, groups.size))
  claim is_permutation(result, groups.flat_map(group => group)) and is_grouped(result)
  claim never panics

  proof joining_is_a_permutation(groups, order)

  var points = List<Point>()
  for done, at in order {
    invariant identical(points, joined(groups, order[..done])) and is_grouped(points)
    invariant every point in points {
      any earlier in order[..done] { point.asked == groups[earlier][0].asked }
    }

    points.extend(groups[at])
  }

  points
}

// Whether no group is empty, and each of their points is of one of this many rows.
spec fn are_indexed(groups: [[Point]], row_count: Int) -> Bool {
  every group in groups {
    group.size > 0 and every point in group { point.index < row_count }
  }
}

fn order_by_means(groups: [[Point]], ranks: [Size]) -> List<Int> {
  proved require are_indexed(groups, ranks.size)
  claim is_permutation(result, range_list(0, groups.size))
  claim never panics

  order_by(groups.map(group => group.sum(point => F64(ranks[point.index])) / F64(group.size)))
}

// Puts groups with the same classes together. A mean can't do that, since the classes on both sides
// of another have the same mean as it does.
fn order_by_classes(groups: [[Point]], classes: [Size], class_count: Size) -> List<Int> {
  proved require are_indexed(groups, classes.size)
    and every class in classes { class < class_count }
  claim is_permutation(result, range_list(0, groups.size))
  claim never panics

  cells = cells_of(groups, classes, class_count)
  islands = islands_of(cells, groups.size, class_count)
  by_score = order_by(scores_of(cells, groups.size, class_count))
  var keyed = by_score.map(group => (islands[group], group))
  spec unsorted = keyed

  // The sort is stable, so each island's groups stay in the order of their scores.
  keyed.sort_by_int(pair => pair.0)
  prove identical(unsorted.map(pair => pair.1), by_score)
  keyed.map(pair => pair.1)
}

// Returns the keys' indexes, with the lowest key's first.
fn order_by(keys: [F64]) -> List<Int> {
  claim is_permutation(result, range_list(0, keys.size))
  claim never panics

  var keyed = List.filled_by(keys.size, at => (keys[at], at))
  spec unsorted = keyed
  keyed.sort_by(pair => pair.0)
  prove identical(unsorted.map(pair => pair.1), range_list(0, keys.size))
  keyed.map(pair => pair.1)
}

// How many of a group's points have a class.
data Cell { group: Size, class: Size, count: F64 }

spec fn are_within(cells: [Cell], group_count: Int, class_count: Int) -> Bool {
  every cell in cells { cell.group < group_count and cell.class < class_count }
}

// Leaves out the empty cells, and keeps each group's together.
fn cells_of(groups: [[Point]], classes: [Size], class_count: Size) -> List<Cell> {
  proved require are_indexed(groups, classes.size)
    and every class in classes { class < class_count }
  claim are_within(result, groups.size, class_count)
  claim never panics

  var cells = List<Cell>(), latest = List.filled(class_count, -1)
  for group, points in groups {
    start = cells.size
    for point in points {
      class = classes[point.index]
      if latest[class] < start {
        latest[class] = cells.size
        cells.push(Cell { group, class, count: 0.0 })
      }

      cells[latest[class]].count += 1.0
    }
  }

  cells
}

// Returns for each group the lowest class that it's linked to, by any chain of shared classes. This
// finds an exact relationship however few rows each category has, which the scores may not.
fn islands_of(cells: [Cell], group_count: Size, class_count: Size) -> List<Size> {
  proved require are_within(cells, group_count, class_count)
    and (class_count > 0 or group_count == 0)
  claim result.size == group_count
  claim never panics

  var links = List.filled_by(class_count, class => Size(class))
  var islands = List.filled(group_count, Size(0))
  for at, cell in cells {
    var island = follow(edit links, cell.class)
    if at > 0 and cells[at - 1].group == cell.group {
      other = islands[cell.group]
      links[max(island, other)] = min(island, other)
      island = min(island, other)
    }

    islands[cell.group] = island
  }

  islands.map(class => follow(edit links, class))
}

// Returns the class at the end of this one's links, and shortens the way there.
fn follow(edit links: List<Size>, class: Size) -> Size {
  proved require class < links.size and every at, link in links { link <= at }
  claim result <= class and links.size == (old links).size
  claim every at, link in links { link <= at }

  var at = class
  while links[at] != at {
    decreases at

    links[at] = links[links[at]]
    at = links[at]
  }

  at
}

// Gives similar scores to groups that have the same classes, by reciprocal averaging. In each
// round, a class takes the mean score of its points' groups, and a group that of its points'
// classes.
fn scores_of(cells: [Cell], group_count: Size, class_count: Size) -> List<F64> {
  proved require are_within(cells, group_count, class_count)
  claim result.size == group_count
  claim never panics

  var group_sizes = List.filled(group_count, 0.0), class_sizes = List.filled(class_count, 0.0)
  for cell in cells {
    group_sizes[cell.group] += cell.count
    class_sizes[cell.class] += cell.count
  }

  // The classes' own order is a fair first guess. Their scores are unevenly spaced, or else the
  // outer ones could average to exactly the middle one's, and no round would part them.
  var scores = List.filled(group_count, 0.0)
  for cell in cells { scores[cell.group] += cell.count * F64(cell.class).sqrt() }
  average(edit scores, group_sizes)

  var class_scores = List.filled(class_count, 0.0)
  for _ in 0..rounds {
    class_scores.fill(0.0)
    for cell in cells { class_scores[cell.class] += cell.count * scores[cell.group] }
    average(edit class_scores, class_sizes)

    scores.fill(0.0)
    for cell in cells { scores[cell.group] += cell.count * class_scores[cell.class] }
    average(edit scores, group_sizes)
  }

  scores
}

// Turns each total into a mean, less the mean of them all. Otherwise their differences would be
// lost beside what they have in common.
fn average(edit totals: List<F64>, sizes: [F64]) {
  proved require totals.size == sizes.size
  claim totals.size == sizes.size

  center = totals.sum() / sizes.sum()
  for at, size in sizes { totals[at] = totals[at] / size - center }
}
