// A column's categories have too many subsets to try. So they're put in an order where those that
// behave alike are together, and only the cuts of that order are tried.

part of splits

// More rounds tell sparser groups apart, but each is another pass over the rows.
const rounds = 6

// Lists the groups' categories, with the lowest mean target first. Each group has the points of one
// category.
fn places_by_mean(groups: [[Point]]) -> Set<Size> {
  proved require every group in groups { group.size > 0 }
  claim every group in groups { result.has(group[0].asked) }

  var means = groups.map(group => {
    (group.sum(point => F64(point.target)) / F64(group.size), group[0].asked)
  })

  means.sort()
  Set.of(means.map(((_, category)) => category))
}

// Lists the groups' categories so that those with the same classes are together. A mean can't do
// that, since the classes on both sides of another have the same mean as it does.
fn places_by_classes(groups: [[Point]], class_count: Size) -> Set<Size> {
  proved require are_classed(groups, class_count)
  claim every group in groups { result.has(group[0].asked) }

  (islands, scores) = (islands_of(groups, class_count), class_scores(groups, class_count))
  var keys =
    groups.map(group => (islands[group[0].class], mean_score(group, scores), group[0].asked))

  keys.sort()
  Set.of(keys.map(((_, _, category)) => category))
}

spec fn are_classed(groups: [[Point]], class_count: Int) -> Bool {
  every group in groups {
    group.size > 0 and every point in group { point.class < class_count }
  }
}

// Returns for each class the lowest that it's linked to, by any chain of groups that share a class.
// This finds an exact relationship however few rows each category has, which the scores may not.
fn islands_of(groups: [[Point]], class_count: Size) -> List<Size> {
  proved require are_classed(groups, class_count)
  claim result.size == class_count

  var links = List.filled_by(class_count, class => Size(class))
  for group in groups {
    var island = follow(edit links, group[0].class)
    for point in group {
      other = follow(edit links, point.class)
      links[max(island, other)] = min(island, other)
      island = min(island, other)
    }
  }

  List.filled_by(class_count, class => follow(edit links, class))
}

// Returns the class at the end of this one's links, and shortens the way there.
fn follow(edit links: List<Size>, class: Size) -> Size {
  proved require class < links.size and every at, link in links { link <= at }
  claim result <= class and links.size == (old links).size
  claim every at, link in links { link <= at }

  var at = class
  while links[at] != at {
    decreases at

    links[at] = links[links[at]]
    at = links[at]
  }

  at
}

// Gives similar scores to classes that occur in the same groups, by reciprocal averaging. In each
// round, a group takes the mean score of its points' classes, and a class that of its points'
// groups.
fn class_scores(groups: [[Point]], class_count: Size) -> List<F64> {
  proved require are_classed(groups, class_count)
  claim result.size == class_count

  var sizes = List.filled(class_count, 0.0)
  for group in groups {
    for point in group { sizes[point.class] += 1.0 }
  }

  // The classes' own order is a fair first guess. Their scores are unevenly spaced, or else the
  // outer ones could average to exactly the middle one's, and no round would part them.
  var scores = List.filled_by(class_count, class => F64(class).sqrt())
  for _ in 0..rounds {
    // Without this, the differences would be lost beside what all the scores have in common.
    center = List.filled_by(class_count, class => scores[class] * sizes[class]).sum() / sizes.sum()

    var totals = List.filled(class_count, 0.0)
    for group in groups {
      score = mean_score(group, scores) - center
      for point in group { totals[point.class] += score }
    }

    for class in 0..class_count { scores[class] = totals[class] / sizes[class] }
  }

  scores
}

fn mean_score(group: [Point], scores: [F64]) -> F64 {
  proved require every point in group { point.class < scores.size }

  group.sum(point => scores[point.class]) / F64(group.size)
}
