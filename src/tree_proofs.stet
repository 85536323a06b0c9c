// Lemmas about walking a tree.

part of trees

// Whether `after` is `before` with one node turned into a question and two new leaves.
spec fn is_split(before: [Node], after: [Node], at: Int, split: splits.Split) -> Bool {
  0 <= at < before.size
    and after.size == before.size + 2
    and (every i, node in before { i == at or identical(after[i], node) })
    and after[at] is :branch(column, question, yes, no)
    and column == split.column
    and identical(question, split.question)
    and yes == before.size
    and no == before.size + 1
    and after[yes] is :leaf(yes_rows)
    and yes_rows == split.yes
    and after[no] is :leaf(no_rows)
    and no_rows == split.no
}

// A split only moves the rows that ended up at the leaf that was split.
proof fn walk_after_split(
  before: Tree,
  after: Tree,
  at: Size,
  split: splits.Split,
  start: Int,
  ranks: [Size],
) {
  require is_split(before.nodes, after.nodes, at, split) and before.nodes[at] is :leaf(_)
  require 0 <= start < before.nodes.size
  decreases before.nodes.size - start
  claim walk(after.nodes, start, ranks)
    == if walk(before.nodes, start, ranks) != at {
      walk(before.nodes, start, ranks)
    } else if split.question.is_true_of(ranks.get(split.column) else 0) {
      before.nodes.size
    } else {
      before.nodes.size + 1
    }

  if before.nodes[start] is :branch(_, _, yes, no) {
    walk_after_split(before, after, at, split, yes, ranks)
    walk_after_split(before, after, at, split, no, ranks)
  }
}

proof fn split_keeps_sorting(
  before: Tree,
  after: Tree,
  at: Size,
  split: splits.Split,
  columns: [RankedColumn],
  row_count: Int,
) {
  require before.sorts(columns, row_count) and after.min_leaf == before.min_leaf
  require is_split(before.nodes, after.nodes, at, split) and before.nodes[at] is :leaf(_)
  require is_permutation(split.yes + split.no, rows_at(before.nodes, at))
  require split.yes.size >= before.min_leaf and split.no.size >= before.min_leaf
  require split.column < columns.size and split.follows_answers(columns[split.column].ranks)
  claim after.sorts(columns, row_count)

  prove every row in 0..row_count {
    spec ranks = ranks_of(columns, row)
    walk(after.nodes, 0, ranks)
      == if walk(before.nodes, 0, ranks) != at {
        walk(before.nodes, 0, ranks)
      } else if split.question.is_true_of(columns[split.column].ranks.get(row) else 0) {
        before.nodes.size
      } else {
        before.nodes.size + 1
      }
  } by {
    walk_after_split(before, after, at, split, 0, ranks_of(columns, row))
  }
}

proof fn walk_ends_at_leaf(tree: Tree, start: Int, ranks: [Size]) {
  require 0 <= start < tree.nodes.size
  decreases tree.nodes.size - start
  claim tree.nodes.get(walk(tree.nodes, start, ranks)) is some(:leaf(_))

  if tree.nodes[start] is :branch(_, _, yes, no) {
    walk_ends_at_leaf(tree, yes, ranks)
    walk_ends_at_leaf(tree, no, ranks)
  }
}

// Whatever its ranks, a row is led to a full leaf, which has the source rows that are led there
// too.
pub proof fn leaf_is_sound(tree: Tree, columns: [RankedColumn], row_count: Int, ranks: [Size]) {
  require tree.sorts(columns, row_count)

  spec leaf = tree.leaf_for(ranks)
  claim leaf.size >= min(tree.min_leaf, row_count) and leaf.all_distinct(row => row)
  claim every row in leaf {
    row < row_count and tree.leaf_for(ranks_of(columns, row)) == leaf
  }

  claim every row in 0..row_count {
    if tree.leaf_for(ranks_of(columns, row)) == leaf {
      any own in leaf { own == row }
    }
  }

  walk_ends_at_leaf(tree, 0, ranks)
}

pub proof fn other_ranks_are_ignored(tree: Tree, a: [Size], b: [Size]) {
  require tree.asks_only(column => a.get(column) == b.get(column))
  claim tree.leaf_for(a) == tree.leaf_for(b)
}
