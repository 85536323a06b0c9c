// A decision tree for one column. Each leaf holds the source rows that a value may be drawn from.

import ./purity { Scorer }
import ./ranks { RankedColumn }
import ./splits { Question }

pub type LeafSize = Size where it >= 1

pub data TreeLimits {
  // No split leaves fewer source rows than this in a leaf.
  min_leaf: LeafSize = 5,
  // The most questions that are asked on the way to a leaf.
  max_depth: Size = 10,
}

// `yes` and `no` are indexes of later nodes.
type Node = leaf(rows: List<Size>) | branch(column: Size, question: Question, yes: Size, no: Size)

// The root is the first node.
pub type Tree { nodes: List<Node>, pub readonly min_leaf: LeafSize }
  // Only a tree that was never split can have a small leaf, which is then the whole source.
  claim @nodes.size == 1 or every node in @nodes {
    if node is :leaf(rows) { rows.size >= @min_leaf }
  }

  // Every walk from the root ends at a leaf.
  claim every at, node in @nodes {
    if node is :branch(_, _, yes, no) { at < yes < @nodes.size and at < no < @nodes.size }
  }

// Grows the tree for the target column, a level at a time, by asking about the earlier ones.
pub fn grow(columns: [RankedColumn], earlier: [Size], target: Size, limits: TreeLimits) -> Tree {
  claim result.min_leaf == limits.min_leaf

  row_count = columns[target].ranks.size
  var scorer = Scorer.new(columns[target].kind, row_count)
  var tree = Tree {
    nodes: [:leaf(List.filled_by(row_count, row => Size(row)))],
    min_leaf: limits.min_leaf,
  }

  var level_start: Size = 0
  for _ in 0..limits.max_depth {
    level_end = tree.nodes.size
    if level_start == level_end { break }

    for at in level_start..level_end {
      :leaf(rows) = tree.nodes[at] else panic("the newest level has only leaves")
      split = splits.best_split(columns, earlier, target, rows, limits.min_leaf, edit scorer)
        else continue
      tree.split_leaf(at, split)
    }

    level_start = level_end
  }

  tree
}

fn Tree.split_leaf(edit self, at: Size, take split: splits.Split) {
  proved require split.yes.size >= @min_leaf and split.no.size >= @min_leaf

  @nodes[at] = :branch(split.column, split.question, @nodes.size, @nodes.size + 1)
  @nodes.push(:leaf(split.yes))
  @nodes.push(:leaf(split.no))
}

// Returns the source rows in the leaf that matches a row, given its rank in each column. Only the
// ranks of the earlier columns are read.
pub fn Tree.matching_rows(self, ranks: [Size]) -> [Size] {
  from self

  var at: Size = 0
  loop {
    decreases @nodes.size - at

    match @nodes[at] {
      :leaf(rows) => return rows
      :branch(column, question, yes, no) => at = if question.is_true_of(ranks[column]) {
        yes
      } else {
        no
      }
    }
  }
}

pub fn Tree.leaf_sizes(self) -> List<Size> {
  claim result.size <= 1 or every size in result { size >= @min_leaf }

  @nodes.filter_map(node => if node is :leaf(rows) { some(Size(rows.size)) } else { none })
}
