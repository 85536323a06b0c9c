// A decision tree for one column. Each leaf holds the source rows that a value may be drawn from.

part tree_proofs

import ./purity { Scorer }
import ./ranks { RankedColumn }
import ./splits { Question }

pub type LeafSize = Size where it >= 1

pub data TreeLimits {
  // No split leaves fewer source rows than this in a leaf.
  min_leaf: LeafSize = 5,
  // The most questions that are asked on the way to a leaf.
  max_depth: Size = 10,
}

// `yes` and `no` are indexes of later nodes.
type Node = leaf(rows: List<Size>) | branch(column: Size, question: Question, yes: Size, no: Size)

// The root is the first node.
pub type Tree { nodes: List<Node>, pub readonly min_leaf: LeafSize }
  claim @nodes.size > 0

  // Only a tree that was never split can have a small leaf, which is then the whole source.
  claim @nodes.size == 1 or every node in @nodes {
    if node is :leaf(rows) { rows.size >= @min_leaf }
  }

  // Every walk from the root ends at a leaf.
  claim every at, node in @nodes {
    if node is :branch(_, _, yes, no) { at < yes < @nodes.size and at < no < @nodes.size }
  }

// The source rows in the leaf that a row with these ranks is led to.
pub spec fn Tree.leaf_for(self, ranks: [Size]) -> [Size] { rows_at(@nodes, walk(@nodes, 0, ranks)) }

// Whether every question is about a column that it may ask about.
pub spec fn Tree.asks_only(self, may_ask: fn(Size) -> Bool) -> Bool {
  every node in @nodes {
    if node is :branch(column, _, _, _) { may_ask(column) }
  }
}

// Whether each leaf holds just the source rows that are led to it, once each, and enough of them.
pub spec fn Tree.sorts(self, columns: [RankedColumn], row_count: Int) -> Bool {
  (every at, node in @nodes {
    if node is :leaf(rows) {
      min(@min_leaf, row_count) <= rows.size <= row_count
        and rows.all_distinct(row => row)
        and every row in rows {
          row < row_count and walk(@nodes, 0, ranks_of(columns, row)) == at
        }
    }
  })
    and every row in 0..row_count {
      any own in @leaf_for(ranks_of(columns, row)) { own == row }
    }
}

// A source row's rank in each column.
pub spec fn ranks_of(columns: [RankedColumn], row: Int) -> [Size] {
  columns.map(column => column.ranks.get(row) else 0)
}

// The node at which a row with these ranks ends up, if it starts at this one.
spec fn walk(nodes: [Node], at: Int, ranks: [Size]) -> Int {
  decreases max(nodes.size - at, 0)

  some(:branch(column, question, yes, no)) = nodes.get(at) else return at
  next = if question.is_true_of(ranks.get(column) else 0) { yes } else { no }
  if next > at { walk(nodes, next, ranks) } else { at }
}

spec fn rows_at(nodes: [Node], at: Int) -> [Size] {
  if nodes.get(at) is some(:leaf(rows)) { rows } else { [] }
}

// Grows the tree for the target column, a level at a time, by asking about the earlier ones.
pub fn grow(columns: [RankedColumn], earlier: [Size], target: Size, limits: TreeLimits) -> Tree {
  proved require target < columns.size and every column in earlier { column < columns.size }
  proved require columns[target].has_rows(columns[target].ranks.size)
  proved require every column in earlier { columns[column].has_rows(columns[target].ranks.size) }
  claim result.min_leaf == limits.min_leaf
  claim result.asks_only(column => earlier.has(column))
    and result.sorts(columns, columns[target].ranks.size)
  claim never panics

  row_count = columns[target].ranks.size
  scorer = Scorer.new(row_count)
  var tree = Tree {
    nodes: [:leaf(List.filled_by(row_count, row => Size(row)))],
    min_leaf: limits.min_leaf,
  }

  var level_start: Size = 0
  for _ in 0..limits.max_depth {
    invariant tree.asks_only(column => earlier.has(column)) and tree.sorts(columns, row_count)

    // The deepest level has only leaves so far.
    invariant every i in level_start..tree.nodes.size { tree.nodes[i] is :leaf(_) }

    level_end = tree.nodes.size
    if level_start == level_end { break }

    for at in level_start..level_end {
      invariant tree.asks_only(column => earlier.has(column)) and tree.sorts(columns, row_count)
      invariant every i in at..tree.nodes.size { tree.nodes[i] is :leaf(_) }

      :leaf(rows) = tree.nodes[at] else panic("the newest level has only leaves")
      split =
        splits.best_split(columns, earlier, target, rows, limits.min_leaf, scorer) else continue
      spec before = tree
      spec made = split
      tree.split_leaf(at, split)
      proof split_keeps_sorting(before, tree, at, made, columns, row_count)
    }

    level_start = level_end
  }

  tree
}

fn Tree.split_leaf(edit self, at: Size, take split: splits.Split) {
  proved require split.yes.size >= @min_leaf and split.no.size >= @min_leaf
  proved require at < @nodes.size
  claim is_split(old @nodes, @nodes, at, old split) and @min_leaf == old @min_leaf

  @nodes[at] = :branch(split.column, split.question, @nodes.size, @nodes.size + 1)
  @nodes.push(:leaf(split.yes))
  @nodes.push(:leaf(split.no))
}

// Returns the source rows in the leaf that matches a row, given its rank in each column. Only the
// ranks of the earlier columns are read.
pub fn Tree.matching_rows(self, ranks: [Size]) -> [Size] {
  from self
  proved require @asks_only(column => column < ranks.size)
  claim result == @leaf_for(ranks)
  claim never panics

  var at: Size = 0
  loop {
    decreases @nodes.size - at

    // The rest of the walk ends where the whole one does.
    invariant walk(@nodes, at, ranks) == walk(@nodes, 0, ranks)

    match @nodes[at] {
      :leaf(rows) => return rows
      :branch(column, question, yes, no) => at = if question.is_true_of(ranks[column]) {
        yes
      } else {
        no
      }
    }
  }
}

pub fn Tree.leaf_sizes(self) -> List<Size> {
  claim result.size <= 1 or every size in result { size >= @min_leaf }

  @nodes.filter_map(node => if node is :leaf(rows) { some(Size(rows.size)) } else { none })
}
