// What's learned from a table, which is a tree for each of its columns.

import parallel
import ./ranks { RankedColumn }
import ./tables { Table }
import ./trees { Tree, TreeLimits }

// A model holds the whole source, so it's as confidential as the source is.
pub type Model {
  pub readonly source: Table,
  // The positions of the source's columns, in the order that they're drawn.
  pub readonly order: List<Size>,
  // These two are indexed by a column's position in the source.
  ranked: List<RankedColumn>,
  trees: List<Tree>,
}

pub type LearnError = no_rows | unknown_column(Text) | repeated_column(Text) | omitted_column(Text)

LearnError is Shown {
  fn text(self) -> Text {
    match self {
      :no_rows => "the source has no rows to learn from"
      :unknown_column(name) => "the order names {name}, which isn't a column"
      :repeated_column(name) => "the order names {name} twice"
      :omitted_column(name) => "the order leaves out {name}"
    }
  }
}

pub fn learn(take source: Table, names: [Text], limits: TreeLimits) -> Model fails LearnError {
  order = resolve_order(source, names)
  if source.rows.is_empty() { fail :no_rows }

  ranked = parallel.filled_by(source.columns.size, position => ranks.rank_column(source, position))
  grown = parallel.filled_by(source.columns.size, position => {
    turn = order.find(position) else panic("the order has every column")
    trees.grow(ranked, order[..turn], position, limits)
  })

  Model { source, order, ranked, trees: grown }
}

fn resolve_order(source: Table, names: [Text]) -> List<Size> fails LearnError {
  var order = Set<Size>()
  for name in names {
    position = source.position(name) else fail :unknown_column(name)
    if not order.add(position) { fail :repeated_column(name) }
  }

  for position, column in source.columns {
    if not order.has(position) { fail :omitted_column(column.name) }
  }

  order.into_list()
}

// Returns how many source rows are in each leaf of the tree for the column at this position.
pub fn Model.leaf_sizes(self, position: Size) -> List<Size> { @trees[position].leaf_sizes() }

// Returns the source rows that may give this column its value, in a row whose earlier columns have
// these ranks.
internal fn Model.donors(self, position: Size, row_ranks: [Size]) -> [Size] {
  from self

  @trees[position].matching_rows(row_ranks)
}

internal fn Model.rank(self, row: Size, position: Size) -> Size { @ranked[position].ranks[row] }
