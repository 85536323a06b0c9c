// What's learned from a table, which is a tree for each of its columns.

part model_proofs

import parallel
import ./ranks { RankedColumn }
import ./tables { Table, Value }
import ./trees { LeafSize, Tree, TreeLimits }

// A model holds the whole source, so it's as confidential as the source is.
pub type Model {
  pub readonly source: Table,
  // The positions of the source's columns, in the order that they're drawn.
  pub readonly order: List<Size>,
  pub readonly min_leaf: LeafSize,
  // These two are indexed by a column's position in the source.
  ranked: List<RankedColumn>,
  trees: List<Tree>,
}
  claim @source.rows.size > 0 and is_order_of(@source, @order)
  claim @ranked.size == @source.columns.size and @trees.size == @source.columns.size
  claim every position, column in @ranked { column.stands_for(@source, position) }
  claim every tree in @trees {
    tree.min_leaf == @min_leaf and tree.sorts(@ranked, @source.rows.size)
  }

  // A column is learned only from those before it.
  claim every turn, position in @order {
    position < @trees.size and @trees[position].asks_only(@order[..turn])
  }

// Whether the order has the position of each column, once.
pub spec fn is_order_of(source: Table, order: [Size]) -> Bool {
  order.all_distinct(position => position)
    and (every position in order { position < source.columns.size })
    and every position in 0..source.columns.size {
      any listed in order { listed == position }
    }
}

// The indexes of the source rows in the leaf that a row's values lead to, in the tree for the
// column at this position. model_proofs.stet says which rows those are.
pub spec fn Model.matching_leaf(self, position: Int, row: [Value]) -> [Size] {
  // A leaf has at least the minimum number of different source rows, or else the whole source.
  claim if 0 <= position < @source.columns.size { result.size >= min(@min_leaf, @source.rows.size) }
  claim result.all_distinct(donor => donor) and every donor in result { donor < @source.rows.size }

  if @trees.get(position) is some(tree) {
    proof trees.leaf_is_sound(tree, @ranked, @source.rows.size, ranks_in(self, row))
  }

  @leaf_for_ranks(position, ranks_in(self, row))
}

// Whether the row's value at this position comes from a source row in the leaf that matches it.
pub spec fn Model.has_donor(self, position: Int, row: [Value]) -> Bool {
  0 <= position < row.size and any donor in @matching_leaf(position, row) {
    @source.rows.get(donor) is some(own)
      and position < own.size
      and identical(own[position], row[position])
  }
}

// Whether the trees can give this row, because each of its values has a donor.
pub spec fn Model.can_give(self, row: [Value]) -> Bool {
  @source.supplies(row) and every position in 0..row.size { @has_donor(position, row) }
}

// Whether the trees can give the first `turns` columns of this row, in the model's order.
pub spec fn Model.can_begin(self, row: [Value], turns: Int) -> Bool {
  0 <= turns <= @order.size
    and @source.supplies(row)
    and every turn in 0..turns { @has_donor(@order[turn], row) }
}

pub spec fn Model.leaf_for_ranks(self, position: Int, row_ranks: [Size]) -> [Size] {
  if @trees.get(position) is some(tree) { tree.leaf_for(row_ranks) } else { [] }
}

// A value that the source doesn't have is never drawn, so its rank doesn't matter.
pub spec fn Model.rank_of(self, position: Int, value: Value) -> Size {
  column = @ranked.get(position) else return 0
  row = @source.rows.find_where(own => own.get(position) == value) else return 0
  column.ranks.get(row) else 0
}

pub type LearnError = no_rows | unknown_column(Text) | repeated_column(Text) | omitted_column(Text)

LearnError is Shown {
  fn text(self) -> Text {
    match self {
      :no_rows => "the source has no rows to learn from"
      :unknown_column(name) => "the order names {name}, which isn't a column"
      :repeated_column(name) => "the order names {name} twice"
      :omitted_column(name) => "the order leaves out {name}"
    }
  }
}

pub fn learn(take source: Table, names: [Text], limits: TreeLimits) -> Model fails LearnError {
  claim never panics
  claim succeeds == ((old source).rows.size > 0 and names_each_column_once(old source, names))
  claim if succeeds {
    identical(result.source, old source) and result.min_leaf == limits.min_leaf
  }

  claim if succeeds {
    result.order.map(position => result.source.columns[position].name) == names
  }

  order = resolve_order(source, names)
  if source.rows.is_empty() { fail :no_rows }

  ranked = parallel.filled_by(source.columns.size, position => ranks.rank_column(source, position))
  prove every column in ranked { column.has_rows(source.rows.size) }
  grown = parallel.filled_by(source.columns.size, position => {
    turn = order.find(position) else panic("the order has every column")
    trees.grow(ranked, order[..turn], position, limits)
  })

  Model { source, order, min_leaf: limits.min_leaf, ranked, trees: grown }
}

fn resolve_order(source: Table, names: [Text]) -> List<Size> fails LearnError {
  claim succeeds == names_each_column_once(source, names)
  claim if succeeds { is_order_of(source, result) and result.size == names.size }
  claim if succeeds {
    every turn, position in result { source.columns[position].name == names[turn] }
  }

  var order = Set<Size>()
  for turn, name in names {
    invariant order.size == turn
    invariant every earlier, position in order.keys() {
      position < source.columns.size and source.columns[position].name == names[earlier]
    }

    position = source.position(name) else fail :unknown_column(name)
    if not order.add(position) { fail :repeated_column(name) }
  }

  prove every turn, name in names {
    order.has(order.keys()[turn]) and source.columns[order.keys()[turn]].name == name
  }

  prove every position, column in source.columns {
    every turn, name in names {
      if name == column.name { order.keys()[turn] == position }
    }
  }

  for position, column in source.columns {
    prove order.has(position) or every name in names { name != column.name }
    if not order.has(position) { fail :omitted_column(column.name) }
  }

  order.into_list()
}

pub spec fn names_each_column_once(source: Table, names: [Text]) -> Bool {
  names.all_distinct(name => name)
    and (every name in names {
      any column in source.columns { column.name == name }
    })
    and every column in source.columns {
      any name in names { name == column.name }
    }
}

// Returns how many source rows are in each leaf of the tree for the column at this position.
pub fn Model.leaf_sizes(self, position: Size) -> List<Size> {
  require position < @source.columns.size

  @trees[position].leaf_sizes()
}

// Returns the source rows that may give this column its value, in a row whose earlier columns have
// these ranks.
internal fn Model.donors(self, position: Size, row_ranks: [Size]) -> [Size] {
  from self
  proved require position < @source.columns.size and row_ranks.size == @source.columns.size
  claim result == @leaf_for_ranks(position, row_ranks)
  claim result.size > 0 and every donor in result { donor < @source.rows.size }

  proof trees.leaf_is_sound(@trees[position], @ranked, @source.rows.size, row_ranks)
  @trees[position].matching_rows(row_ranks)
}

internal fn Model.rank(self, row: Size, position: Size) -> Size {
  proved require row < @source.rows.size and position < @source.columns.size
  claim result == @rank_of(position, @source.rows[row][position])

  @ranked[position].ranks[row]
}
