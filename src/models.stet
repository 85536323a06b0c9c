// What's learned from a table, which is a tree for each column that isn't computed.

part model_proofs

import parallel
import ./decimals
import ./declarations { Declaration, DeclarationError, Plan }
import ./ranks { RankedColumn }
import ./scales { Scale }
import ./tables { Table, Value }
import ./trees { LeafSize, Tree, TreeLimits }

// A model holds the whole source, so it's as confidential as the source is.
pub type Model {
  pub readonly source: Table,
  // The positions of the source's columns, in the order that they're drawn.
  pub readonly order: List<Size>,
  pub readonly min_leaf: LeafSize,
  // These two are indexed by a column's position in the source.
  plans: List<Plan>,
  trees: List<Tree?>,
  // These two have an item for each column's values, and then one for each column's gaps. The
  // second is empty except for a gap column, and an undeclared column needs no scale.
  ranked: List<RankedColumn>,
  scales: List<Scale>,
}
  claim @source.rows.size > 0 and is_order_of(@source, @order)
  claim @plans.size == @source.columns.size and @trees.size == @source.columns.size
  claim @ranked.size == 2 * @plans.size and @scales.size == 2 * @plans.size
  claim every position in 0..@plans.size { @ranked[position].stands_for(@source, position) }
  claim every position, grown in @trees {
    (grown is none) == (@plans[position] is :computed(_, _))
      and if grown is some(tree) {
        tree.min_leaf == @min_leaf and tree.sorts(@ranked, @source.rows.size)
      }
  }

  // A column is learned only from those before it.
  claim every turn, position in @order {
    position < @trees.size and if @trees[position] is some(tree) { tree.asks_only(@order[..turn]) }
  }

// Whether the order has the position of each column, once.
pub spec fn is_order_of(source: Table, order: [Size]) -> Bool {
  order.all_distinct(position => position)
    and (every position in order { position < source.columns.size })
    and every position in 0..source.columns.size {
      any listed in order { listed == position }
    }
}

// The indexes of the source rows in the leaf that a row's values lead to, in the tree for the
// column at this position. model_proofs.stet says which rows those are.
pub spec fn Model.matching_leaf(self, position: Int, row: [Value]) -> [Size] {
  // A leaf has at least the minimum number of different source rows, or else the whole source.
  claim if 0 <= position < @source.columns.size { result.size >= min(@min_leaf, @source.rows.size) }
  claim result.all_distinct(donor => donor) and every donor in result { donor < @source.rows.size }

  if @trees.get(position) is some(some(tree)) {
    proof trees.leaf_is_sound(tree, @ranked, @source.rows.size, ranks_in(self, row))
  }

  @leaf_for_ranks(position, ranks_in(self, row))
}

// Whether the row's value at this position comes from a source row in the leaf that matches it.
pub spec fn Model.has_donor(self, position: Int, row: [Value]) -> Bool {
  0 <= position < row.size and any donor in @matching_leaf(position, row) {
    @source.rows.get(donor) is some(own)
      and position < own.size
      and identical(own[position], row[position])
  }
}

// Whether the trees can give this row, because each of its values has a donor.
pub spec fn Model.can_give(self, row: [Value]) -> Bool {
  @source.supplies(row) and every position in 0..row.size { @has_donor(position, row) }
}

// Whether the trees can give the first `turns` columns of this row, in the model's order.
pub spec fn Model.can_begin(self, row: [Value], turns: Int) -> Bool {
  0 <= turns <= @order.size
    and @source.supplies(row)
    and every turn in 0..turns { @has_donor(@order[turn], row) }
}

pub spec fn Model.leaf_for_ranks(self, position: Int, row_ranks: [Size]) -> [Size] {
  if @trees.get(position) is some(some(tree)) { tree.leaf_for(row_ranks) } else { [] }
}

// A value that the source doesn't have is never drawn, so its rank doesn't matter.
pub spec fn Model.rank_of(self, position: Int, value: Value) -> Size {
  column = @ranked.get(position) else return 0
  row = @source.rows.find_where(own => own.get(position) == value) else return 0
  column.ranks.get(row) else 0
}

pub type LearnError = no_rows | unknown_column(Text) | repeated_column(Text) | omitted_column(Text)

LearnError is Shown {
  fn text(self) -> Text {
    match self {
      :no_rows => "the source has no rows to learn from"
      :unknown_column(name) => "the order names {name}, which isn't a column"
      :repeated_column(name) => "the order names {name} twice"
      :omitted_column(name) => "the order leaves out {name}"
    }
  }
}

pub fn learn(take source: Table, names: [Text], limits: TreeLimits) -> Model fails LearnError {
  claim never panics
  claim succeeds == ((old source).rows.size > 0 and names_each_column_once(old source, names))
  claim if succeeds {
    identical(result.source, old source) and result.min_leaf == limits.min_leaf
  }

  claim if succeeds {
    result.order.map(position => result.source.columns[position].name) == names
  }

  order = resolve_order(source, names)
  if source.rows.is_empty() { fail :no_rows }

  plans = List.filled(source.columns.size, Plan.undeclared)
  grow_model(source, order, plans, limits)
}

pub fn learn_with(
  take source: Table,
  names: [Text],
  declared: [Declaration],
  limits: TreeLimits,
) -> Model fails LearnError | DeclarationError {
  order = resolve_order(source, names)
  if source.rows.is_empty() { fail LearnError.no_rows }

  plans = declarations.resolve(source, order, declared)
  grow_model(source, order, plans, limits)
}

fn grow_model(
  take source: Table,
  take order: List<Size>,
  take plans: List<Plan>,
  limits: TreeLimits,
) -> Model {
  width = source.columns.size
  ranked = parallel.filled_by(2 * width, at => {
    if at < width { return ranks.rank_column(source, at) }
    ranks.rank_numbers(source_gaps(source, plans, at - width))
  })

  scales = parallel.filled_by(2 * width, at => {
    if at >= width {
      Scale.of_numbers(source_gaps(source, plans, at - width), ranked[at].ranks)
    } else if plans[at] is :undeclared {
      Scale.empty()
    } else {
      Scale.of_column(source, at, ranked[at].ranks)
    }
  })

  grown = parallel.filled_by(width, position => {
    if plans[position] is :computed(_, _) { return none }

    turn = order.find(position) else panic("the order has every column")
    target = if plans[position] is :gap(_) { width + position } else { position }
    some(trees.grow(ranked, known_from(plans, order[..turn]), target, limits))
  })

  Model { source, order, min_leaf: limits.min_leaf, plans, trees: grown, ranked, scales }
}

// There are none unless it's a gap column.
fn source_gaps(source: Table, plans: [Plan], position: Size) -> List<F64> {
  if plans[position] is :gap(base) { declarations.gaps_in(source, position, base) } else { [] }
}

// Returns what a tree may ask about these columns, which is their values and any gaps.
fn known_from(plans: [Plan], earlier: [Size]) -> List<Size> {
  var known = copy earlier
  for position in earlier {
    if plans[position] is :gap(_) { known.push(plans.size + position) }
  }

  known
}

fn resolve_order(source: Table, names: [Text]) -> List<Size> fails LearnError {
  claim succeeds == names_each_column_once(source, names)
  claim if succeeds { is_order_of(source, result) and result.size == names.size }
  claim if succeeds {
    every turn, position in result { source.columns[position].name == names[turn] }
  }

  var order = Set<Size>()
  for turn, name in names {
    invariant order.size == turn
    invariant every earlier, position in order.keys() {
      position < source.columns.size and source.columns[position].name == names[earlier]
    }

    position = source.position(name) else fail :unknown_column(name)
    if not order.add(position) { fail :repeated_column(name) }
  }

  prove every turn, name in names {
    order.has(order.keys()[turn]) and source.columns[order.keys()[turn]].name == name
  }

  prove every position, column in source.columns {
    every turn, name in names {
      if name == column.name { order.keys()[turn] == position }
    }
  }

  for position, column in source.columns {
    prove order.has(position) or every name in names { name != column.name }
    if not order.has(position) { fail :omitted_column(column.name) }
  }

  order.into_list()
}

pub spec fn names_each_column_once(source: Table, names: [Text]) -> Bool {
  names.all_distinct(name => name)
    and (every name in names {
      any column in source.columns { column.name == name }
    })
    and every column in source.columns {
      any name in names { name == column.name }
    }
}

internal fn Model.is_computed(self, position: Size) -> Bool {
  require position < @source.columns.size

  @plans[position] is :computed(_, _)
}

// This isn't a method, so that the package's callers don't see it.
pub fn plans_of(model: Model) -> [Plan] { model.plans }

// Returns how many source rows are in each leaf of the tree for the column at this position. A
// computed column has no leaves.
pub fn Model.leaf_sizes(self, position: Size) -> List<Size> {
  require position < @source.columns.size

  if @trees[position] is some(tree) { tree.leaf_sizes() } else { [] }
}

// Returns the source rows that may give this column its value, in a row whose earlier values and
// gaps have these ranks.
internal fn Model.donors(self, position: Size, row_ranks: [Size]) -> [Size] {
  from self
  proved require position < @source.columns.size and row_ranks.size == 2 * @source.columns.size
  claim result == @leaf_for_ranks(position, row_ranks)
  claim result.size > 0 and every donor in result { donor < @source.rows.size }

  some(tree) = @trees[position] else panic("only a computed column has no tree")
  proof trees.leaf_is_sound(tree, @ranked, @source.rows.size, row_ranks)
  tree.matching_rows(row_ranks)
}

internal fn Model.rank(self, row: Size, position: Size) -> Size {
  proved require row < @source.rows.size and position < @source.columns.size
  claim result == @rank_of(position, @source.rows[row][position])

  @ranked[position].ranks[row]
}

// Gives a row the donor's value for this column, or else its gap, and updates the row's ranks.
// Returns false if that leads to a number that isn't finite.
internal fn Model.donate(
  self,
  donor: Size,
  position: Size,
  edit row: List<Value>,
  edit row_ranks: List<Size>,
) -> Bool {
  own = @source.rows[donor]
  :gap(base) = @plans[position] else {
    row[position] = own[position]
    row_ranks[position] = @rank(donor, position)
    return true
  }

  start = row[base].as_number()
  end = decimals.add_gap(start, own[base].as_number(), own[position].as_number())
  rank = @scales[position].rank(:number(end)) else return false

  // The row's own gap differs from the donor's if the sum was rounded.
  gap_at = @plans.size + position
  gap_rank = @scales[gap_at].rank(:number(decimals.gap(start, end))) else return false
  row[position] = :number(end)
  row_ranks[position] = rank
  row_ranks[gap_at] = gap_rank
  true
}

// Gives a row what the user's function returns for this column, and updates the row's ranks.
// Returns false if the column can't hold that.
internal fn Model.compute(
  self,
  position: Size,
  edit row: List<Value>,
  edit row_ranks: List<Size>,
) -> Bool {
  :computed(inputs, _) = @plans[position] else panic("the column is computed")
  value = @plans[position].call(inputs.map(input => copy row[input]))
  row_ranks[position] = @scales[position].rank(value) else return false
  row[position] = value
  true
}
