// What's learned from a table, which is a tree for each column that isn't computed.

part model_meanings, model_proofs

import parallel
import ./decimals
import ./declarations { Declaration, DeclarationError, Plan }
import ./features { Features }
import ./steps { Step, is_rounded_to, round_to, rounded, size_for }
import ./tables { Table, Value }
import ./trees { LeafSize, Tree, TreeLimits }

// A model holds the whole source, so it's as confidential as the source is.
pub type Model {
  pub readonly source: Table,
  // The positions of the source's columns, in the order that they're drawn.
  pub readonly order: List<Size>,
  pub readonly min_leaf: LeafSize,
  // These two are indexed by a column's position in the source.
  plans: List<Plan>,
  trees: List<Tree?>,
  features: Features,
}
  claim @source.rows.size > 0 and is_order_of(@source, @order)
  claim declarations.plans_suit(@plans, @source, @order) and @trees.size == @plans.size
  claim @features.are_for(@source, @plans)
  claim every position, plan in @plans {
    if plan is :gap(base) {
      base != position and declarations.has_gaps(@source, position, base)
    }
  }

  claim every position, grown in @trees {
    (grown is none) == (@plans[position] is :computed(_, _))
      and if grown is some(tree) {
        tree.min_leaf == @min_leaf
          and tree.sorts(@features.ranked, @source.rows.size)
          and tree.asks_only(asked => asked < @features.ranked.size)
      }
  }

  // A column is learned only from those before it.
  claim every turn, position in @order {
    position < @trees.size
      and if @trees[position] is some(tree) {
        tree.asks_only(asked => @features.is_among(asked, @order[..turn]))
      }
  }

// Whether the order has the position of each column, once.
pub spec fn is_order_of(source: Table, order: [Size]) -> Bool {
  order.all_distinct(position => position)
    and (every position in order { position < source.columns.size })
    and every position in 0..source.columns.size {
      any listed in order { listed == position }
    }
}

pub type LearnError = no_rows | unknown_column(Text) | repeated_column(Text) | omitted_column(Text)

LearnError is Shown {
  fn text(self) -> Text {
    match self {
      :no_rows => "the source has no rows to learn from"
      :unknown_column(name) => "the order names {name}, which isn't a column"
      :repeated_column(name) => "the order names {name} twice"
      :omitted_column(name) => "the order leaves out {name}"
    }
  }
}

pub fn learn(take source: Table, names: [Text], limits: TreeLimits) -> Model fails LearnError {
  claim never panics
  claim succeeds == ((old source).rows.size > 0 and names_each_column_once(old source, names))
  claim if succeeds {
    identical(result.source, old source) and result.min_leaf == limits.min_leaf
  }

  claim if succeeds {
    result.order.map(position => result.source.columns[position].name) == names
  }

  claim if succeeds { result.declares_nothing() }

  order = resolve_order(source, names)
  if source.rows.is_empty() { fail :no_rows }

  plans = List.filled(source.columns.size, Plan.undeclared)
  grow_model(source, order, plans, limits)
}

pub fn learn_with(
  take source: Table,
  names: [Text],
  declared: [Declaration],
  limits: TreeLimits,
) -> Model fails LearnError | DeclarationError {
  claim never panics
  claim fails LearnError
    == not ((old source).rows.size > 0 and names_each_column_once(old source, names))
  claim if not fails LearnError(_) {
    succeeds == declarations.are_acceptable(declared, old source, positions_of(old source, names))
  }

  claim if succeeds {
    identical(result.source, old source) and result.min_leaf == limits.min_leaf
  }

  claim if succeeds {
    result.order.map(position => result.source.columns[position].name) == names
  }

  claim if succeeds { result.declares(declared) }

  order = resolve_order(source, names)
  if source.rows.is_empty() { fail LearnError.no_rows }

  plans = declarations.resolve(source, order, declared)
  grow_model(source, order, plans, limits)
}

fn grow_model(
  take source: Table,
  take order: List<Size>,
  take plans: List<Plan>,
  limits: TreeLimits,
) -> Model {
  proved require source.rows.size > 0 and is_order_of(source, order)
  proved require declarations.plans_suit(plans, source, order)
  claim never panics
  claim identical(result.source, old source) and result.order == old order
  claim identical(result.plans, old plans) and result.min_leaf == limits.min_leaf

  features = Features.new(source, plans)
  grown = parallel.filled_by(source.columns.size, position => {
    if plans[position] is :computed(_, _) { return none }

    turn = order.find(position) else panic("the order has every column")
    earlier = features.of_columns(order[..turn])
    some(trees.grow(features.ranked, earlier, features.learned_for(position), limits))
  })

  Model { source, order, min_leaf: limits.min_leaf, plans, trees: grown, features }
}

fn resolve_order(source: Table, names: [Text]) -> List<Size> fails LearnError {
  claim succeeds == names_each_column_once(source, names)
  claim if succeeds { is_order_of(source, result) and result.size == names.size }
  claim if succeeds {
    every turn, position in result { source.columns[position].name == names[turn] }
  }

  var order = Set<Size>()
  for turn, name in names {
    invariant order.size == turn
    invariant every earlier, position in order.keys() {
      position < source.columns.size and source.columns[position].name == names[earlier]
    }

    position = source.position(name) else fail :unknown_column(name)
    if not order.add(position) { fail :repeated_column(name) }
  }

  prove every turn, name in names {
    order.has(order.keys()[turn]) and source.columns[order.keys()[turn]].name == name
  }

  prove every position, column in source.columns {
    every turn, name in names {
      if name == column.name { order.keys()[turn] == position }
    }
  }

  for position, column in source.columns {
    prove order.has(position) or every name in names { name != column.name }
    if not order.has(position) { fail :omitted_column(column.name) }
  }

  order.into_list()
}

pub spec fn positions_of(source: Table, names: [Text]) -> [Size] {
  names.map(name => source.columns.find_where(column => column.name == name) else 0)
}

pub spec fn names_each_column_once(source: Table, names: [Text]) -> Bool {
  names.all_distinct(name => name)
    and (every name in names {
      any column in source.columns { column.name == name }
    })
    and every column in source.columns {
      any name in names { name == column.name }
    }
}

internal fn Model.is_computed(self, position: Size) -> Bool {
  proved require position < @source.columns.size
  claim result == not @has_tree(position)

  @plans[position] is :computed(_, _)
}

// This isn't a method, so that the package's callers don't see it.
pub fn plans_of(model: Model) -> [Plan] { model.plans }

// Returns how many source rows are in each leaf of the tree for the column at this position. A
// computed column has no leaves.
pub fn Model.leaf_sizes(self, position: Size) -> List<Size> {
  require position < @source.columns.size

  if @trees[position] is some(tree) { tree.leaf_sizes() } else { [] }
}

// Returns the ranks of a row that has no values yet. There's one for each feature.
internal fn Model.blank_ranks(self) -> List<Size> {
  claim @fits_features(result)

  List.filled(@features.ranked.size, Size(0))
}

// Returns the source rows that may give this column its value, in a row whose earlier values and
// gaps have these ranks.
internal fn Model.donors(self, position: Size, row_ranks: [Size]) -> [Size] {
  from self
  proved require @has_tree(position) and @fits_features(row_ranks)
  claim result == @leaf_for_ranks(position, row_ranks)
  claim result.size > 0 and every donor in result { donor < @source.rows.size }

  some(tree) = @trees[position] else panic("only a computed column has no tree")
  proof trees.leaf_is_sound(tree, @features.ranked, @source.rows.size, row_ranks)
  tree.matching_rows(row_ranks)
}

internal fn Model.rank(self, row: Size, position: Size) -> Size {
  proved require row < @source.rows.size and position < @source.columns.size
  claim result == @rank_of(position, @source.rows[row][position])

  @features.ranked[position].ranks[row]
}

// Returns the size of each column's step, if it has one.
internal fn Model.step_sizes(self, steps: [Step]) -> List<F64?> {
  claim @are_step_sizes(result, steps)

  @source.columns.map(column => steps.first_where(step => step.column == column.name)?.size)
}

// Returns a source row with its numbers rounded as a draw would round them, so a gap is added to
// its rounded base. Returns none if that leads to a number that isn't finite.
internal fn Model.rounded_row(self, donor: Size, step_sizes: [F64?]) -> List<Value>? {
  proved require donor < @source.rows.size and step_sizes.size == @source.columns.size
  claim if result is some(row) {
    tables.is_row_of(@source.columns, row)
      and every position, step in step_sizes { is_rounded_to(row[position], step) }
  }

  var row = copy @source.rows[donor]
  for turn, position in @order {
    invariant every done in @order[..turn] { is_rounded_to(row[done], step_sizes[done]) }

    if row[position] is :category(_) { continue }
    value = @donation(donor, position, step_sizes[position], row)
    if not value.fits(:number) { return none }
    row[position] = value
  }

  row
}

// Returns the donor's value for this column, or else the row's base plus the donor's gap, rounded
// to any step.
fn Model.donation(self, donor: Size, position: Size, step: F64?, row: [Value]) -> Value {
  proved require donor < @source.rows.size and position < @source.columns.size
  proved require tables.is_row_of(@source.columns, row)
  claim identical(result, rounded(@gift(donor, position, row), step))

  own = @source.rows[donor]
  :gap(base) = @plans[position] else return round_to(own[position], step)
  end = decimals.add_gap(row[base].as_number(), own[base].as_number(), own[position].as_number())
  round_to(:number(end), step)
}

// Returns what the user's function gives for this column, rounded to any step.
fn Model.computation(self, position: Size, step: F64?, row: [Value]) -> Value {
  proved require position < @plans.size and not @has_tree(position) and row.size == @plans.size
  claim @offers(position, row, result, step)

  :computed(inputs, _) = @plans[position] else panic("the column is computed")
  round_to(@plans[position].call(inputs.map(input => copy row[input])), step)
}

// Gives a row its value for this column, and updates the row's ranks. There's a donor unless the
// column is computed. Returns false if the column can't take the value.
internal fn Model.fill(
  self,
  position: Size,
  donor: Size?,
  step: F64?,
  edit row: List<Value>,
  edit row_ranks: List<Size>,
) -> Bool {
  proved require position < @plans.size and (donor is not none) == @has_tree(position)
  proved require if donor is some(own) { @matching_leaf(position, row).has(own) }
  proved require tables.is_row_of(@source.columns, row) and @fits_features(row_ranks)
  claim if result {
    row.size == (old row).size
      and identical(row, (old row).with_item_at(position, row[position]))
      and @offers(position, old row, row[position], step)
      and @can_take(position, old row, row[position])
      and @is_ranked(position, row, row_ranks)
  } else {
    identical(row, old row) and (@is_declared(position) or step is not none) and any value: Value {
      @offers(position, old row, value, step) and not @can_take(position, old row, value)
    }
  }

  claim if donor is some(own) {
    spec given = rounded(@gift(own, position, old row), step)
    result == @can_take(position, old row, given)
      and (not result or identical(row[position], given))
  }

  claim @keeps_other_ranks(position, old row_ranks, row_ranks)

  // A donor's own value has the donor's rank, which saves searching for it.
  if donor is some(own) and @plans[position] is :undeclared and step is none {
    row[position] = @source.rows[own][position]
    row_ranks[position] = @rank(own, position)
    return true
  }

  value = match donor {
    some(own) => @donation(own, position, step, row)
    none => @computation(position, step, row)
  }

  if not @features.rank_cell(position, value, row, edit row_ranks) { return false }
  row[position] = value
  true
}
