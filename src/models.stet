// What's learned from a table, which is a tree for each column that isn't computed.

part model_meanings, model_proofs

import parallel
import ./decimals
import ./declarations { Declaration, DeclarationError, Plan }
import ./ranks { RankedColumn }
import ./scales { Scale }
import ./steps { Rounding, Step, is_rounded_to, rounded, size_for }
import ./tables { Table, Value }
import ./trees { LeafSize, Tree, TreeLimits }

// A model holds the whole source, so it's as confidential as the source is.
pub type Model {
  pub readonly source: Table,
  // The positions of the source's columns, in the order that they're drawn.
  pub readonly order: List<Size>,
  pub readonly min_leaf: LeafSize,
  // These two are indexed by a column's position in the source.
  plans: List<Plan>,
  trees: List<Tree?>,
  // These two have an item for each column's values, and then one for each column's gaps. The
  // second is empty except for a gap column, and an undeclared column needs no scale.
  ranked: List<RankedColumn>,
  scales: List<Scale>,
}
  claim @source.rows.size > 0 and is_order_of(@source, @order)
  claim declarations.plans_suit(@plans, @source, @order) and @trees.size == @plans.size
  claim @ranked.size == 2 * @plans.size and @scales.size == 2 * @plans.size
  claim every position, plan in @plans {
    if plan is :gap(base) {
      base != position and declarations.has_gaps(@source, position, base)
    }
  }

  claim every position, plan in @plans {
    @ranked[position].stands_for(@source, position)
      and (plan is :undeclared
        or @scales[position].is_for(@source, position, @ranked[position].ranks))
  }

  claim every position, plan in @plans {
    ranks_gaps(
      @ranked[@plans.size + position],
      @scales[@plans.size + position],
      @source,
      position,
      plan,
    )
  }

  claim every position, grown in @trees {
    (grown is none) == (@plans[position] is :computed(_, _))
      and if grown is some(tree) {
        tree.min_leaf == @min_leaf
          and tree.sorts(@ranked, @source.rows.size)
          and tree.asks_below(@ranked.size)
      }
  }

  // A column is learned only from those before it.
  claim every turn, position in @order {
    position < @trees.size
      and if @trees[position] is some(tree) {
        every asked: Size {
          not tree.asks_about(asked) or is_known(asked, @plans, @order[..turn])
        }
      }
  }

// Whether the order has the position of each column, once.
pub spec fn is_order_of(source: Table, order: [Size]) -> Bool {
  order.all_distinct(position => position)
    and (every position in order { position < source.columns.size })
    and every position in 0..source.columns.size {
      any listed in order { listed == position }
    }
}

pub type LearnError = no_rows | unknown_column(Text) | repeated_column(Text) | omitted_column(Text)

LearnError is Shown {
  fn text(self) -> Text {
    match self {
      :no_rows => "the source has no rows to learn from"
      :unknown_column(name) => "the order names {name}, which isn't a column"
      :repeated_column(name) => "the order names {name} twice"
      :omitted_column(name) => "the order leaves out {name}"
    }
  }
}

pub fn learn(take source: Table, names: [Text], limits: TreeLimits) -> Model fails LearnError {
  claim never panics
  claim succeeds == ((old source).rows.size > 0 and names_each_column_once(old source, names))
  claim if succeeds {
    identical(result.source, old source) and result.min_leaf == limits.min_leaf
  }

  claim if succeeds {
    result.order.map(position => result.source.columns[position].name) == names
  }

  claim if succeeds { result.declares_nothing() }

  order = resolve_order(source, names)
  if source.rows.is_empty() { fail :no_rows }

  plans = List.filled(source.columns.size, Plan.undeclared)
  grow_model(source, order, plans, limits)
}

pub fn learn_with(
  take source: Table,
  names: [Text],
  declared: [Declaration],
  limits: TreeLimits,
) -> Model fails LearnError | DeclarationError {
  claim never panics
  claim fails LearnError
    == not ((old source).rows.size > 0 and names_each_column_once(old source, names))
  claim if not fails LearnError(_) {
    succeeds == declarations.are_acceptable(declared, old source, positions_of(old source, names))
  }

  claim if succeeds {
    identical(result.source, old source) and result.min_leaf == limits.min_leaf
  }

  claim if succeeds {
    result.order.map(position => result.source.columns[position].name) == names
  }

  claim if succeeds { result.declares(declared) }

  order = resolve_order(source, names)
  if source.rows.is_empty() { fail LearnError.no_rows }

  plans = declarations.resolve(source, order, declared)
  grow_model(source, order, plans, limits)
}

fn grow_model(
  take source: Table,
  take order: List<Size>,
  take plans: List<Plan>,
  limits: TreeLimits,
) -> Model {
  proved require source.rows.size > 0 and is_order_of(source, order)
  proved require declarations.plans_suit(plans, source, order)
  claim never panics
  claim identical(result.source, old source) and result.order == old order
  claim identical(result.plans, old plans) and result.min_leaf == limits.min_leaf

  width = source.columns.size
  (ranked, scales) = rank_source(source, plans)
  grown = parallel.filled_by(width, position => {
    if plans[position] is :computed(_, _) { return none }

    turn = order.find(position) else panic("the order has every column")
    target = if plans[position] is :gap(_) { width + position } else { position }
    some(trees.grow(ranked, known_from(plans, order[..turn]), target, limits))
  })

  Model { source, order, min_leaf: limits.min_leaf, plans, trees: grown, ranked, scales }
}

// Returns a model's `ranked` and `scales`.
fn rank_source(source: Table, plans: [Plan]) -> (List<RankedColumn>, List<Scale>) {
  proved require source.rows.size > 0 and plans.size == source.columns.size
  proved require every position, plan in plans {
    if plan is :gap(base) { declarations.has_gaps(source, position, base) }
  }

  claim result.0.size == 2 * plans.size and result.1.size == 2 * plans.size
  claim every position, plan in plans {
    result.0[position].stands_for(source, position)
      and (plan is :undeclared
        or result.1[position].is_for(source, position, result.0[position].ranks))
  }

  claim every position, plan in plans {
    spec at = plans.size + position
    ranks_gaps(result.0[at], result.1[at], source, position, plan)
  }

  ranked = parallel.filled_by(plans.size, position => ranks.rank_column(source, position))
  var scales = List<Scale>(), gap_ranks = List<RankedColumn>(), gap_scales = List<Scale>()
  for position, plan in plans {
    invariant scales.size == position and gap_ranks.size == position and gap_scales.size == position
    invariant every done in 0..position {
      plans[done] is :undeclared or scales[done].is_for(source, done, ranked[done].ranks)
    }

    invariant every done in 0..position {
      ranks_gaps(gap_ranks[done], gap_scales[done], source, done, plans[done])
    }

    scales.push(
      if plan is :undeclared {
        Scale.empty()
      } else {
        Scale.of_column(source, position, ranked[position])
      }
    )

    (gaps, scale) = rank_gaps(source, position, plan)
    gap_ranks.push(gaps)
    gap_scales.push(scale)
  }

  (ranked + gap_ranks, scales + gap_scales)
}

fn rank_gaps(source: Table, position: Size, plan: Plan) -> (RankedColumn, Scale) {
  proved require source.rows.size > 0
  proved require if plan is :gap(base) { declarations.has_gaps(source, position, base) }
  claim ranks_gaps(result.0, result.1, source, position, plan)
  claim never panics

  :gap(base) = plan else return (RankedColumn { kind: :number, ranks: [] }, Scale.empty())
  gaps = declarations.gaps_in(source, position, base)
  ranked = ranks.rank_numbers(gaps)
  scale = Scale.of_numbers(gaps, ranked.ranks)
  (ranked, scale)
}

// Returns what a tree may ask about these columns, which is their values and any gaps.
fn known_from(plans: [Plan], earlier: [Size]) -> List<Size> {
  proved require every position in earlier { position < plans.size }
  claim every at in result { is_known(at, plans, earlier) }

  var known = copy earlier
  for position in earlier {
    if plans[position] is :gap(_) { known.push(plans.size + position) }
  }

  known
}

fn resolve_order(source: Table, names: [Text]) -> List<Size> fails LearnError {
  claim succeeds == names_each_column_once(source, names)
  claim if succeeds { is_order_of(source, result) and result.size == names.size }
  claim if succeeds {
    every turn, position in result { source.columns[position].name == names[turn] }
  }

  var order = Set<Size>()
  for turn, name in names {
    invariant order.size == turn
    invariant every earlier, position in order.keys() {
      position < source.columns.size and source.columns[position].name == names[earlier]
    }

    position = source.position(name) else fail :unknown_column(name)
    if not order.add(position) { fail :repeated_column(name) }
  }

  prove every turn, name in names {
    order.has(order.keys()[turn]) and source.columns[order.keys()[turn]].name == name
  }

  prove every position, column in source.columns {
    every turn, name in names {
      if name == column.name { order.keys()[turn] == position }
    }
  }

  for position, column in source.columns {
    prove order.has(position) or every name in names { name != column.name }
    if not order.has(position) { fail :omitted_column(column.name) }
  }

  order.into_list()
}

pub spec fn positions_of(source: Table, names: [Text]) -> [Size] {
  names.map(name => source.columns.find_where(column => column.name == name) else 0)
}

pub spec fn names_each_column_once(source: Table, names: [Text]) -> Bool {
  names.all_distinct(name => name)
    and (every name in names {
      any column in source.columns { column.name == name }
    })
    and every column in source.columns {
      any name in names { name == column.name }
    }
}

internal fn Model.is_computed(self, position: Size) -> Bool {
  proved require position < @source.columns.size
  claim result == not @has_tree(position)

  @plans[position] is :computed(_, _)
}

// This isn't a method, so that the package's callers don't see it.
pub fn plans_of(model: Model) -> [Plan] { model.plans }

// Returns how many source rows are in each leaf of the tree for the column at this position. A
// computed column has no leaves.
pub fn Model.leaf_sizes(self, position: Size) -> List<Size> {
  require position < @source.columns.size

  if @trees[position] is some(tree) { tree.leaf_sizes() } else { [] }
}

// Returns the source rows that may give this column its value, in a row whose earlier values and
// gaps have these ranks.
internal fn Model.donors(self, position: Size, row_ranks: [Size]) -> [Size] {
  from self
  proved require @has_tree(position) and row_ranks.size == 2 * @source.columns.size
  claim result == @leaf_for_ranks(position, row_ranks)
  claim result.size > 0 and every donor in result { donor < @source.rows.size }

  some(tree) = @trees[position] else panic("only a computed column has no tree")
  proof trees.leaf_is_sound(tree, @ranked, @source.rows.size, row_ranks)
  tree.matching_rows(row_ranks)
}

internal fn Model.rank(self, row: Size, position: Size) -> Size {
  proved require row < @source.rows.size and position < @source.columns.size
  claim result == @rank_of(position, @source.rows[row][position])

  @ranked[position].ranks[row]
}

// Returns how a draw with these steps rounds the column at this position.
internal fn Model.rounding(self, position: Size, steps: [Step]) -> Rounding {
  proved require position < @source.columns.size
  claim identical(result.step, @step_at(position, steps)) and @can_round(position, result)

  step = steps.first_where(own => own.column == @source.columns[position].name)?.size
  scale = if step is none { none } else { @make_scale(position) }
  Rounding { step, scale: scale else Scale.empty() }
}

// Returns none for a declared column, which already has one.
fn Model.make_scale(self, position: Size) -> Scale? {
  proved require position < @source.columns.size
  claim (result is none) == @is_declared(position)
  claim if result is some(scale) { scale.is_for(@source, position, @ranked[position].ranks) }

  if @plans[position] is not :undeclared { return none }
  Scale.of_column(@source, position, @ranked[position])
}

// Returns a source row with its numbers rounded as a draw would round them, so a gap is added to
// its rounded base. Returns none if that leads to a number that isn't finite.
internal fn Model.rounded_row(self, donor: Size, roundings: [Rounding]) -> List<Value>? {
  proved require donor < @source.rows.size and roundings.size == @source.columns.size
  claim if result is some(row) {
    tables.is_row_of(@source.columns, row)
      and every position, rounding in roundings { is_rounded_to(row[position], rounding.step) }
  }

  own = @source.rows[donor]
  var row = copy own
  for turn, position in @order {
    invariant tables.is_row_of(@source.columns, row)
    invariant every done in @order[..turn] { is_rounded_to(row[done], roundings[done].step) }

    :number(number) = own[position] else continue
    value = roundings[position].apply(
      if @plans[position] is :gap(base) {
        decimals.add_gap(row[base].as_number(), own[base].as_number(), number)
      } else {
        number
      }
    )

    if not value.is_finite() { return none }
    row[position] = :number(value)
  }

  row
}

// Gives a row the donor's value for this column, or else its gap, rounded to any step, and updates
// the row's ranks. Returns false if that leads to a number that isn't finite.
internal fn Model.donate(
  self,
  donor: Size,
  position: Size,
  rounding: Rounding,
  edit row: List<Value>,
  edit row_ranks: List<Size>,
) -> Bool {
  spec given = rounded(@gift(donor, position, old row), rounding.step)
  proved require donor < @source.rows.size
    and @has_tree(position)
    and @can_round(position, rounding)
  proved require tables.is_row_of(@source.columns, row) and row_ranks.size == 2 * row.size
  claim result == @can_take(position, old row, given)
  claim result or @is_declared(position) or rounding.step is not none
  claim if result { identical(row, (old row).with_item_at(position, given)) }
  claim if result { @is_ranked(position, row, row_ranks) }
  claim keeps_other_ranks(old row_ranks, row_ranks, position, @plans.size)

  own = @source.rows[donor]
  :gap(base) = @plans[position] else {
    if rounding.step is not none and own[position] is :number(number) {
      value = Value.number(rounding.apply(number))
      row_ranks[position] = rounding.scale.rank(value) else return false
      row[position] = value
    } else {
      row[position] = own[position]
      row_ranks[position] = @rank(donor, position)
    }

    return true
  }

  start = row[base].as_number()
  end = rounding.apply(decimals.add_gap(start, own[base].as_number(), own[position].as_number()))
  rank = @scales[position].rank(:number(end)) else return false

  // The row's own gap differs from the donor's if the sum was rounded.
  gap_at = @plans.size + position
  gap_rank = @scales[gap_at].rank(:number(decimals.gap(start, end))) else return false
  row[position] = :number(end)
  row_ranks[position] = rank
  row_ranks[gap_at] = gap_rank
  true
}

// Gives a row what the user's function returns for this column, rounded to any step, and updates
// the row's ranks. Returns false if the column can't hold that.
internal fn Model.compute(
  self,
  position: Size,
  rounding: Rounding,
  edit row: List<Value>,
  edit row_ranks: List<Size>,
) -> Bool {
  proved require position < @plans.size and not @has_tree(position)
  proved require tables.is_row_of(@source.columns, row) and row_ranks.size == 2 * row.size
  claim if result {
    row.size == (old row).size
      and identical(row, (old row).with_item_at(position, row[position]))
      and @offers(position, old row, row[position], rounding.step)
      and @can_take(position, old row, row[position])
      and @is_ranked(position, row, row_ranks)
  } else {
    any value: Value {
      @offers(position, old row, value, rounding.step) and not @can_take(position, old row, value)
    }
  }

  claim keeps_other_ranks(old row_ranks, row_ranks, position, @plans.size)

  :computed(inputs, _) = @plans[position] else panic("the column is computed")
  var value = @plans[position].call(inputs.map(input => copy row[input]))
  if value is :number(number) { value = :number(rounding.apply(number)) }
  row_ranks[position] = @scales[position].rank(value) else return false
  row[position] = value
  true
}
