// What's true of the leaf that matches a row, in terms of values and not of ranks.

part of models

// A source row is in a leaf exactly when its own values lead there.
pub proof fn leaves_hold_their_matches(model: Model, position: Size, row: [Value], donor: Size) {
  require model.has_tree(position) and donor < model.source.rows.size

  spec leaf = model.matching_leaf(position, row)
  claim leaf.has(donor) == (model.matching_leaf(position, model.source.rows[donor]) == leaf)

  spec own = model.source.rows[donor]
  prove model.features.ranks_in(own) == trees.ranks_of(model.features.ranked, donor)
}

// The leaf depends only on the row so far, which is its columns that come earlier in the order.
pub proof fn later_columns_are_ignored(model: Model, turn: Size, a: [Value], b: [Value]) {
  require turn < model.order.size and a.size == model.source.columns.size and b.size == a.size
  require every position in model.order[..turn] { identical(a[position], b[position]) }

  spec position = model.order[turn]
  claim model.matching_leaf(position, a) == model.matching_leaf(position, b)

  earlier_ranks_find_the_leaf(model, turn, a, model.features.ranks_in(b))
}

// So do the values that a column is offered, and those that it can take.
pub proof fn offers_ignore_later_columns(
  model: Model,
  turn: Size,
  a: [Value],
  b: [Value],
  value: Value,
  step: F64?,
) {
  require turn < model.order.size and a.size == model.source.columns.size and b.size == a.size
  require every position in model.order[..turn] { identical(a[position], b[position]) }

  spec position = model.order[turn]
  claim model.offers(position, a, value, step) == model.offers(position, b, value, step)
  claim model.can_take(position, a, value) == model.can_take(position, b, value)

  later_columns_are_ignored(model, turn, a, b)

  // An importer whose function may panic needs this step.
  prove if model.plans[position] is :computed(inputs, _) {
    identical(values_at(inputs, a), values_at(inputs, b))
  }
}

internal proof fn earlier_ranks_find_the_leaf(
  model: Model,
  turn: Size,
  row: [Value],
  row_ranks: [Size],
) {
  require turn < model.order.size
    and row.size == model.source.columns.size
    and model.fits_features(row_ranks)
  require every position in model.order[..turn] { model.is_ranked(position, row, row_ranks) }

  spec position = model.order[turn]
  claim model.leaf_for_ranks(position, row_ranks) == model.matching_leaf(position, row)

  if model.trees[position] is some(tree) {
    trees.other_ranks_are_ignored(tree, row_ranks, model.features.ranks_in(row))
  }
}

// Taking the next column's value leaves the earlier columns as they were.
internal proof fn value_extends_row(
  model: Model,
  turn: Size,
  before: [Value],
  value: Value,
  after: [Value],
  steps: [Step],
) {
  require turn < model.order.size and model.can_begin(before, turn, steps)

  spec position = model.order[turn]

  require model.offers(position, before, value, model.step_at(position, steps))
    and model.can_take(position, before, value)
  require identical(after, before.with_item_at(position, value))

  claim model.can_begin(after, turn + 1, steps)
  claim model.matching_leaf(position, after) == model.matching_leaf(position, before)

  later_columns_are_ignored(model, turn, after, before)
  prove every earlier in 0..=turn { model.is_filled(model.order[earlier], after, steps) } by {
    spec at = model.order[earlier]
    offers_ignore_later_columns(model, earlier, after, before, after[at], model.step_at(at, steps))
  }
}

// It leaves their ranks as they were too.
internal proof fn ranks_are_kept(
  model: Model,
  turn: Size,
  before: [Value],
  ranks_before: [Size],
  after: [Value],
  ranks_after: [Size],
) {
  require turn < model.order.size and before.size == model.plans.size and after.size == before.size

  spec position = model.order[turn]

  require identical(after, before.with_item_at(position, after[position]))
  require model.keeps_other_ranks(position, ranks_before, ranks_after)
  require every earlier in model.order[..turn] { model.is_ranked(earlier, before, ranks_before) }

  claim every earlier in model.order[..turn] { model.is_ranked(earlier, after, ranks_after) }
}

internal proof fn begun_row_is_rounded(model: Model, row: [Value], turns: Int, steps: [Step]) {
  require model.can_begin(row, turns, steps)
  claim every turn in 0..turns { model.is_rounded(model.order[turn], row, steps) }
}

// A row that's been begun, with its other columns filled in from the first donor of each leaf.
internal spec fn Model.finished(self, row: [Value], turns: Int) -> [Value] {
  decreases max(@order.size - turns, 0)

  position = @order.get(turns) else return row
  own = @source.rows.get(@matching_leaf(position, row).get(0) else 0) else return row
  if position >= row.size { return row }
  @finished(row.with_item_at(position, own[position]), turns + 1)
}

// No leaf is empty, so with nothing declared or rounded, every row that's been begun can be
// finished.
internal proof fn begun_row_can_be_finished(model: Model, row: [Value], turns: Size) {
  require model.declares_nothing() and model.can_begin(row, turns, [])
  decreases model.order.size - turns

  spec whole = model.finished(row, turns)
  claim model.can_give(whole)
  claim every turn in 0..turns { identical(whole[model.order[turn]], row[model.order[turn]]) }

  if turns < model.order.size {
    spec position = model.order[turns]
    spec donor = model.matching_leaf(position, row)[0]
    spec longer = row.with_item_at(position, model.source.rows[donor][position])
    value_extends_row(model, turns, row, model.source.rows[donor][position], longer, [])
    begun_row_can_be_finished(model, longer, turns + 1)
  }
}

// The next three say what `can_give_with` means for each sort of column. `rounded` leaves a value
// as it is if its column has no step.

pub proof fn value_is_a_donors(model: Model, row: [Value], position: Int, steps: [Step]) {
  require model.can_give_with(row, steps)
    and 0 <= position < row.size
    and not model.is_declared(position)
  claim model.has_tree(position) and any donor in model.matching_leaf(position, row) {
    identical(
      rounded(model.source.rows[donor][position], model.step_at(position, steps)),
      row[position],
    )
  }
}

pub proof fn gap_is_a_donors(
  model: Model,
  row: [Value],
  position: Size,
  base: Size,
  steps: [Step],
) {
  require model.can_give_with(row, steps) and position < row.size
  require plans_of(model)[position] is :gap(own_base) and own_base == base
  claim model.has_tree(position) and base < row.size
  claim any donor in model.matching_leaf(position, row) {
    spec own = model.source.rows[donor]
    row[base] is :number(start)
      and own[base] is :number(own_start)
      and own[position] is :number(own_end)
      and row[position] == rounded(
        :number(decimals.add_gap(start, own_start, own_end)),
        model.step_at(position, steps),
      )
  }
}

pub proof fn value_is_the_functions(model: Model, row: [Value], position: Size, steps: [Step]) {
  require model.can_give_with(row, steps) and position < row.size

  spec plan = plans_of(model)[position]
  claim if plan is :computed(inputs, _) {
    spec values = values_at(inputs, row)
    plan.call(values) returns _
      and identical(rounded(plan.call(values), model.step_at(position, steps)), row[position])
  }
}
