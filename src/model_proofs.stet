// What's true of the leaf that matches a row, in terms of values and not of ranks.

part of models

// A source row is in a leaf exactly when its own values lead there.
pub proof fn leaves_hold_their_matches(model: Model, position: Size, row: [Value], donor: Size) {
  require position < model.source.columns.size and donor < model.source.rows.size

  spec leaf = model.matching_leaf(position, row)
  claim leaf.has(donor) == (model.matching_leaf(position, model.source.rows[donor]) == leaf)

  spec own = model.source.rows[donor]
  prove ranks_in(model, own) == trees.ranks_of(model.ranked, donor)
}

// The leaf depends only on the row so far, which is its columns that come earlier in the order.
pub proof fn later_columns_are_ignored(model: Model, turn: Size, a: [Value], b: [Value]) {
  require turn < model.order.size and a.size == model.source.columns.size and b.size == a.size
  require every position in model.order[..turn] { identical(a[position], b[position]) }

  spec position = model.order[turn]
  claim model.matching_leaf(position, a) == model.matching_leaf(position, b)

  earlier_ranks_find_the_leaf(model, turn, a, ranks_in(model, b))
}

internal proof fn earlier_ranks_find_the_leaf(
  model: Model,
  turn: Size,
  row: [Value],
  row_ranks: [Size],
) {
  require turn < model.order.size
    and row.size == model.source.columns.size
    and row_ranks.size == row.size
  require every position in model.order[..turn] {
    row_ranks[position] == model.rank_of(position, row[position])
  }

  spec position = model.order[turn]
  claim model.leaf_for_ranks(position, row_ranks) == model.matching_leaf(position, row)

  if model.trees[position] is some(tree) {
    trees.other_ranks_are_ignored(tree, model.order[..turn], row_ranks, ranks_in(model, row))
  }
}

// Taking the next column's value from a donor leaves the earlier columns as they were.
internal proof fn donor_extends_row(
  model: Model,
  turn: Size,
  before: [Value],
  donor: Size,
  after: [Value],
) {
  require turn < model.order.size and model.can_begin(before, turn)

  spec position = model.order[turn]

  require donor < model.source.rows.size
  require any listed in model.matching_leaf(position, before) { listed == donor }
  require identical(after, before.with_item_at(position, model.source.rows[donor][position]))

  claim model.can_begin(after, turn + 1)
  claim model.matching_leaf(position, after) == model.matching_leaf(position, before)

  prove every earlier in 0..=turn {
    model.matching_leaf(model.order[earlier], after)
      == model.matching_leaf(model.order[earlier], before)
  } by {
    later_columns_are_ignored(model, earlier, after, before)
  }
}

// A row that's been begun, with its other columns filled in from the first donor of each leaf.
internal spec fn Model.finished(self, row: [Value], turns: Int) -> [Value] {
  decreases max(@order.size - turns, 0)

  position = @order.get(turns) else return row
  own = @source.rows.get(@matching_leaf(position, row).get(0) else 0) else return row
  if position >= row.size { return row }
  @finished(row.with_item_at(position, own[position]), turns + 1)
}

// No leaf is empty, so every row that's been begun can be finished.
internal proof fn begun_row_can_be_finished(model: Model, row: [Value], turns: Size) {
  require model.can_begin(row, turns)
  decreases model.order.size - turns

  spec whole = model.finished(row, turns)
  claim model.can_give(whole)
  claim every turn in 0..turns { identical(whole[model.order[turn]], row[model.order[turn]]) }

  if turns < model.order.size {
    spec position = model.order[turns]
    spec donor = model.matching_leaf(position, row)[0]
    spec longer = row.with_item_at(position, model.source.rows[donor][position])
    donor_extends_row(model, turns, row, donor, longer)
    begun_row_can_be_finished(model, longer, turns + 1)
  }
}

spec fn ranks_in(model: Model, row: [Value]) -> [Size] {
  range_list(0, row.size).map(at => model.rank_of(at, row[at]))
}
