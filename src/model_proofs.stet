// What's true of the leaf that matches a row, in terms of values and not of ranks.

part of models

// A leaf has at least the minimum number of different source rows, or else the whole source.
pub proof fn leaves_are_large(model: Model, position: Size, row: [Value]) {
  require position < model.source.columns.size

  spec leaf = model.matching_leaf(position, row)
  claim leaf.size >= min(model.min_leaf, model.source.rows.size)
  claim leaf.all_distinct(donor => donor) and every donor in leaf { donor < model.source.rows.size }

  trees.leaf_is_sound(
    model.trees[position],
    model.ranked,
    model.source.rows.size,
    ranks_in(model, row),
  )
}

// A source row is in a leaf exactly when its own values lead there.
pub proof fn leaves_hold_their_matches(model: Model, position: Size, row: [Value], donor: Size) {
  require position < model.source.columns.size and donor < model.source.rows.size

  spec leaf = model.matching_leaf(position, row)
  claim leaf.has(donor) == (model.matching_leaf(position, model.source.rows[donor]) == leaf)

  spec own = model.source.rows[donor]
  prove every at in 0..own.size { model.rank_of(at, own[at]) == model.ranked[at].ranks[donor] } by {
    rank_is_the_rows_own(model, donor, at)
  }

  prove ranks_in(model, own) == trees.ranks_of(model.ranked, donor)
  trees.leaf_is_sound(
    model.trees[position],
    model.ranked,
    model.source.rows.size,
    ranks_in(model, row),
  )
}

// The leaf depends only on the row so far, which is its columns that come earlier in the order.
pub proof fn later_columns_are_ignored(model: Model, turn: Size, a: [Value], b: [Value]) {
  require turn < model.order.size and a.size == model.source.columns.size and b.size == a.size
  require every position in model.order[..turn] { identical(a[position], b[position]) }

  spec position = model.order[turn]
  claim model.matching_leaf(position, a) == model.matching_leaf(position, b)

  earlier_ranks_find_the_leaf(model, turn, a, ranks_in(model, b))
}

internal proof fn earlier_ranks_find_the_leaf(
  model: Model,
  turn: Size,
  row: [Value],
  row_ranks: [Size],
) {
  require turn < model.order.size
    and row.size == model.source.columns.size
    and row_ranks.size == row.size
  require every position in model.order[..turn] {
    row_ranks[position] == model.rank_of(position, row[position])
  }

  spec position = model.order[turn]
  claim model.leaf_for_ranks(position, row_ranks) == model.matching_leaf(position, row)

  trees.other_ranks_are_ignored(
    model.trees[position],
    model.order[..turn],
    row_ranks,
    ranks_in(model, row),
  )
}

proof fn rank_is_the_rows_own(model: Model, row: Int, position: Int) {
  require 0 <= row < model.source.rows.size and 0 <= position < model.source.columns.size
  claim model.rank_of(position, model.source.rows[row][position])
    == model.ranked[position].ranks[row]
}

spec fn ranks_in(model: Model, row: [Value]) -> [Size] {
  range_list(0, row.size).map(at => model.rank_of(at, row[at]))
}
