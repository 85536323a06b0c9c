// What a model may draw, for the claims to use.

part of models

// Whether the model's gap and computed columns are just these.
pub spec fn Model.declares(self, declared: [Declaration]) -> Bool {
  declarations.are_plans_for(@plans, @source.columns, declared)
}

pub spec fn Model.is_declared(self, position: Int) -> Bool {
  @plans.get(position) is some(plan) and plan is not :undeclared
}

pub spec fn Model.declares_nothing(self) -> Bool {
  every position in 0..@source.columns.size { not @is_declared(position) }
}

// The size of the step, if any, for the column at this position.
pub spec fn Model.step_at(self, position: Int, steps: [Step]) -> F64? {
  column = @source.columns.get(position) else return none
  size_for(steps, column.name)
}

// Whether there's a size for each column, which is that of its step, if it has one.
internal spec fn Model.are_step_sizes(self, sizes: [F64?], steps: [Step]) -> Bool {
  sizes.size == @source.columns.size
    and every position, size in sizes { identical(size, @step_at(position, steps)) }
}

pub spec fn Model.is_rounded(self, position: Int, row: [Value], steps: [Step]) -> Bool {
  0 <= position < row.size and is_rounded_to(row[position], @step_at(position, steps))
}

pub spec fn Model.is_rounded_row(self, row: [Value], steps: [Step]) -> Bool {
  tables.is_row_of(@source.columns, row)
    and every position in 0..row.size { @is_rounded(position, row, steps) }
}

// Whether the column at this position is neither declared nor rounded, so that it's only given the
// source's own values.
pub spec fn Model.is_verbatim(self, position: Int, steps: [Step]) -> Bool {
  not @is_declared(position) and @step_at(position, steps) is none
}

pub spec fn Model.has_tree(self, position: Int) -> Bool {
  @plans.get(position) is some(plan) and plan is not :computed(_, _)
}

// The indexes of the source rows in the leaf that a row's values lead to, in the tree for the
// column at this position. model_proofs.stet says which rows those are.
pub spec fn Model.matching_leaf(self, position: Int, row: [Value]) -> [Size] {
  // A leaf has at least the minimum number of different source rows, or else the whole source.
  claim if @has_tree(position) { result.size >= min(@min_leaf, @source.rows.size) }
  claim result.all_distinct(donor => donor) and every donor in result { donor < @source.rows.size }

  if @trees.get(position) is some(some(tree)) {
    proof trees.leaf_is_sound(tree, @features.ranked, @source.rows.size, @features.ranks_in(row))
  }

  @leaf_for_ranks(position, @features.ranks_in(row))
}

// Whether the column at this position may be offered this value, given the row's earlier columns.
// It's what the user's function gives, or else it comes from a source row in the matching leaf,
// and is then rounded to any step.
pub spec fn Model.offers(self, position: Int, row: [Value], value: Value, step: F64?) -> Bool {
  plan = @plans.get(position) else return false
  if plan is :computed(inputs, _) {
    // As with a custom rule, this mustn't take for granted that the function returns.
    values = values_at(inputs, row)
    plan.call(values) returns _ and identical(rounded(plan.call(values), step), value)
  } else {
    any donor in @matching_leaf(position, row) {
      identical(rounded(@gift(donor, position, row), step), value)
    }
  }
}

// A plan that suits its table never gets the stand-in for a missing value.
spec fn values_at(positions: [Size], row: [Value]) -> [Value] {
  positions.map(position => row.get(position) else :number(0.0))
}

// A donor gives its own value, or in a gap column, the row's base plus its own gap.
pub spec fn Model.gift(self, donor: Int, position: Int, row: [Value]) -> Value {
  own = @source.rows.get(donor) else return :number(0.0)
  some(:gap(base)) = @plans.get(position) else return own.get(position) else :number(0.0)
  :number(
    decimals.add_gap(
      declarations.number_in(row, base),
      declarations.number_in(own, base),
      declarations.number_in(own, position),
    )
  )
}

// Whether the column can hold the value, and any gap that it would give the row is finite.
pub spec fn Model.can_take(self, position: Int, row: [Value], value: Value) -> Bool {
  @source.can_hold(position, value)
    and if @plans.get(position) is some(:gap(base)) and value is :number(number) {
      decimals.gap(declarations.number_in(row, base), number).is_finite()
    }
}

pub spec fn Model.is_filled(self, position: Int, row: [Value], steps: [Step]) -> Bool {
  0 <= position < row.size
    and @offers(position, row, row[position], @step_at(position, steps))
    and @can_take(position, row, row[position])
}

// Whether the source admits the row, and has each of its values that's in a verbatim column.
pub spec fn Model.supplies(self, row: [Value], steps: [Step]) -> Bool {
  @source.admits(row) and every position, value in row {
    not @is_verbatim(position, steps) or any own in @source.rows { identical(own[position], value) }
  }
}

// Whether the model can give this row, because each of its values was offered and could be taken.
pub spec fn Model.can_give_with(self, row: [Value], steps: [Step]) -> Bool {
  @supplies(row, steps) and every position in 0..row.size { @is_filled(position, row, steps) }
}

// The same, for a draw with no steps.
pub spec fn Model.can_give(self, row: [Value]) -> Bool { @can_give_with(row, []) }

// Whether the model can give the first `turns` columns of this row, in its order.
pub spec fn Model.can_begin(self, row: [Value], turns: Int, steps: [Step]) -> Bool {
  0 <= turns <= @order.size
    and @supplies(row, steps)
    and every turn in 0..turns { @is_filled(@order[turn], row, steps) }
}

// Whether a row that the model can begin may offer this column a value that it can't take.
pub spec fn Model.can_offer_bad_value_with(self, column: Str, steps: [Step]) -> Bool {
  any turn, position in @order {
    @source.columns[position].name == column
      and not @is_verbatim(position, steps)
      and any row: List<Value> {
        @can_begin(row, turn, steps) and any value: Value {
          @offers(position, row, value, @step_at(position, steps))
            and not @can_take(position, row, value)
        }
      }
  }
}

pub spec fn Model.leaf_for_ranks(self, position: Int, row_ranks: [Size]) -> [Size] {
  if @trees.get(position) is some(some(tree)) { tree.leaf_for(row_ranks) } else { [] }
}

// A number that the source lacks has the rank of the nearest that it has.
pub spec fn Model.rank_of(self, position: Int, value: Value) -> Size {
  if not 0 <= position < @plans.size { return 0 }
  @features.ranked[position].scale.rank(value) else 0
}

// Whether the list has a rank for each of the model's features.
internal spec fn Model.fits_features(self, row_ranks: [Size]) -> Bool {
  row_ranks.size == @features.ranked.size
}

// Whether these are the row's ranks for the column at this position, and for any gap that it has.
internal spec fn Model.is_ranked(self, position: Int, row: [Value], row_ranks: [Size]) -> Bool {
  @features.is_ranked(position, row, row_ranks)
}

internal spec fn Model.keeps_other_ranks(
  self,
  position: Int,
  before: [Size],
  after: [Size],
) -> Bool {
  @features.keeps_other_ranks(position, before, after)
}
