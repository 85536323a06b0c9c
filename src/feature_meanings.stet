// What the features and their ranks mean, for the claims to use.

part of features

pub spec fn Features.column_count(self) -> Int { @gap_indexes.size }

spec fn Feature.column(self) -> Size {
  match self {
    :values(column) | :gaps(column, _) => column
  }
}

// A feature that suits its table never gets the stand-in for a missing value.
spec fn Feature.value_in(self, row: [Value]) -> Value {
  match self {
    :values(column) => row.get(column) else :number(0.0)
    :gaps(column, base) => :number(declarations.gap_in(row, column, base))
  }
}

// Whether each column's values are at its own position, and any gaps are where `gap_indexes` says.
spec fn is_laid_out(all: [Feature], gap_indexes: [Size?]) -> Bool {
  gap_indexes.size <= all.size
    and (every index, feature in all {
      feature.column() < gap_indexes.size and match feature {
        :values(column) => column == index
        :gaps(column, _) => gap_indexes[column] is some(own) and own == index
      }
    })
    and every column, gap_index in gap_indexes {
      all[column] is :values(_)
        and if gap_index is some(index) {
          index < all.size and all[index] is :gaps(own, _) and own == column
        }
    }
}

// Whether just the gap columns have gaps, and each is from that column's base.
spec fn follows_plans(all: [Feature], gap_indexes: [Size?], plans: [Plan]) -> Bool {
  gap_indexes.size == plans.size and every column, plan in plans {
    if plan is :gap(base) {
      gap_indexes[column] is some(index) and all.get(index) is some(:gaps(_, own)) and own == base
    } else {
      gap_indexes[column] is none
    }
  }
}

// Whether these are the features of this source, and each scale gives every source row its rank.
pub spec fn Features.are_for(self, source: Table, plans: [Plan]) -> Bool {
  follows_plans(@all, @gap_indexes, plans) and every index, feature in @all {
    spec ranked = @ranked[index]
    ranked.has_rows(source.rows.size) and match feature {
      :values(column) =>
        ranked.stands_for(source, column) and ranked.scale.is_for(source, column, ranked.ranks)
      :gaps(column, base) => ranked.scale.has_numbers() and every at, own in source.rows {
        ranked.scale.rank(:number(declarations.gap_in(own, column, base))) == ranked.ranks[at]
      }
    }
  }
}

// Whether the feature at this index belongs to one of these columns.
pub spec fn Features.is_among(self, index: Int, positions: [Size]) -> Bool {
  0 <= index < @all.size and any position in positions { position == @all[index].column() }
}

// Whether the row has a cell for each column, and any gap of this column is between two of numbers.
pub spec fn Features.can_read(self, position: Int, row: [Value]) -> Bool {
  row.size == @column_count() and every feature in @all {
    if feature is :gaps(column, base) and column == position {
      base != column
        and row.get(base) is some(:number(_))
        and every category: Text { @ranked[column].scale.rank(:category(category)) is none }
    }
  }
}

// A number that the source lacks has the rank of the nearest that it has.
spec fn Features.rank_in(self, index: Int, row: [Value]) -> Size? {
  if 0 <= index < @all.size { @ranked[index].scale.rank(@all[index].value_in(row)) } else { none }
}

// The row's rank in each feature.
pub spec fn Features.ranks_in(self, row: [Value]) -> [Size] {
  range_list(0, @all.size).map(index => @rank_in(index, row) else 0)
}

// Whether the row has a rank in each feature of this column.
pub spec fn Features.can_rank(self, position: Int, row: [Value]) -> Bool {
  every index, feature in @all {
    feature.column() != position or @rank_in(index, row) is not none
  }
}

// Whether `row_ranks` has the row's rank in each feature of this column.
pub spec fn Features.is_ranked(self, position: Int, row: [Value], row_ranks: [Size]) -> Bool {
  row_ranks.size == @all.size and every index, feature in @all {
    feature.column() != position or row_ranks[index] == (@rank_in(index, row) else 0)
  }
}

pub spec fn Features.keeps_other_ranks(self, position: Int, before: [Size], after: [Size]) -> Bool {
  before.size == @all.size and after.size == @all.size and every index, feature in @all {
    feature.column() == position or after[index] == before[index]
  }
}
