// What the trees learn and ask about. Each column's values are a feature, and so are each gap
// column's gaps. Other modules know a feature only by its index.

part feature_meanings

import parallel
import ./decimals
import ./declarations { Plan }
import ./ranks { RankedColumn }
import ./tables { Table, Value }

// A column is given by its position in the source.
type Feature = values(column: Size) | gaps(column: Size, base: Size)

pub type Features {
  // The values come first, so a column's position is also the index of its values.
  all: List<Feature>,
  // There's one for each feature.
  pub readonly ranked: List<RankedColumn>,
  // For each column, the index of its gaps, if it has any.
  gap_indexes: List<Size?>,
}
  claim @ranked.size == @all.size and is_laid_out(@all, @gap_indexes)

pub fn Features.new(source: Table, plans: [Plan]) -> Features {
  proved require source.rows.size > 0 and plans.size == source.columns.size
  proved require every position, plan in plans {
    if plan is :gap(base) { declarations.has_gaps(source, position, base) }
  }

  claim result.are_for(source, plans)
  claim never panics

  (all, gap_indexes) = lay_out(plans)
  ranked = parallel.filled_by(all.size, index => match all[index] {
    :values(column) => ranks.rank_column(source, column)
    :gaps(column, base) => ranks.rank_numbers(declarations.gaps_in(source, column, base))
  })

  Features { all, ranked, gap_indexes }
}

// Returns `all` and `gap_indexes`.
fn lay_out(plans: [Plan]) -> (List<Feature>, List<Size?>) {
  claim is_laid_out(result.0, result.1) and follows_plans(result.0, result.1, plans)
  claim never panics

  var all = List.filled_by(plans.size, column => Feature.values(column))
  var gap_indexes = List<Size?>.filled(plans.size, none)
  for column, plan in plans {
    invariant is_laid_out(all, gap_indexes) and gap_indexes.size == plans.size
    invariant follows_plans(all, gap_indexes[..column], plans[..column])
    invariant every later in column..plans.size { gap_indexes[later] is none }

    :gap(base) = plan else continue
    gap_indexes[column] = all.size
    all.push(:gaps(column, base))
  }

  (all, gap_indexes)
}

// Returns the feature that this column's tree learns, which is its gaps if it has any.
pub fn Features.learned_for(self, position: Size) -> Size {
  proved require position < @column_count()
  claim result < @ranked.size

  @gap_indexes[position] else position
}

// Returns the features of these columns, with their values first.
pub fn Features.of_columns(self, positions: [Size]) -> List<Size> {
  proved require every position in positions { position < @column_count() }
  claim every index in result { @is_among(index, positions) }

  positions + positions.filter_map(position => @gap_indexes[position])
}

// Updates a row's ranks for a new value in this column, and for any gap that it gives the row.
// Returns false if either has no rank, since the column can't take that value.
pub fn Features.rank_cell(
  self,
  position: Size,
  value: Value,
  row: [Value],
  edit row_ranks: List<Size>,
) -> Bool {
  proved require position < @column_count() and row_ranks.size == @ranked.size
  proved require @can_read(position, row)
  claim result == @can_rank(position, row.with_item_at(position, value))
  claim if result {
    @is_ranked(position, row.with_item_at(position, value), row_ranks)
  }

  claim @keeps_other_ranks(position, old row_ranks, row_ranks)

  row_ranks[position] = @ranked[position].scale.rank(value) else return false
  index = @gap_indexes[position] else return true
  :gaps(_, base) = @all[index] else panic("the column's gaps are at this index")

  // The row's own gap differs from its donor's if the sum was rounded.
  gap = decimals.gap(row[base].as_number(), value.as_number())
  row_ranks[index] = @ranked[index].scale.rank(:number(gap)) else return false
  true
}
