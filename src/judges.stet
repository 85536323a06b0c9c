// Judges rows for one draw, and decides which rules may be tried on what. A rule is only given
// rounded numbers, and values that pass each earlier rule whose every column it names.

part judge_meanings, judge_proofs

import parallel
import ./draw_options { DrawOptions }
import ./models { Model }
import ./row_sets { RowSet }
import ./rules { Lookup, Rule }
import ./steps { Step }
import ./tables { Column, Value }

pub type Judge {
  pub readonly model: read Model,
  pub readonly rules: [Rule],
  pub readonly options: read DrawOptions,
  // There's one for each rule.
  prepared: List<Prepared>,
  // There's one for each column.
  checkpoints: List<Checkpoint>,
  donor_rows: DonorRows,
  banned: RowSet,
}
  claim every rule in @rules { rule.suits(@model.source.columns) }
  claim @prepared.size == @rules.size and every index, own in @prepared {
    own.lookup.is_for(@rules[index])
      and are_named_by(own.named, @rules[index], @model.source.columns)
  }

  claim @checkpoints.size == @model.source.columns.size and every checkpoint in @checkpoints {
    are_ascending_below(checkpoint.due, @rules.size) and is_closed(checkpoint.consulted, @prepared)
  }

  // Each rule is tested as soon as its columns have been drawn, and no sooner.
  claim every turn, position in @model.order {
    position < @checkpoints.size and every index, rule in @rules {
      @checkpoints[position].due.has(index) == is_due(rule, @model, turn)
    }
  }

  claim @donor_rows.are_for(@model, @rules, @options.steps)
  claim @banned.is_made_of(if @options.ban_copies { @model.source.rows } else { [] })

// What's worked out once about a rule. `named` has the positions of the columns that it names.
data Prepared { lookup: Lookup, named: Set<Size> }

// The indexes of the rules that are tried when a column has been drawn.
data Checkpoint {
  // These are tried on the drawn row. They're the rules whose last column this is.
  due: List<Size>,
  // These are tried on a rejected donor's row. They're the same, with any that those may rely on.
  consulted: List<Size>,
}

// The source's rows as the rules have to see them. A row is none if it's too large to round.
type DonorRows = as_they_are | rounded(List<List<Value>?>)

pub fn Judge.new(model: Model, rules: [Rule], options: DrawOptions) -> Judge {
  proved require every rule in rules { rule.suits(model.source.columns) }

  prepared = rules.map(rule => prepare(rule, model))
  lasts = rules.map(rule => due_column(rule, model))
  checkpoints = List.filled_by(model.source.columns.size, position => {
    due = indexes_where(rules.size, index => lasts[index] == position)
    Checkpoint { due, consulted: rules_within(prepared, due) }
  })

  donor_rows = DonorRows.new(model, rules, options.steps)
  banned = RowSet.new(if options.ban_copies { model.source.rows } else { [] })
  Judge { model, rules, options, prepared, checkpoints, donor_rows, banned }
}

fn prepare(rule: Rule, model: Model) -> Prepared {
  claim result.lookup.is_for(rule) and are_named_by(result.named, rule, model.source.columns)

  named = model.order.filter(position => rule.reads(model.source.columns[position].name))
  Prepared { lookup: Lookup.new(rule), named: Set.of(named) }
}

// Returns the position of the rule's last column. A rule on no columns is due at the first, since
// any later rule may rely on it.
fn due_column(rule: Rule, model: Model) -> Size {
  claim every turn, position in model.order { (result == position) == is_due(rule, model, turn) }

  columns = model.source.columns
  model.order[model.order.find_last_where(position => rule.reads(columns[position].name)) else 0]
}

// Returns the indexes of the rules that name no columns but those of these rules.
fn rules_within(prepared: [Prepared], indexes: [Size]) -> List<Size> {
  proved require every index in indexes { index < prepared.size }
  claim is_closed(result, prepared)

  var positions = Set<Size>()
  for index in indexes { positions.add_all(prepared[index].named) }

  indexes_where(prepared.size, index => positions.has_all(prepared[index].named))
}

fn indexes_where(count: Size, is_wanted: pure fn(Size) -> Bool) -> List<Size> {
  claim are_ascending_below(result, count)
  claim every index in 0..count { result.has(index) == is_wanted(index) }

  var indexes = List<Size>()
  for index in 0..count {
    if is_wanted(index) { indexes.push(index) }
  }

  indexes
}

// Rounding the whole source takes time, so it's only done if a rule could tell the difference.
fn DonorRows.new(model: Model, rules: [Rule], steps: [Step]) -> DonorRows {
  claim result.are_for(model, rules, steps)

  if steps.is_empty() or rules.is_empty() { return :as_they_are }

  step_sizes = model.step_sizes(steps)
  :rounded(
    parallel.filled_by(model.source.rows.size, donor => model.rounded_row(donor, step_sizes))
  )
}

// Whether a row passes the rule at this index. A draw has no other way to try a rule, so this is
// where to say what a rule may be given.
pub fn Judge.passes(self, index: Size, row: [Value]) -> Bool {
  proved require index < @rules.size and tables.is_row_of(@model.source.columns, row)
  proved require is_rounded_for(@rules[index], @model, row, @options.steps)
  proved require every earlier in @rules[..index] {
    if @rules[index].covers(earlier, @model.source.columns) {
      earlier.is_met_by(@model.source.columns, row)
    }
  }

  claim result == @rules[index].is_met_by(@model.source.columns, row)

  @rules[index].accepts(@prepared[index].lookup, @model.source, row)
}

// Whether copies are banned, and the row is one.
pub fn Judge.bans(self, row: [Value]) -> Bool {
  spec source = @model.source
  proved require tables.is_row_of(source.columns, row)
  claim result == (@options.ban_copies and any own in source.rows { tables.are_equal(row, own) })

  // Looking in the set is the same as comparing the row with each of the source's.
  proof row_sets.agrees_with_search(
    @banned,
    if @options.ban_copies { source.rows } else { [] },
    row,
  )
  @banned.has(row)
}

// Returns the first rule that's due at this turn's column, and that the row breaks.
pub fn Judge.broken_rule(self, turn: Size, row: [Value]) -> Size? {
  spec columns = @model.source.columns
  proved require turn < @model.order.size and tables.is_row_of(columns, row)
  proved require every done in 0..=turn {
    @model.is_rounded(@model.order[done], row, @options.steps)
  }

  proved require meets_testable(@rules, @model, row, turn)
  claim if result is some(index) {
    index < @rules.size
      and is_testable(@rules[index], @model, turn + 1)
      and not @rules[index].is_met_by(columns, row)
  } else {
    meets_testable(@rules, @model, row, turn + 1)
  }

  due = @checkpoints[@model.order[turn]].due
  for at, index in due {
    invariant every done in due[..at] { @rules[done].is_met_by(columns, row) }

    if not @passes(index, row) { return index }
  }

  none
}

// Whether the donor's own row breaks a rule that's due at this column.
pub fn Judge.rules_out(self, donor: Size, position: Size) -> Bool {
  proved require donor < @model.source.rows.size and position < @model.source.columns.size

  match @donor_rows {
    :as_they_are => @breaks_rule_on(position, @model.source.rows[donor])
    :rounded(rows) => if rows[donor] is some(own) { @breaks_rule_on(position, own) } else { true }
  }
}

// Unlike a drawn row, a donor's may break rules that don't name this column. Those don't count
// here, since they've already had their effect on the row that's being drawn, and counting them
// twice would make their groups too rare. They're only tried so that the row can be kept from any
// rule that may rely on them.
fn Judge.breaks_rule_on(self, position: Size, own: [Value]) -> Bool {
  spec columns = @model.source.columns
  proved require position < columns.size and tables.is_row_of(columns, own)
  proved require every rule in @rules { is_rounded_for(rule, @model, own, @options.steps) }

  consulted = @checkpoints[position].consulted
  var broken_earlier = List<Size>()
  for at, index in consulted {
    invariant every earlier in broken_earlier { earlier < @rules.size }
    invariant every done in consulted[..at] {
      @rules[done].is_met_by(columns, own)
        or any earlier in broken_earlier { @prepared[done].covers(@prepared[earlier]) }
    }

    rule = @prepared[index]
    if broken_earlier.any(earlier => rule.covers(@prepared[earlier])) { continue }

    prove every earlier in 0..index {
      if @rules[index].covers(@rules[earlier], columns) {
        rule.covers(@prepared[earlier]) and consulted[..at].has(earlier)
      }
    }

    if @passes(index, own) { continue }
    if rule.named.has(position) { return true }
    broken_earlier.push(index)
  }

  false
}

fn Prepared.covers(self, other: Prepared) -> Bool { @named.has_all(other.named) }
