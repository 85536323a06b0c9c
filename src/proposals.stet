// Builds rows that are likely to pass the rules. drawing.stet decides which of them are returned.

import parallel
import random { Rng }
import ./models { Model }
import ./rules { Lookup, Rule }
import ./steps { Step, rounded }
import ./tables { Column, Value }

// How many donors a cell may try before its row is given up. Without these second chances, a row
// with many rules would seldom get past all of them.
const donors_per_cell = 20

pub type Proposer {
  pub readonly model: read Model,
  pub readonly rules: [Rule],
  pub readonly steps: [Step],
  // There's one for each rule.
  lookups: List<Lookup>,
  // For each rule, the positions of the columns that it names.
  named: List<Set<Size>>,
  // For each column, the indexes of the rules that can first be tested once it's drawn.
  due: List<List<Size>>,
  // The same, with the other rules that those may rely on.
  consulted: List<List<Size>>,
  // There's one for each column.
  step_sizes: List<F64?>,
  // The source's rows as the rules have to see them. It's empty if there are no steps or no rules.
  rounded_rows: List<List<Value>?>,
}
  claim every rule in @rules { rule.suits(@model.source.columns) }
  claim @lookups.size == @rules.size
    and every index, lookup in @lookups { lookup.is_for(@rules[index]) }
  claim @named.size == @rules.size
    and every index, rule in @rules { are_named_by(@named[index], rule, @model.source.columns) }

  claim @due.size == @model.source.columns.size and @consulted.size == @due.size
  claim every indexes in @due { are_ascending_below(indexes, @rules.size) }
  claim every indexes in @consulted { is_closed(indexes, @named) }

  claim @model.are_step_sizes(@step_sizes, @steps)
  claim @steps.is_empty() or @rules.is_empty() or @rounded_rows.size == @model.source.rows.size
  claim every own in @rounded_rows {
    if own is some(row) { @model.is_rounded_row(row, @steps) }
  }

  // Each rule is tested as soon as its columns have been drawn, and no sooner.
  claim every turn, position in @model.order {
    position < @due.size
      and every index, rule in @rules { @due[position].has(index) == is_due(rule, @model, turn) }
  }

spec fn are_named_by(positions: Set<Size>, rule: Rule, columns: [Column]) -> Bool {
  every position: Size {
    positions.has(position) == (position < columns.size and rule.mentions(columns[position].name))
  }
}

spec fn are_ascending_below(indexes: [Size], limit: Int) -> Bool {
  every j, later in indexes {
    later < limit and every i in 0..j { indexes[i] < later }
  }
}

// Whether these rules are in order, and come with every rule that one of them covers.
spec fn is_closed(indexes: [Size], named: [Set<Size>]) -> Bool {
  are_ascending_below(indexes, named.size) and every index in indexes {
    every other, positions in named {
      if named[index].has_all(positions) { indexes.has(other) }
    }
  }
}

// Whether the rule looks only at the first `turns` columns in the model's order.
spec fn is_testable(rule: Rule, model: Model, turns: Int) -> Bool {
  every turn, position in model.order {
    turn < turns or not rule.mentions(model.source.columns[position].name)
  }
}

spec fn is_due(rule: Rule, model: Model, turn: Int) -> Bool {
  is_testable(rule, model, turn + 1) and (turn == 0 or not is_testable(rule, model, turn))
}

// Whether each number that the rule looks at has been rounded to its column's step, if it has one.
spec fn is_rounded_for(rule: Rule, model: Model, row: [Value], steps: [Step]) -> Bool {
  every position, column in model.source.columns {
    if rule.mentions(column.name) { model.is_rounded(position, row, steps) }
  }
}

// A rule is given by its index, and a value that its column can't hold by that column's position.
pub type Proposal = row(List<Value>) | stopped_by_rule(Size) | stopped_by_value(Size)

pub fn Proposer.new(model: Model, rules: [Rule], steps: [Step]) -> Proposer {
  proved require every rule in rules { rule.suits(model.source.columns) }

  columns = model.source.columns
  named =
    rules.map(rule => Set.of(model.order.filter(position => rule.reads(columns[position].name))))

  lasts = rules.map(rule => due_column(rule, model))
  due = List.filled_by(
    columns.size,
    position => indexes_where(rules.size, index => lasts[index] == position),
  )

  consulted = due.map(indexes => rules_within(named, indexes))
  step_sizes = model.step_sizes(steps)
  rounded_count = if steps.is_empty() or rules.is_empty() { 0 } else { model.source.rows.size }
  rounded_rows = parallel.filled_by(rounded_count, donor => model.rounded_row(donor, step_sizes))
  lookups = rules.map(rule => Lookup.new(rule))
  Proposer { model, rules, steps, lookups, named, due, consulted, step_sizes, rounded_rows }
}

// Returns the position of the rule's last column. A rule on no columns is due at the first, since
// any later rule may rely on it.
fn due_column(rule: Rule, model: Model) -> Size {
  claim every turn, position in model.order { (result == position) == is_due(rule, model, turn) }

  columns = model.source.columns
  model.order[model.order.find_last_where(position => rule.reads(columns[position].name)) else 0]
}

// Returns the indexes of the rules that name no columns but those of these rules.
fn rules_within(named: [Set<Size>], indexes: [Size]) -> List<Size> {
  proved require every index in indexes { index < named.size }
  claim is_closed(result, named)

  var positions = Set<Size>()
  for index in indexes { positions.add_all(named[index]) }

  indexes_where(named.size, index => positions.has_all(named[index]))
}

fn indexes_where(count: Size, is_wanted: pure fn(Size) -> Bool) -> List<Size> {
  claim are_ascending_below(result, count)
  claim every index in 0..count { result.has(index) == is_wanted(index) }

  var indexes = List<Size>()
  for index in 0..count {
    if is_wanted(index) { indexes.push(index) }
  }

  indexes
}

// Whether a row passes the rule at this index. A draw has no other way to try a rule, so this is
// where to say what a rule may be given.
pub fn Proposer.passes(self, index: Size, row: [Value]) -> Bool {
  proved require index < @rules.size and tables.is_row_of(@model.source.columns, row)
  proved require is_rounded_for(@rules[index], @model, row, @steps)
  proved require every earlier in @rules[..index] {
    if @rules[index].covers(earlier, @model.source.columns) {
      earlier.is_met_by(@model.source.columns, row)
    }
  }

  claim result == @rules[index].is_met_by(@model.source.columns, row)

  @rules[index].accepts(@lookups[index], @model.source, row)
}

// Fills in a row in the model's order. A value that isn't computed comes from a donor, which is a
// random source row in the leaf that matches the row so far.
pub fn Proposer.propose(self, edit rng: Rng) -> Proposal {
  claim if result is :row(row) { @model.can_give_with(row, @steps) }
  claim if result is :stopped_by_rule(index) {
    index < @rules.size and can_break(@model, @rules[index], @steps)
  }

  claim if result is :stopped_by_value(position) {
    position < @model.source.columns.size
      and @model.can_offer_bad_value_with(@model.source.columns[position].name, @steps)
  }

  source = @model.source

  // The first source row only gives this its shape. Every value is replaced before it's read.
  var row = copy source.rows[0]
  var row_ranks = @model.blank_ranks()
  for turn, position in @model.order {
    // Every column so far has a value that the columns before it lead to.
    invariant @model.can_begin(row, turn, @steps) and @model.has_room(row_ranks)

    // The trees are asked about the row's own values and gaps.
    invariant every earlier in @model.order[..turn] { @model.is_ranked(earlier, row, row_ranks) }

    // The rules that were due earlier still hold, so those that are due now may rely on them.
    invariant meets_testable(@rules, @model, row, turn)

    // A computed value would be the same each time, so it gets no second chance.
    if @model.is_computed(position) {
      spec before = row
      spec ranks_before = row_ranks
      if not @model.compute(position, @step_sizes[position], edit row, edit row_ranks) {
        return :stopped_by_value(position)
      }

      proof models.value_extends_row(@model, turn, before, row[position], row, @steps)
      proof models.ranks_are_kept(@model, turn, before, ranks_before, row, row_ranks)
      proof rules_stay_met(@rules, @model, turn, before, row)
      proof models.begun_row_is_rounded(@model, row, turn + 1, @steps)
      broken = @broken_rule(turn, row) else continue
      return :stopped_by_rule(broken)
    }

    proof models.earlier_ranks_find_the_leaf(@model, turn, row, row_ranks)
    donors = @model.donors(position, row_ranks)
    for tried in 1..=donors_per_cell {
      invariant donors == @model.matching_leaf(position, row)
      invariant @model.can_begin(row, turn, @steps) and @model.has_room(row_ranks)
      invariant meets_testable(@rules, @model, row, turn)

      donor = rng.choice(donors) else panic("no leaf is empty")
      spec before = row
      spec ranks_before = row_ranks
      spec step = @step_sizes[position]
      prove @model.offers(position, row, rounded(@model.gift(donor, position, row), step), step)
      if not @model.donate(donor, position, @step_sizes[position], edit row, edit row_ranks) {
        return :stopped_by_value(position)
      }

      proof models.value_extends_row(@model, turn, before, row[position], row, @steps)
      proof models.ranks_are_kept(@model, turn, before, ranks_before, row, row_ranks)

      // These two are what a rule may take for granted.
      proof rules_stay_met(@rules, @model, turn, before, row)
      proof models.begun_row_is_rounded(@model, row, turn + 1, @steps)
      broken = @broken_rule(turn, row) else break

      // Giving up here blames the rule truly, though the row isn't finished.
      proof broken_early_is_broken(@model, @rules[broken], row, turn + 1, @steps)

      if @is_selected_out(donor, position) or tried == donors_per_cell {
        return :stopped_by_rule(broken)
      }
    }
  }

  :row(row)
}

// If a rejected value's donor breaks a rule too, the rules are selecting a part of the source. Then
// the whole row has to go, so that its earlier columns also come to look like that part.
fn Proposer.is_selected_out(self, donor: Size, position: Size) -> Bool {
  proved require donor < @model.source.rows.size and position < @due.size and @rules.size > 0

  if @steps.is_empty() { return @breaks_rule_on(position, @model.source.rows[donor]) }

  some(own) = @rounded_rows[donor] else return true
  @breaks_rule_on(position, own)
}

// Whether a donor's row breaks a rule that's due at this column. Unlike a drawn row, it may have
// broken others already, so it's kept from any rule that may rely on one of those.
fn Proposer.breaks_rule_on(self, position: Size, own: [Value]) -> Bool {
  proved require position < @due.size and @model.is_rounded_row(own, @steps)

  var broken = List<Size>()
  for at, index in @consulted[position] {
    invariant every earlier in broken { earlier < @rules.size }
    invariant every done in @consulted[position][..at] {
      @rules[done].is_met_by(@model.source.columns, own)
        or any earlier in broken { @named[done].has_all(@named[earlier]) }
    }

    if broken.any(earlier => @named[index].has_all(@named[earlier])) { continue }

    prove every earlier in 0..index {
      if @rules[index].covers(@rules[earlier], @model.source.columns) {
        @named[index].has_all(@named[earlier]) and @consulted[position][..at].has(earlier)
      }
    }

    if @passes(index, own) { continue }
    if @named[index].has(position) { return true }
    broken.push(index)
  }

  false
}

// Returns the first rule that's due at this turn's column, and that the row breaks.
fn Proposer.broken_rule(self, turn: Size, row: [Value]) -> Size? {
  spec columns = @model.source.columns
  proved require turn < @model.order.size and tables.is_row_of(columns, row)
  proved require every done in 0..=turn { @model.is_rounded(@model.order[done], row, @steps) }
  proved require meets_testable(@rules, @model, row, turn)
  claim if result is some(index) {
    index < @rules.size
      and is_testable(@rules[index], @model, turn + 1)
      and not @rules[index].is_met_by(columns, row)
  } else {
    meets_testable(@rules, @model, row, turn + 1)
  }

  due = @due[@model.order[turn]]
  for at, index in due {
    invariant every done in due[..at] { @rules[done].is_met_by(columns, row) }

    if not @passes(index, row) { return index }
  }

  none
}

// Whether the row passes each rule that was due in the first `turns` columns.
spec fn meets_testable(rules: [Rule], model: Model, row: [Value], turns: Int) -> Bool {
  turns == 0 or every rule in rules {
    if is_testable(rule, model, turns) { rule.is_met_by(model.source.columns, row) }
  }
}

proof fn rules_stay_met(all: [Rule], model: Model, turn: Size, before: [Value], after: [Value]) {
  require turn < model.order.size and before.size == model.source.columns.size
  require after.size == before.size
  require identical(after, before.with_item_at(model.order[turn], after[model.order[turn]]))
  require meets_testable(all, model, before, turn)
  claim meets_testable(all, model, after, turn)

  spec columns = model.source.columns
  prove every rule in all {
    if is_testable(rule, model, turn) {
      rule.is_met_by(columns, before) == rule.is_met_by(columns, after)
    }
  } by {
    if is_testable(rule, model, turn) {
      rules.other_columns_are_ignored(rule, columns, before, after)
    }
  }
}

// Whether the model can give a row that breaks the rule. A declared column or a step may keep a
// row from being finished, so then it's enough to give the row as far as the rule's last column.
pub spec fn can_break(model: Model, rule: Rule, steps: [Step]) -> Bool {
  any row: List<Value> {
    not rule.is_met_by(model.source.columns, row)
      and (model.can_give_with(row, steps)
        or (not (model.declares_nothing() and steps.is_empty())
          and any turns in 0..=model.order.size {
            model.can_begin(row, turns, steps) and is_testable(rule, model, turns)
          }))
  }
}

// A rule that stops a row part way would also be broken by the finished row.
proof fn broken_early_is_broken(
  model: Model,
  rule: Rule,
  row: [Value],
  turns: Size,
  steps: [Step],
) {
  require model.can_begin(row, turns, steps) and is_testable(rule, model, turns)
  require not rule.is_met_by(model.source.columns, row)
  claim can_break(model, rule, steps)

  if model.declares_nothing() and steps.is_empty() {
    models.begun_row_can_be_finished(model, row, turns)
    rules.other_columns_are_ignored(rule, model.source.columns, row, model.finished(row, turns))
  }
}
