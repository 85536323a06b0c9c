// Builds rows that are likely to pass the rules. drawing.stet decides which of them are returned.

import parallel
import random { Rng }
import ./models { Model }
import ./rules { Lookup, Rule }
import ./steps { Rounding, Step, rounded }
import ./tables { Value }

// How many donors a cell may try before its row is given up. Without these second chances, a row
// with many rules would seldom get past all of them.
const donors_per_cell = 20

pub type Proposer {
  pub readonly model: read Model,
  pub readonly rules: [Rule],
  pub readonly steps: [Step],
  // There's one for each rule.
  lookups: List<Lookup>,
  // For each rule, the positions of the columns that it names.
  named: List<Set<Size>>,
  // For each column, the indexes of the rules that can first be tested once it's drawn.
  due: List<List<Size>>,
  // The same, with the other rules that those may rely on.
  consulted: List<List<Size>>,
  // There's one for each column.
  roundings: List<Rounding>,
  // The source's rows as the rules have to see them. It's empty if there are no steps or no rules.
  rounded_rows: List<List<Value>?>,
}
  claim every rule in @rules { rule.suits(@model.source.columns) }
  claim @lookups.size == @rules.size
    and every index, lookup in @lookups { lookup.is_for(@rules[index]) }
  claim @due.size == @model.source.columns.size
  claim every indexes in @due {
    every index in indexes { index < @rules.size }
  }

  claim @roundings.size == @model.source.columns.size and every position, rounding in @roundings {
    identical(rounding.step, @model.step_at(position, @steps))
      and @model.can_round(position, rounding)
  }

  claim @steps.is_empty() or @rules.is_empty() or @rounded_rows.size == @model.source.rows.size
  claim every own in @rounded_rows {
    if own is some(row) { @model.is_rounded_row(row, @steps) }
  }

  // No rule is tested on a column that hasn't been drawn yet.
  claim every turn, position in @model.order {
    position < @due.size and every index in @due[position] {
      index < @rules.size and is_testable(@rules[index], @model, turn + 1)
    }
  }

// Whether the rule looks only at the first `turns` columns in the model's order.
spec fn is_testable(rule: Rule, model: Model, turns: Int) -> Bool {
  every turn, position in model.order {
    turn < turns or not rule.mentions(model.source.columns[position].name)
  }
}

// Whether each number that the rule looks at has been rounded to its column's step, if it has one.
spec fn is_rounded_for(rule: Rule, model: Model, row: [Value], steps: [Step]) -> Bool {
  every position, column in model.source.columns {
    if rule.mentions(column.name) { model.is_rounded(position, row, steps) }
  }
}

// A rule is given by its index, and a value that its column can't hold by that column's position.
pub type Proposal = row(List<Value>) | stopped_by_rule(Size) | stopped_by_value(Size)

pub fn Proposer.new(model: Model, rules: [Rule], steps: [Step]) -> Proposer {
  proved require every rule in rules { rule.suits(model.source.columns) }

  columns = model.source.columns
  named =
    rules.map(rule => Set.of(model.order.filter(position => rule.reads(columns[position].name))))

  // A rule on no columns is due at once, since any later rule may rely on it.
  var due = List.filled(columns.size, List<Size>())
  for index, own in named {
    due[model.order.last_where(position => own.has(position)) else model.order[0]].push(index)
  }

  consulted = due.map(indexes => rules_within(named, indexes))
  roundings = List.filled_by(columns.size, position => model.rounding(position, steps))
  rounded_count = if steps.is_empty() or rules.is_empty() { 0 } else { model.source.rows.size }
  rounded_rows = parallel.filled_by(rounded_count, donor => model.rounded_row(donor, roundings))
  lookups = rules.map(rule => Lookup.new(rule))
  Proposer { model, rules, steps, lookups, named, due, consulted, roundings, rounded_rows }
}

// Returns the indexes of the rules that name no columns but those of these rules.
fn rules_within(named: [Set<Size>], indexes: [Size]) -> List<Size> {
  var positions = Set<Size>()
  for index in indexes { positions.add_all(named[index]) }

  List.filled_by(named.size, index => Size(index)).filter(index => positions.has_all(named[index]))
}

// Whether a row passes the rule at this index. A draw has no other way to try a rule, so this is
// where to say what a rule may be given.
pub fn Proposer.passes(self, index: Size, row: [Value]) -> Bool {
  proved require index < @rules.size and tables.is_row_of(@model.source.columns, row)
  proved require is_rounded_for(@rules[index], @model, row, @steps)
  proved require every earlier in @rules[..index] {
    if @rules[index].covers(earlier, @model.source.columns) {
      earlier.is_met_by(@model.source.columns, row)
    }
  }

  claim result == @rules[index].is_met_by(@model.source.columns, row)

  @rules[index].accepts(@lookups[index], @model.source, row)
}

// Fills in a row in the model's order. A value that isn't computed comes from a donor, which is a
// random source row in the leaf that matches the row so far.
pub fn Proposer.propose(self, edit rng: Rng) -> Proposal {
  claim if result is :row(row) { @model.can_give_with(row, @steps) }
  claim if result is :stopped_by_rule(index) {
    index < @rules.size and can_break(@model, @rules[index], @steps)
  }

  claim if result is :stopped_by_value(position) {
    position < @model.source.columns.size
      and @model.can_offer_bad_value_with(@model.source.columns[position].name, @steps)
  }

  source = @model.source

  // The first source row only gives this its shape. Every value is replaced before it's read.
  var row = copy source.rows[0]
  var row_ranks = List.filled(2 * row.size, Size(0))
  for turn, position in @model.order {
    // Every column so far has a value that the columns before it lead to.
    invariant @model.can_begin(row, turn, @steps) and row_ranks.size == 2 * row.size

    // The trees are asked about the row's own values and gaps.
    invariant every earlier in @model.order[..turn] { @model.is_ranked(earlier, row, row_ranks) }

    // A computed value would be the same each time, so it gets no second chance.
    if @model.is_computed(position) {
      spec before = row
      spec ranks_before = row_ranks
      if not @model.compute(position, @roundings[position], edit row, edit row_ranks) {
        return :stopped_by_value(position)
      }

      proof models.value_extends_row(@model, turn, before, row[position], row, @steps)
      proof models.ranks_are_kept(@model, turn, before, ranks_before, row, row_ranks)
      broken = @broken_rule(position, row) else continue
      proof broken_early_is_broken(@model, @rules[broken], row, turn + 1, @steps)
      return :stopped_by_rule(broken)
    }

    proof models.earlier_ranks_find_the_leaf(@model, turn, row, row_ranks)
    donors = @model.donors(position, row_ranks)
    for tried in 1..=donors_per_cell {
      invariant donors == @model.matching_leaf(position, row)
      invariant @model.can_begin(row, turn, @steps) and row_ranks.size == 2 * row.size

      donor = rng.choice(donors) else panic("no leaf is empty")
      spec before = row
      spec ranks_before = row_ranks
      spec step = @roundings[position].step
      prove @model.offers(position, row, rounded(@model.gift(donor, position, row), step), step)
      if not @model.donate(donor, position, @roundings[position], edit row, edit row_ranks) {
        return :stopped_by_value(position)
      }

      proof models.value_extends_row(@model, turn, before, row[position], row, @steps)
      proof models.ranks_are_kept(@model, turn, before, ranks_before, row, row_ranks)
      broken = @broken_rule(position, row) else break

      // Giving up here blames the rule truly, though the row isn't finished.
      proof broken_early_is_broken(@model, @rules[broken], row, turn + 1, @steps)

      if @is_selected_out(donor, position) or tried == donors_per_cell {
        return :stopped_by_rule(broken)
      }
    }
  }

  :row(row)
}

// If a rejected value's donor breaks a rule too, the rules are selecting a part of the source. Then
// the whole row has to go, so that its earlier columns also come to look like that part.
fn Proposer.is_selected_out(self, donor: Size, position: Size) -> Bool {
  proved require donor < @model.source.rows.size and position < @due.size and @rules.size > 0

  if @steps.is_empty() { return @breaks_rule_on(position, @model.source.rows[donor]) }

  some(own) = @rounded_rows[donor] else return true
  @breaks_rule_on(position, own)
}

// Whether a donor's row breaks a rule that's due at this column. Unlike a drawn row, it may have
// broken others already, so it's kept from any rule that may rely on one of those.
fn Proposer.breaks_rule_on(self, position: Size, own: [Value]) -> Bool {
  proved require position < @due.size and @model.is_rounded_row(own, @steps)

  var broken = List<Size>()
  for index in @consulted[position] {
    if broken.any(earlier => @named[index].has_all(@named[earlier])) { continue }
    if @passes(index, own) { continue }
    if @named[index].has(position) { return true }
    broken.push(index)
  }

  false
}

// Returns the first rule that's due at this column, and that the row breaks.
fn Proposer.broken_rule(self, position: Size, row: [Value]) -> Size? {
  proved require position < @due.size and tables.is_row_of(@model.source.columns, row)
  proved require every index in @due[position] {
    is_rounded_for(@rules[index], @model, row, @steps)
  }

  claim if result is some(index) {
    index < @rules.size
      and @due[position].has(index)
      and not @rules[index].is_met_by(@model.source.columns, row)
  }

  @due[position].first_where(index => not @passes(index, row))
}

// Whether the model can give a row that breaks the rule. A declared column or a step may keep a
// row from being finished, so then it's enough to give the row as far as the rule's last column.
pub spec fn can_break(model: Model, rule: Rule, steps: [Step]) -> Bool {
  any row: List<Value> {
    not rule.is_met_by(model.source.columns, row)
      and (model.can_give_with(row, steps)
        or (not (model.declares_nothing() and steps.is_empty())
          and any turns in 0..=model.order.size {
            model.can_begin(row, turns, steps) and is_testable(rule, model, turns)
          }))
  }
}

// A rule that stops a row part way would also be broken by the finished row.
proof fn broken_early_is_broken(
  model: Model,
  rule: Rule,
  row: [Value],
  turns: Size,
  steps: [Step],
) {
  require model.can_begin(row, turns, steps) and is_testable(rule, model, turns)
  require not rule.is_met_by(model.source.columns, row)
  claim can_break(model, rule, steps)

  if model.declares_nothing() and steps.is_empty() {
    models.begun_row_can_be_finished(model, row, turns)
    rules.other_columns_are_ignored(rule, model.source.columns, row, model.finished(row, turns))
  }
}
