// Builds rows that are likely to pass the rules. drawing.stet decides which of them are returned.

import random { Rng }
import ./models { Model }
import ./rules { Rule }
import ./tables { Value }

// How many donors a cell may try before its row is given up. Without these second chances, a row
// with many rules would seldom get past all of them.
const donors_per_cell = 20

pub type Proposer {
  pub readonly model: read Model,
  pub readonly rules: [Rule],
  // For each column, the indexes of the rules that can first be tested once it's drawn.
  due: List<List<Size>>,
}
  claim every rule in @rules { rule.suits(@model.source.columns) }

pub type Proposal = row(List<Value>) | stopped_by_rule(Size)

pub fn Proposer.new(model: Model, rules: [Rule]) -> Proposer {
  proved require every rule in rules { rule.suits(model.source.columns) }

  columns = model.source.columns
  var due = List.filled(columns.size, List<Size>())
  for index, rule in rules {
    last = model.order.last_where(position => rule.reads(columns[position].name)) else continue
    due[last].push(index)
  }

  Proposer { model, rules, due }
}

// Fills in a row in the model's order. Each value comes from a donor, which is a random source row
// in the leaf that matches the row so far.
pub fn Proposer.propose(self, edit rng: Rng) -> Proposal {
  claim if result is :row(row) { @model.source.supplies(row) }
  claim if result is :stopped_by_rule(index) { index < @rules.size }

  source = @model.source

  // The first source row only gives this its shape. Every value is replaced before it's read.
  var row = copy source.rows[0]
  var row_ranks = List.filled(row.size, Size(0))
  for position in @model.order {
    invariant row_ranks.size == source.columns.size

    donors = @model.donors(position, row_ranks)
    for tried in 1..=donors_per_cell {
      donor = rng.choice(donors) else panic("no leaf is empty")
      row[position] = source.rows[donor][position]
      row_ranks[position] = @model.rank(donor, position)
      broken = @broken_rule(position, row) else break

      // If the donor's own row breaks a rule too, the rules are selecting a part of the source.
      // Then the whole row has to go, so that its earlier columns also come to look like that part.
      is_selected_out = @broken_rule(position, source.rows[donor]) is not none
      if is_selected_out or tried == donors_per_cell { return :stopped_by_rule(broken) }
    }
  }

  :row(row)
}

// Returns the first rule that's due at this column, and that the row breaks.
fn Proposer.broken_rule(self, position: Size, row: [Value]) -> Size? {
  proved require tables.is_row_of(@model.source.columns, row)

  @due[position].first_where(index => not @rules[index].accepts(@model.source, row))
}
