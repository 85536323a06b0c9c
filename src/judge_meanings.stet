// When a rule may be tried, and what it may be blamed for, for the claims to use.

part of judges

spec fn are_named_by(positions: Set<Size>, rule: Rule, columns: [Column]) -> Bool {
  every position: Size {
    positions.has(position) == (position < columns.size and rule.mentions(columns[position].name))
  }
}

spec fn are_ascending_below(indexes: [Size], limit: Int) -> Bool {
  every j, later in indexes {
    later < limit and every i in 0..j { indexes[i] < later }
  }
}

// Whether these rules are in order, and come with every rule that one of them covers.
spec fn is_closed(indexes: [Size], prepared: [Prepared]) -> Bool {
  are_ascending_below(indexes, prepared.size) and every index in indexes {
    every other_index, other in prepared {
      if prepared[index].named.has_all(other.named) { indexes.has(other_index) }
    }
  }
}

// Whether the rule looks only at the first `turns` columns in the model's order.
pub spec fn is_testable(rule: Rule, model: Model, turns: Int) -> Bool {
  every turn, position in model.order {
    turn < turns or not rule.mentions(model.source.columns[position].name)
  }
}

spec fn is_due(rule: Rule, model: Model, turn: Int) -> Bool {
  is_testable(rule, model, turn + 1) and (turn == 0 or not is_testable(rule, model, turn))
}

// Whether each number that the rule looks at has been rounded to its column's step, if it has one.
spec fn is_rounded_for(rule: Rule, model: Model, row: [Value], steps: [Step]) -> Bool {
  every position, column in model.source.columns {
    if rule.mentions(column.name) { model.is_rounded(position, row, steps) }
  }
}

spec fn DonorRows.are_for(self, model: Model, rules: [Rule], steps: [Step]) -> Bool {
  match self {
    :as_they_are => steps.is_empty() or rules.is_empty()
    :rounded(rows) => rows.size == model.source.rows.size and every own in rows {
      if own is some(row) { model.is_rounded_row(row, steps) }
    }
  }
}

// Whether the row passes each rule that was due in the first `turns` columns.
pub spec fn meets_testable(rules: [Rule], model: Model, row: [Value], turns: Int) -> Bool {
  turns == 0 or every rule in rules {
    if is_testable(rule, model, turns) { rule.is_met_by(model.source.columns, row) }
  }
}

// Whether the model can give a row that breaks the rule. A declared column or a step may keep a
// row from being finished, so then it's enough to give the row as far as the rule's last column.
pub spec fn can_break(model: Model, rule: Rule, steps: [Step]) -> Bool {
  any row: List<Value> {
    not rule.is_met_by(model.source.columns, row)
      and (model.can_give_with(row, steps)
        or (not (model.declares_nothing() and steps.is_empty())
          and any turns in 0..=model.order.size {
            model.can_begin(row, turns, steps) and is_testable(rule, model, turns)
          }))
  }
}
