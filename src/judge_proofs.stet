// Lemmas about rules that are tried on a row before it's finished.

part of judges

// Taking the next column's value leaves the earlier columns' rules as they were.
pub proof fn rules_stay_met(
  all: [Rule],
  model: Model,
  turn: Size,
  before: [Value],
  after: [Value],
) {
  require turn < model.order.size and before.size == model.source.columns.size
  require after.size == before.size
  require identical(after, before.with_item_at(model.order[turn], after[model.order[turn]]))
  require meets_testable(all, model, before, turn)
  claim meets_testable(all, model, after, turn)

  spec columns = model.source.columns
  prove every rule in all {
    if is_testable(rule, model, turn) {
      rule.is_met_by(columns, before) == rule.is_met_by(columns, after)
    }
  } by {
    if is_testable(rule, model, turn) {
      rules.other_columns_are_ignored(rule, columns, before, after)
    }
  }
}

// A rule that stops a row part way would also be broken by the finished row.
pub proof fn broken_early_is_broken(
  model: Model,
  rule: Rule,
  row: [Value],
  turns: Size,
  steps: [Step],
) {
  require model.can_begin(row, turns, steps) and is_testable(rule, model, turns)
  require not rule.is_met_by(model.source.columns, row)
  claim can_break(model, rule, steps)

  if model.declares_nothing() and steps.is_empty() {
    models.begun_row_can_be_finished(model, row, turns)
    rules.other_columns_are_ignored(rule, model.source.columns, row, model.finished(row, turns))
  }
}
