// What it means for a reason to be true, for the claims to use.

part of shortfalls

// Whether the objection is true of the row. A copy that also breaks a rule counts under the rule.
pub spec fn Objection.is_true_of(
  self,
  row: [Value],
  source: Table,
  rules: [Rule],
  options: DrawOptions,
) -> Bool {
  match self {
    :broke_rule(index) => index < rules.size and not rules[index].is_met_by(source.columns, row)
    :copied_source => options.ban_copies
      and (any own in source.rows { tables.are_equal(row, own) })
      and every rule in rules { rule.is_met_by(source.columns, row) }
  }
}

// Whether the objection is true of some row that the model can give.
pub spec fn Objection.can_arise(self, model: Model, rules: [Rule], options: DrawOptions) -> Bool {
  match self {
    :broke_rule(index) =>
      index < rules.size and judges.can_break(model, rules[index], options.steps)
    :copied_source => any row: List<Value> {
      model.can_give_with(row, options.steps) and @is_true_of(row, model.source, rules, options)
    }
  }
}

pub spec fn Reason.can_arise(self, model: Model, rules: [Rule], options: DrawOptions) -> Bool {
  match self {
    :objection(objection) => objection.can_arise(model, rules, options)
    :bad_value(column) => model.can_offer_bad_value_with(column, options.steps)
  }
}

// Whether the counts add up to `max_tries`, and each is of a reason that can arise.
pub spec fn explains_giving_up(
  objections: Map<Objection, Int>,
  bad_values: Map<Text, Int>,
  model: Model,
  rules: [Rule],
  options: DrawOptions,
) -> Bool {
  objections.values().sum() + bad_values.values().sum() == options.max_tries
    and (every objection, tries in objections {
      tries > 0 and objection.can_arise(model, rules, options)
    })
    and (every column, tries in bad_values {
      tries > 0 and model.can_offer_bad_value_with(column, options.steps)
    })
    and if model.declares_nothing() and options.steps.is_empty() { bad_values.is_empty() }
}
