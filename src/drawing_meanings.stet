// What a draw may return, for the claims to use.

part of drawing

// Whether a row passes the rules, and isn't a banned copy.
pub spec fn is_acceptable(
  row: [Value],
  source: Table,
  rules: [Rule],
  options: DrawOptions,
) -> Bool {
  (every rule in rules { rule.is_met_by(source.columns, row) })
    and if options.ban_copies {
      every own in source.rows { not tables.are_equal(row, own) }
    }
}

spec fn may_return(row: [Value], model: Model, rules: [Rule], options: DrawOptions) -> Bool {
  model.can_give_with(row, options.steps) and is_acceptable(row, model.source, rules, options)
}

// Whether the counts add up to this many tries, and each is of a reason that can arise.
spec fn accounts_for(tally: Tally, tried: Int, judge: Judge) -> Bool {
  tally.values().sum() == tried and every reason, tries in tally {
    0 < tries <= tried and reason.can_arise(judge.model, judge.rules, judge.options)
  }
}
