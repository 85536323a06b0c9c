// What stays true of a row while it's being filled in.

part of proposals

spec fn can_arise(reason: Reason, judge: Judge) -> Bool {
  reason.can_arise(judge.model, judge.rules, judge.options)
}

// Whether the first `turns` columns are done. Each has a value that the columns before it lead to,
// and the ranks that later trees will ask about. Their rules hold, so later rules may rely on them.
pub spec fn Draft.is_begun(self, turns: Int, judge: Judge) -> Bool {
  spec model = judge.model
  model.can_begin(@row, turns, judge.options.steps)
    and model.fits_features(@ranks)
    and (every position in model.order[..turns] { model.is_ranked(position, @row, @ranks) })
    and judges.meets_testable(judge.rules, model, @row, turns)
}

// Filling in the next column keeps all of that, and leaves only its own rules to be tried.
proof fn value_is_ready_for_rules(judge: Judge, turn: Size, before: Draft, after: Draft) {
  spec model = judge.model
  spec steps = judge.options.steps

  require turn < model.order.size and before.is_begun(turn, judge)

  spec position = model.order[turn]

  require after.row.size == before.row.size
  require identical(after.row, before.row.with_item_at(position, after.row[position]))
  require model.offers(position, before.row, after.row[position], model.step_at(position, steps))
  require model.can_take(position, before.row, after.row[position])
  require model.keeps_other_ranks(position, before.ranks, after.ranks)

  claim after.is_begun(turn, judge) and model.can_begin(after.row, turn + 1, steps)
  claim model.matching_leaf(position, after.row) == model.matching_leaf(position, before.row)
  claim every done in 0..=turn { model.is_rounded(model.order[done], after.row, steps) }

  models.value_extends_row(model, turn, before.row, after.row[position], after.row, steps)
  models.ranks_are_kept(model, turn, before.row, before.ranks, after.row, after.ranks)
  models.begun_row_is_rounded(model, after.row, turn + 1, steps)
  judges.rules_stay_met(judge.rules, model, turn, before.row, after.row)
}
