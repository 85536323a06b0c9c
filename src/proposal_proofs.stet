// What stays true of a row while it's being filled in.

part of proposals

spec fn can_arise(reason: Reason, judge: Judge) -> Bool {
  reason.can_arise(judge.model, judge.rules, judge.options)
}

// Whether the first `turns` columns are done. Each has a value that the columns before it lead to,
// and the ranks that later trees will ask about. Their rules hold, so later rules may rely on them.
spec fn is_begun(row: [Value], row_ranks: [Size], turns: Int, judge: Judge) -> Bool {
  spec model = judge.model
  model.can_begin(row, turns, judge.options.steps)
    and model.has_room(row_ranks)
    and (every position in model.order[..turns] { model.is_ranked(position, row, row_ranks) })
    and judges.meets_testable(judge.rules, model, row, turns)
}

// Filling in the next column keeps all of that, and leaves only its own rules to be tried.
proof fn value_is_ready_for_rules(
  judge: Judge,
  turn: Size,
  before: [Value],
  ranks_before: [Size],
  after: [Value],
  ranks_after: [Size],
) {
  spec model = judge.model
  spec steps = judge.options.steps

  require turn < model.order.size and is_begun(before, ranks_before, turn, judge)

  spec position = model.order[turn]

  require after.size == before.size
    and identical(after, before.with_item_at(position, after[position]))
  require model.offers(position, before, after[position], model.step_at(position, steps))
  require model.can_take(position, before, after[position])
  require model.keeps_other_ranks(position, ranks_before, ranks_after)

  claim is_begun(after, ranks_after, turn, judge) and model.can_begin(after, turn + 1, steps)
  claim model.matching_leaf(position, after) == model.matching_leaf(position, before)
  claim every done in 0..=turn { model.is_rounded(model.order[done], after, steps) }

  models.value_extends_row(model, turn, before, after[position], after, steps)
  models.ranks_are_kept(model, turn, before, ranks_before, after, ranks_after)
  models.begun_row_is_rounded(model, after, turn + 1, steps)
  judges.rules_stay_met(judge.rules, model, turn, before, after)
}
