// Builds rows that are likely to pass the rules. drawing.stet decides which of them are returned.

part proposal_proofs

import random { Rng }
import ./judges { Judge }
import ./models
import ./shortfalls { Reason }
import ./tables { Value }

// How many donors a cell may try before its row is given up. Without these second chances, a row
// with many rules would seldom get past all of them.
const donors_per_cell = 20

pub type Proposer {
  pub readonly judge: Judge,
  // There's one for each column.
  step_sizes: List<F64?>,
}
  claim @judge.model.are_step_sizes(@step_sizes, @judge.options.steps)

// A row that's being filled in, with its rank in each feature.
pub data Draft { row: List<Value>, ranks: List<Size> }

pub fn Proposer.new(take judge: Judge) -> Proposer {
  step_sizes = judge.model.step_sizes(judge.options.steps)
  Proposer { judge, step_sizes }
}

// The first source row only gives this its shape. Each try replaces every value before it's read,
// so one draft serves for all of a row's tries.
pub fn Proposer.new_draft(self) -> Draft {
  claim result.is_begun(0, @judge)

  Draft { row: @judge.model.source.rows[0], ranks: @judge.model.blank_ranks() }
}

// Fills in the draft in the model's order, or returns why this try was rejected.
pub fn Proposer.propose(self, edit draft: Draft, edit rng: Rng) -> Reason? {
  proved require draft.is_begun(0, @judge)
  claim draft.is_begun(0, @judge)
  claim match result {
    none => @judge.model.can_give_with(draft.row, @judge.options.steps)
    some(reason) => can_arise(reason, @judge)
  }

  for turn in 0..@judge.model.order.size {
    // The columns so far are done, and later turns leave them alone.
    invariant draft.is_begun(turn, @judge)

    if @draw_cell(turn, edit draft, edit rng) is some(reason) { return reason }
  }

  none
}

// Fills in this turn's column, or returns why the row has to start again. A value that isn't
// computed comes from a donor, which is a random source row in the leaf that matches the row so
// far.
inline fn Proposer.draw_cell(self, turn: Size, edit draft: Draft, edit rng: Rng) -> Reason? {
  proved require turn < @judge.model.order.size and draft.is_begun(turn, @judge)
  claim match result {
    none => draft.is_begun(turn + 1, @judge)
    some(reason) => can_arise(reason, @judge) and draft.is_begun(turn, @judge)
  }

  model = @judge.model
  position = model.order[turn]

  // A computed value would be the same each time, so it gets no second chance.
  if model.is_computed(position) { return @try_value(turn, none, edit draft) }

  proof models.earlier_ranks_find_the_leaf(model, turn, draft.row, draft.ranks)
  donors = model.donors(position, draft.ranks)
  var donors_left = donors_per_cell
  loop {
    decreases donors_left
    invariant donors_left > 0 and donors == model.matching_leaf(position, draft.row)
    invariant draft.is_begun(turn, @judge)

    donor = rng.choice(donors) else panic("no leaf is empty")
    reason = @try_value(turn, donor, edit draft) else return none
    donors_left -= 1

    // If the donor breaks a rule too, the rules are selecting a part of the source. Then the whole
    // row has to go, so that its earlier columns also come to look like that part.
    if reason is :bad_value(_) or @judge.rules_out(donor, position) or donors_left == 0 {
      return reason
    }
  }
}

// Puts the donor's value in this turn's column, or with no donor the computed one, and returns any
// reason to reject it. This and `draw_cell` are inline because they run for every cell of a draw.
inline fn Proposer.try_value(self, turn: Size, donor: Size?, edit draft: Draft) -> Reason? {
  spec leaf = @judge.model.matching_leaf(@judge.model.order[turn], old draft.row)
  proved require turn < @judge.model.order.size and draft.is_begun(turn, @judge)
  proved require (donor is not none) == @judge.model.has_tree(@judge.model.order[turn])
  proved require if donor is some(own) { leaf.has(own) }
  claim match result {
    none => draft.is_begun(turn + 1, @judge)
    some(reason) => can_arise(reason, @judge) and draft.is_begun(turn, @judge)
  }

  claim @judge.model.matching_leaf(@judge.model.order[turn], draft.row) == leaf

  model = @judge.model
  position = model.order[turn]
  if not model.fill(position, donor, @step_sizes[position], edit draft.row, edit draft.ranks) {
    return :bad_value(model.source.columns[position].name)
  }

  proof value_is_ready_for_rules(@judge, turn, old draft, draft)
  broken = @judge.broken_rule(turn, draft.row) else return none

  // Giving up here would blame the rule truly, though the row isn't finished.
  proof judges.broken_early_is_broken(
    model,
    @judge.rules[broken],
    draft.row,
    turn + 1,
    @judge.options.steps,
  )
  :objection(:broke_rule(broken))
}
