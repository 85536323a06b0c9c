// Builds rows that are likely to pass the rules. drawing.stet decides which of them are returned.

part proposal_proofs

import random { Rng }
import ./judges { Judge }
import ./models
import ./shortfalls { Reason }
import ./tables { Value }

// How many donors a cell may try before its row is given up. Without these second chances, a row
// with many rules would seldom get past all of them.
const donors_per_cell = 20

pub type Proposer {
  pub readonly judge: Judge,
  // There's one for each column.
  step_sizes: List<F64?>,
}
  claim @judge.model.are_step_sizes(@step_sizes, @judge.options.steps)

// What came of one try at a row.
pub type Try = row(List<Value>) | rejected(Reason)

pub fn Proposer.new(take judge: Judge) -> Proposer {
  step_sizes = judge.model.step_sizes(judge.options.steps)
  Proposer { judge, step_sizes }
}

// Fills in a row in the model's order.
pub fn Proposer.propose(self, edit rng: Rng) -> Try {
  claim match result {
    :row(row) => @judge.model.can_give_with(row, @judge.options.steps)
    :rejected(reason) => can_arise(reason, @judge)
  }

  model = @judge.model

  // The first source row only gives this its shape. Every value is replaced before it's read.
  var row = copy model.source.rows[0], row_ranks = model.blank_ranks()
  for turn in 0..model.order.size {
    invariant is_begun(row, row_ranks, turn, @judge)

    if @draw_cell(turn, edit row, edit row_ranks, edit rng) is some(reason) {
      return :rejected(reason)
    }
  }

  :row(row)
}

// Fills in this turn's column, or returns why the row has to start again. A value that isn't
// computed comes from a donor, which is a random source row in the leaf that matches the row so
// far.
inline fn Proposer.draw_cell(
  self,
  turn: Size,
  edit row: List<Value>,
  edit row_ranks: List<Size>,
  edit rng: Rng,
) -> Reason? {
  proved require turn < @judge.model.order.size and is_begun(row, row_ranks, turn, @judge)
  claim match result {
    none => is_begun(row, row_ranks, turn + 1, @judge)
    some(reason) => can_arise(reason, @judge)
  }

  model = @judge.model
  position = model.order[turn]

  // A computed value would be the same each time, so it gets no second chance.
  if model.is_computed(position) { return @try_value(turn, none, edit row, edit row_ranks) }

  proof models.earlier_ranks_find_the_leaf(model, turn, row, row_ranks)
  donors = model.donors(position, row_ranks)
  var donors_left = donors_per_cell
  loop {
    decreases donors_left
    invariant donors_left > 0 and donors == model.matching_leaf(position, row)
    invariant is_begun(row, row_ranks, turn, @judge)

    donor = rng.choice(donors) else panic("no leaf is empty")
    reason = @try_value(turn, donor, edit row, edit row_ranks) else return none
    donors_left -= 1

    // If the donor breaks a rule too, the rules are selecting a part of the source. Then the whole
    // row has to go, so that its earlier columns also come to look like that part.
    if reason is :bad_value(_) or @judge.rules_out(donor, position) or donors_left == 0 {
      return reason
    }
  }
}

// Puts the donor's value in this turn's column, or with no donor the computed one, and returns any
// reason to reject it.
inline fn Proposer.try_value(
  self,
  turn: Size,
  donor: Size?,
  edit row: List<Value>,
  edit row_ranks: List<Size>,
) -> Reason? {
  spec leaf = @judge.model.matching_leaf(@judge.model.order[turn], old row)
  proved require turn < @judge.model.order.size and is_begun(row, row_ranks, turn, @judge)
  proved require (donor is not none) == @judge.model.has_tree(@judge.model.order[turn])
  proved require if donor is some(own) { leaf.has(own) }
  claim match result {
    none => is_begun(row, row_ranks, turn + 1, @judge)
    some(reason) => can_arise(reason, @judge)
  }

  // After a broken rule, another donor can be tried.
  claim if result is some(:objection(_)) {
    is_begun(row, row_ranks, turn, @judge)
      and @judge.model.matching_leaf(@judge.model.order[turn], row) == leaf
  }

  model = @judge.model
  position = model.order[turn]
  if not model.fill(position, donor, @step_sizes[position], edit row, edit row_ranks) {
    return :bad_value(model.source.columns[position].name)
  }

  proof value_is_ready_for_rules(@judge, turn, old row, old row_ranks, row, row_ranks)
  broken = @judge.broken_rule(turn, row) else return none

  // Giving up here would blame the rule truly, though the row isn't finished.
  proof judges.broken_early_is_broken(
    model,
    @judge.rules[broken],
    row,
    turn + 1,
    @judge.options.steps,
  )
  :objection(:broke_rule(broken))
}
