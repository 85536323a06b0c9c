// Builds rows that are likely to pass the rules. drawing.stet decides which of them are returned.

import random { Rng }
import ./judges { Judge }
import ./models
import ./shortfalls { Reason }
import ./steps { rounded }
import ./tables { Value }

// How many donors a cell may try before its row is given up. Without these second chances, a row
// with many rules would seldom get past all of them.
const donors_per_cell = 20

pub type Proposer {
  pub readonly judge: Judge,
  // There's one for each column.
  step_sizes: List<F64?>,
}
  claim @judge.model.are_step_sizes(@step_sizes, @judge.options.steps)

// What came of one try at a row.
pub type Try = row(List<Value>) | rejected(Reason)

pub fn Proposer.new(take judge: Judge) -> Proposer {
  step_sizes = judge.model.step_sizes(judge.options.steps)
  Proposer { judge, step_sizes }
}

// Fills in a row in the model's order. A value that isn't computed comes from a donor, which is a
// random source row in the leaf that matches the row so far.
pub fn Proposer.propose(self, edit rng: Rng) -> Try {
  claim if result is :row(row) { @judge.model.can_give_with(row, @judge.options.steps) }
  claim if result is :rejected(reason) {
    reason.can_arise(@judge.model, @judge.rules, @judge.options)
  }

  model = @judge.model

  // The first source row only gives this its shape. Every value is replaced before it's read.
  var row = copy model.source.rows[0]
  var row_ranks = model.blank_ranks()
  for turn, position in model.order {
    // Every column so far has a value that the columns before it lead to.
    invariant model.can_begin(row, turn, @judge.options.steps) and model.has_room(row_ranks)

    // The trees are asked about the row's own values and gaps.
    invariant every earlier in model.order[..turn] { model.is_ranked(earlier, row, row_ranks) }

    // The rules that were due earlier still hold, so those that are due now may rely on them.
    invariant judges.meets_testable(@judge.rules, model, row, turn)

    // A computed value would be the same each time, so it gets no second chance.
    if model.is_computed(position) {
      spec before = row
      spec ranks_before = row_ranks
      if not model.compute(position, @step_sizes[position], edit row, edit row_ranks) {
        return :rejected(:bad_value(model.source.columns[position].name))
      }

      proof models.value_extends_row(model, turn, before, row[position], row, @judge.options.steps)
      proof models.ranks_are_kept(model, turn, before, ranks_before, row, row_ranks)
      proof judges.rules_stay_met(@judge.rules, model, turn, before, row)
      proof models.begun_row_is_rounded(model, row, turn + 1, @judge.options.steps)
      broken = @judge.broken_rule(turn, row) else continue
      return :rejected(:objection(:broke_rule(broken)))
    }

    proof models.earlier_ranks_find_the_leaf(model, turn, row, row_ranks)
    donors = model.donors(position, row_ranks)
    for tried in 1..=donors_per_cell {
      invariant donors == model.matching_leaf(position, row)
      invariant model.can_begin(row, turn, @judge.options.steps) and model.has_room(row_ranks)
      invariant judges.meets_testable(@judge.rules, model, row, turn)

      donor = rng.choice(donors) else panic("no leaf is empty")
      spec before = row
      spec ranks_before = row_ranks
      spec step = @step_sizes[position]
      prove model.offers(position, row, rounded(model.gift(donor, position, row), step), step)
      if not model.donate(donor, position, @step_sizes[position], edit row, edit row_ranks) {
        return :rejected(:bad_value(model.source.columns[position].name))
      }

      proof models.value_extends_row(model, turn, before, row[position], row, @judge.options.steps)
      proof models.ranks_are_kept(model, turn, before, ranks_before, row, row_ranks)

      // These two are what a rule may take for granted.
      proof judges.rules_stay_met(@judge.rules, model, turn, before, row)
      proof models.begun_row_is_rounded(model, row, turn + 1, @judge.options.steps)
      broken = @judge.broken_rule(turn, row) else break

      // Giving up here blames the rule truly, though the row isn't finished.
      proof judges.broken_early_is_broken(
        model,
        @judge.rules[broken],
        row,
        turn + 1,
        @judge.options.steps,
      )

      // If the donor breaks a rule too, the rules are selecting a part of the source. Then the
      // whole row has to go, so that its earlier columns also come to look like that part.
      if @judge.rules_out(donor, position) or tried == donors_per_cell {
        return :rejected(:objection(:broke_rule(broken)))
      }
    }
  }

  :row(row)
}
