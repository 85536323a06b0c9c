// Decides which proposed rows are returned, and when to give up.

part drawing_meanings

import parallel
import random { Rng }
import ./draw_options { DrawOptions }
import ./judges { Judge }
import ./models { Model }
import ./proposals { Draft, Proposer }
import ./rules { Rule, RuleError }
import ./shortfalls { Objection, Reason, Shortfall, Tally }
import ./steps { StepError }
import ./tables { Table, Value }

// The most rows that are drawn side by side.
const max_batch = 4096

pub fn draw_rows(
  model: Model,
  count: Size,
  rules: [Rule],
  options: DrawOptions,
) -> (Table, Shortfall?) fails RuleError | StepError {
  claim fails RuleError == any rule in rules { not rule.suits(model.source.columns) }
  claim if not fails RuleError(_) {
    succeeds == steps.are_acceptable(options.steps, model.source.columns)
  }

  claim never uses Rule.accepts except [Judge.passes]
  claim if succeeds { result.0.columns == model.source.columns }
  claim if succeeds {
    every row in result.0.rows { may_return(row, model, rules, options) }
  }

  claim if succeeds {
    if result.1 is some(shortfall) {
      shortfall.requested == count
        and shortfall.missing > 0
        and result.0.rows.size + shortfall.missing == count
        and shortfalls.explains_giving_up(
          shortfall.objections, shortfall.bad_values, model, rules, options,
        )
    } else {
      result.0.rows.size == count
    }
  }

  for rule in rules { rule.validate(model.source) }
  steps.validate(options.steps, model.source)

  (rows, tally) = collect_rows(Proposer.new(Judge.new(model, rules, options)), count)
  shortfall = tally.map(counts => shortfalls.report(count, count - rows.size, counts))
  (model.source.with_rows(rows), shortfall)
}

// Returns the rows up to the first that's given up, and the tally of that one's tries.
fn collect_rows(proposer: Proposer, count: Size) -> (List<List<Value>>, Tally?) {
  spec judge = proposer.judge
  claim result.0.size <= count and (result.1 is none) == (result.0.size == count)
  claim every row in result.0 { may_return(row, judge.model, judge.rules, judge.options) }
  claim if result.1 is some(tally) { accounts_for(tally, judge.options.max_tries, judge) }

  // What's drawn at an index depends neither on the count nor on the batches.
  claim every index, row in result.0 {
    draw_row(proposer, index) is :found(own) and identical(own, row)
  }

  claim if result.1 is some(tally) {
    draw_row(proposer, result.0.size) is :gave_up(own) and identical(own, tally)
  }

  var rows = List<List<Value>>()
  while rows.size < count {
    decreases count - rows.size

    // Batches start small, so that little work is wasted on rules that can't be met.
    done = rows.size
    batch = parallel.filled_by(min(count - done, min(done + 1, max_batch)), at => {
      draw_row(proposer, done + at)
    })

    for at, search in take batch {
      invariant rows.size == done + at

      match take search {
        :found(row) => rows.push(row)
        :gave_up(tally) => return (rows, tally)
      }
    }
  }

  (rows, none)
}

type Search = found(List<Value>) | gave_up(Tally)

fn draw_row(proposer: Proposer, index: Int) -> Search {
  spec judge = proposer.judge
  claim match result {
    :found(row) => may_return(row, judge.model, judge.rules, judge.options)
    :gave_up(tally) => accounts_for(tally, judge.options.max_tries, judge)
  }

  // It gives up only after that many real tries, of which none passed.
  claim if result is :gave_up(_) {
    try_row.calls.size == judge.options.max_tries
      and every try_row returned outcome { outcome is not none }
  }

  // Each count is of the tries that were rejected for that reason.
  claim if result is :gave_up(tally) {
    every reason: Reason {
      (tally.get(reason) else 0)
        == try_row.calls.count(call => call.result is some(some(met)) and met == reason)
    }
  }

  options = proposer.judge.options
  var rng = random.stream(options.seed, index), draft = proposer.new_draft(), tally = Tally()
  for tried in 0..options.max_tries {
    invariant try_row.calls.size == tried and accounts_for(tally, tried, judge)
    invariant draft.is_begun(0, judge)
    invariant every try_row returned outcome { outcome is not none }
    invariant every reason: Reason {
      (tally.get(reason) else 0)
        == try_row.calls.count(call => call.result is some(some(met)) and met == reason)
    }

    reason = try_row(proposer, edit draft, edit rng) else return :found(draft.row)
    tally.increment(reason)
  }

  :gave_up(tally)
}

// Returns why the try was rejected, or none if the draft now has a row that may be returned.
fn try_row(proposer: Proposer, edit draft: Draft, edit rng: Rng) -> Reason? {
  spec judge = proposer.judge
  proved require draft.is_begun(0, judge)
  claim draft.is_begun(0, judge)
  claim match result {
    none => may_return(draft.row, judge.model, judge.rules, judge.options)
    some(reason) => reason.can_arise(judge.model, judge.rules, judge.options)
  }

  if proposer.propose(edit draft, edit rng) is some(reason) { return reason }
  :objection(try objection_to(draft.row, proposer.judge))
}

// Every rule is tested here on the finished row, whatever was tested while it was being built.
fn objection_to(row: [Value], judge: Judge) -> Objection? {
  spec source = judge.model.source
  proved require judge.model.is_rounded_row(row, judge.options.steps)
  claim (result is none) == is_acceptable(row, source, judge.rules, judge.options)
  claim if result is some(objection) {
    objection.is_true_of(row, source, judge.rules, judge.options)
  }

  for index in 0..judge.rules.size {
    if not judge.passes(index, row) { return :broke_rule(index) }
  }

  if judge.bans(row) { :copied_source } else { none }
}
