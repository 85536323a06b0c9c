// Decides which proposed rows are returned, and when to give up.

import parallel
import random { Rng }
import ./models { Model }
import ./proposals { Proposer }
import ./row_sets { RowSet }
import ./rules { Rule, RuleError }
import ./tables { Table, Value }

// The most rows that are drawn side by side.
const max_batch = 4096

pub type Tries = Size where it >= 1

pub data DrawOptions {
  // The same model, rules and options always give the same rows.
  seed: Int = 0,
  // Rejects a row that equals a source row in every column.
  ban_copies: Bool = false,
  // Drawing stops short when this many tries at one row have all been rejected.
  max_tries: Tries = 10_000,
}

// Why a try was rejected. A rule is given by its index.
pub type Objection = broke_rule(Size) | copied_source

pub data Shortfall {
  requested: Size,
  missing: Size,
  // Counts the tries at the row that couldn't be drawn, each under its first objection.
  objections: Map<Objection, Int>,
}

Shortfall is Shown {
  fn text(self) -> Text {
    reasons = @objections.map((objection, tries) => match objection {
      :broke_rule(index) => "{tries} broke the rule at index {index}"
      :copied_source => "{tries} copied a source row"
    })

    "{@missing} of {@requested} rows are missing, because max_tries ran out: {reasons.join(", ")}"
  }
}

pub fn draw_rows(
  model: Model,
  count: Size,
  rules: [Rule],
  options: DrawOptions,
) -> (Table, Shortfall?) fails RuleError {
  claim if succeeds {
    every row in result.0.rows { model.can_give(row) }
  }

  for rule in rules { rule.validate(model.source) }

  proposer = Proposer.new(model, rules)
  banned = RowSet.new(if options.ban_copies { model.source.rows } else { [] })
  var rows = List<List<Value>>()
  while rows.size < count {
    decreases count - rows.size
    invariant every row in rows { may_return(row, proposer, banned) }

    // Batches start small, so that little work is wasted on rules that can't be met.
    done = rows.size
    batch = parallel.filled_by(min(count - done, min(done + 1, max_batch)), at => {
      var rng = random.stream(options.seed, done + at)
      draw_row(proposer, banned, options.max_tries, edit rng)
    })

    prove every search in batch {
      if search is :found(row) { may_return(row, proposer, banned) }
    }

    for search in take batch {
      invariant every row in rows { may_return(row, proposer, banned) }

      match take search {
        :found(row) => rows.push(row)
        :gave_up(objections) => {
          shortfall = Shortfall { requested: count, missing: count - rows.size, objections }
          return (model.source.with_rows(rows), shortfall)
        }
      }
    }
  }

  (model.source.with_rows(rows), none)
}

type Search = found(List<Value>) | gave_up(Map<Objection, Int>)

fn draw_row(proposer: Proposer, banned: RowSet, max_tries: Tries, edit rng: Rng) -> Search {
  claim if result is :found(row) { may_return(row, proposer, banned) }
  claim if proposer.rules.is_empty() and banned.is_empty() { result is :found(_) }

  var objections = Map<Objection, Int>()
  for tried in 0..max_tries {
    invariant if proposer.rules.is_empty() and banned.is_empty() { tried == 0 }

    objection = match proposer.propose(edit rng) {
      :row(row) =>
        objection_to(row, proposer.model.source, proposer.rules, banned) else return :found(row)
      :stopped_by_rule(index) => Objection.broke_rule(index)
    }

    objections.increment(objection)
  }

  :gave_up(objections)
}

// Every rule is tested here on the finished row, whatever was tested while it was being built.
fn objection_to(row: [Value], source: Table, rules: [Rule], banned: RowSet) -> Objection? {
  proved require tables.is_row_of(source.columns, row)
  proved require every rule in rules { rule.suits(source.columns) }
  claim (result is none)
    == (not banned.contains(row) and every rule in rules { rule.is_met_by(source.columns, row) })

  for index, rule in rules {
    if not rule.accepts(source, row) { return :broke_rule(index) }
  }

  if banned.has(row) { :copied_source } else { none }
}

spec fn may_return(row: [Value], proposer: Proposer, banned: RowSet) -> Bool {
  proposer.model.can_give(row)
    and not banned.contains(row)
    and every rule in proposer.rules { rule.is_met_by(proposer.model.source.columns, row) }
}
