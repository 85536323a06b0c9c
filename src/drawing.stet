// Decides which proposed rows are returned, and when to give up.

import parallel
import random { Rng }
import ./judges { Judge }
import ./models { Model }
import ./proposals { Proposer }
import ./row_sets { RowSet }
import ./rules { Rule, RuleError }
import ./steps { Step, StepError }
import ./tables { Table, Value }

// The most rows that are drawn side by side.
const max_batch = 4096

pub type Tries = Size where it >= 1

pub data DrawOptions {
  // The same model, rules and options always give the same rows.
  seed: Int = 0,
  // Rejects a row that equals a source row in every column.
  ban_copies: Bool = false,
  // Drawing stops short when this many tries at one row have all been rejected.
  max_tries: Tries = 10_000,
  // Rounds these columns' numbers as they're drawn, so the rules and the ban see them rounded.
  steps: List<Step> = [],
}

// Why a try was rejected. A rule is given by its index.
pub type Objection = broke_rule(Size) | copied_source

pub data Shortfall {
  requested: Size,
  missing: Size,
  // Each try at the row that couldn't be drawn is counted once, under its first reason.
  objections: Map<Objection, Int>,
  // By the name of a column that's declared or has a step, the tries that gave it a number that
  // isn't finite, a value of the wrong kind, or a category that the source's column lacks. This
  // isn't a case of Objection, since a program that declares nothing may match on all of those.
  bad_values: Map<Text, Int> = Map(),
}

Shortfall is Shown {
  fn text(self) -> Text {
    var reasons = @objections.map((objection, tries) => match objection {
      :broke_rule(index) => "{tries} broke the rule at index {index}"
      :copied_source => "{tries} copied a source row"
    })

    for column, tries in @bad_values {
      reasons.push("{tries} gave {column} a value that it can't hold")
    }

    "{@missing} of {@requested} rows are missing, because max_tries ran out: {reasons.join(", ")}"
  }
}

// Whether a row passes the rules, and isn't a banned copy.
pub spec fn is_acceptable(
  row: [Value],
  source: Table,
  rules: [Rule],
  options: DrawOptions,
) -> Bool {
  (every rule in rules { rule.is_met_by(source.columns, row) })
    and if options.ban_copies {
      every own in source.rows { not tables.are_equal(row, own) }
    }
}

// Whether the objection is true of the row. A copy that also breaks a rule counts under the rule.
pub spec fn Objection.is_true_of(
  self,
  row: [Value],
  source: Table,
  rules: [Rule],
  options: DrawOptions,
) -> Bool {
  match self {
    :broke_rule(index) => index < rules.size and not rules[index].is_met_by(source.columns, row)
    :copied_source => options.ban_copies
      and (any own in source.rows { tables.are_equal(row, own) })
      and every rule in rules { rule.is_met_by(source.columns, row) }
  }
}

// Whether the objection is true of some row that the model can give.
pub spec fn Objection.can_arise(self, model: Model, rules: [Rule], options: DrawOptions) -> Bool {
  match self {
    :broke_rule(index) =>
      index < rules.size and judges.can_break(model, rules[index], options.steps)
    :copied_source => any row: List<Value> {
      model.can_give_with(row, options.steps) and @is_true_of(row, model.source, rules, options)
    }
  }
}

// Whether the counts add up to `max_tries`, and each is of a reason that can arise.
pub spec fn explains_giving_up(
  objections: Map<Objection, Int>,
  bad_values: Map<Text, Int>,
  model: Model,
  rules: [Rule],
  options: DrawOptions,
) -> Bool {
  objections.values().sum() + bad_values.values().sum() == options.max_tries
    and (every objection, tries in objections {
      tries > 0 and objection.can_arise(model, rules, options)
    })
    and (every column, tries in bad_values {
      tries > 0 and model.can_offer_bad_value_with(column, options.steps)
    })
    and if model.declares_nothing() and options.steps.is_empty() { bad_values.is_empty() }
}

pub fn draw_rows(
  model: Model,
  count: Size,
  rules: [Rule],
  options: DrawOptions,
) -> (Table, Shortfall?) fails RuleError | StepError {
  claim fails RuleError == any rule in rules { not rule.suits(model.source.columns) }
  claim if not fails RuleError(_) {
    succeeds == steps.are_acceptable(options.steps, model.source.columns)
  }

  claim never uses Rule.accepts except [Judge.passes]
  claim if succeeds { result.0.columns == model.source.columns }
  claim if succeeds {
    every row in result.0.rows { may_return(row, model, rules, options) }
  }

  claim if succeeds {
    if result.1 is some(shortfall) {
      shortfall.requested == count
        and shortfall.missing > 0
        and result.0.rows.size + shortfall.missing == count
        and explains_giving_up(shortfall.objections, shortfall.bad_values, model, rules, options)
    } else {
      result.0.rows.size == count
    }
  }

  for rule in rules { rule.validate(model.source) }
  steps.validate(options.steps, model.source)

  banned = RowSet.new(if options.ban_copies { model.source.rows } else { [] })
  proposer = Proposer.new(Judge.new(model, rules, options.steps))
  (rows, tally) = collect_rows(proposer, banned, count, options)
  missing = count - rows.size
  shortfall = tally.map(counts => Shortfall {
    requested: count,
    missing,
    objections: counts.objections,
    bad_values: counts.bad_values,
  })

  (model.source.with_rows(rows), shortfall)
}

// Returns the rows up to the first that's given up, and the tally of that one's tries.
fn collect_rows(
  proposer: Proposer,
  banned: RowSet,
  count: Size,
  options: DrawOptions,
) -> (List<List<Value>>, Tally?) {
  proved require is_the_ban(banned, proposer.judge.model.source, options)
  proved require identical(proposer.judge.steps, options.steps)
  claim result.0.size <= count and (result.1 is none) == (result.0.size == count)
  claim every row in result.0 {
    may_return(row, proposer.judge.model, proposer.judge.rules, options)
  }

  claim if result.1 is some(tally) {
    tally.is_sound(proposer.judge.model, proposer.judge.rules, options)
  }

  // What's drawn at an index depends neither on the count nor on the batches.
  claim every index, row in result.0 {
    draw_row(proposer, banned, options, index) is :found(own) and identical(own, row)
  }

  claim if result.1 is some(tally) {
    draw_row(proposer, banned, options, result.0.size) is :gave_up(own) and identical(own, tally)
  }

  var rows = List<List<Value>>()
  while rows.size < count {
    decreases count - rows.size

    // Batches start small, so that little work is wasted on rules that can't be met.
    done = rows.size
    batch = parallel.filled_by(min(count - done, min(done + 1, max_batch)), at => {
      draw_row(proposer, banned, options, done + at)
    })

    for at, search in take batch {
      invariant rows.size == done + at

      match take search {
        :found(row) => rows.push(row)
        :gave_up(tally) => return (rows, tally)
      }
    }
  }

  (rows, none)
}

data Tally { objections: Map<Objection, Int>, bad_values: Map<Text, Int> }
type Search = found(List<Value>) | gave_up(Tally)
type Try = passed(List<Value>) | rejected(Objection) | bad_value(column: Text)

fn draw_row(proposer: Proposer, banned: RowSet, options: DrawOptions, index: Int) -> Search {
  proved require is_the_ban(banned, proposer.judge.model.source, options)
  proved require identical(proposer.judge.steps, options.steps)
  claim result.is_sound(proposer.judge.model, proposer.judge.rules, options)

  // It gives up only after that many real tries, of which none passed.
  claim if result is :gave_up(_) {
    try_row.calls.size == options.max_tries
      and every try_row returned outcome { outcome is not :passed(_) }
  }

  // Each count is of the tries that met that objection.
  claim if result is :gave_up(tally) {
    every objection: Objection {
      (tally.objections.get(objection) else 0)
        == try_row.calls.count(call => call.result is some(:rejected(met)) and met == objection)
    }
  }

  claim if result is :gave_up(tally) {
    every column: Text {
      (tally.bad_values.get(column) else 0)
        == try_row.calls.count(call => call.result is some(:bad_value(met)) and met == column)
    }
  }

  var rng = random.stream(options.seed, index)
  var objections = Map<Objection, Int>(), bad_values = Map<Text, Int>()
  for tried in 0..options.max_tries {
    invariant try_row.calls.size == tried
    invariant objections.values().sum() + bad_values.values().sum() == tried
    invariant every try_row returned outcome { outcome is not :passed(_) }
    invariant every objection, tries in objections {
      0 < tries <= tried
        and objection.can_arise(proposer.judge.model, proposer.judge.rules, options)
    }

    invariant every column, tries in bad_values {
      0 < tries <= tried and proposer.judge.model.can_offer_bad_value_with(column, options.steps)
    }

    invariant every objection: Objection {
      (objections.get(objection) else 0)
        == try_row.calls.count(call => call.result is some(:rejected(met)) and met == objection)
    }

    invariant every column: Text {
      (bad_values.get(column) else 0)
        == try_row.calls.count(call => call.result is some(:bad_value(met)) and met == column)
    }

    match take try_row(proposer, banned, options, edit rng) {
      :passed(row) => return :found(row)
      :rejected(objection) => objections.increment(objection)
      :bad_value(column) => bad_values.increment(column)
    }
  }

  :gave_up(Tally { objections, bad_values })
}

fn try_row(proposer: Proposer, banned: RowSet, options: DrawOptions, edit rng: Rng) -> Try {
  proved require is_the_ban(banned, proposer.judge.model.source, options)
  proved require identical(proposer.judge.steps, options.steps)
  claim match result {
    :passed(row) => may_return(row, proposer.judge.model, proposer.judge.rules, options)
    :rejected(objection) => objection.can_arise(proposer.judge.model, proposer.judge.rules, options)
    :bad_value(column) => proposer.judge.model.can_offer_bad_value_with(column, options.steps)
  }

  match take proposer.propose(edit rng) {
    :row(row) => {
      objection = objection_to(row, proposer, banned, options) else return :passed(row)
      :rejected(objection)
    }
    :stopped_by_rule(index) => :rejected(:broke_rule(index))
    :stopped_by_value(position) => :bad_value(proposer.judge.model.source.columns[position].name)
  }
}

// Every rule is tested here on the finished row, whatever was tested while it was being built.
fn objection_to(
  row: [Value],
  proposer: Proposer,
  banned: RowSet,
  options: DrawOptions,
) -> Objection? {
  spec source = proposer.judge.model.source
  spec rules = proposer.judge.rules
  proved require is_the_ban(banned, source, options)
  proved require proposer.judge.model.is_rounded_row(row, proposer.judge.steps)
  claim (result is none) == is_acceptable(row, source, rules, options)
  claim if result is some(objection) { objection.is_true_of(row, source, rules, options) }

  for index in 0..proposer.judge.rules.size {
    if not proposer.judge.passes(index, row) { return :broke_rule(index) }
  }

  proof row_sets.agrees_with_search(banned, if options.ban_copies { source.rows } else { [] }, row)
  if banned.has(row) { :copied_source } else { none }
}

spec fn is_the_ban(banned: RowSet, source: Table, options: DrawOptions) -> Bool {
  banned.is_made_of(if options.ban_copies { source.rows } else { [] })
}

spec fn Search.is_sound(self, model: Model, rules: [Rule], options: DrawOptions) -> Bool {
  match self {
    :found(row) => may_return(row, model, rules, options)
    :gave_up(tally) => tally.is_sound(model, rules, options)
  }
}

spec fn Tally.is_sound(self, model: Model, rules: [Rule], options: DrawOptions) -> Bool {
  explains_giving_up(@objections, @bad_values, model, rules, options)
}

spec fn may_return(row: [Value], model: Model, rules: [Rule], options: DrawOptions) -> Bool {
  model.can_give_with(row, options.steps) and is_acceptable(row, model.source, rules, options)
}
