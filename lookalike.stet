// Learns a table column by column with small decision trees, and then draws new rows that keep its
// relationships and obey your rules. The rows are made of the source's own values and gaps, so they
// aren't anonymous.

pub module

import csv
import ./src/comparisons
import ./src/csv_tables
import ./src/declarations
import ./src/distributions
import ./src/draw_options
import ./src/drawing
import ./src/models
import ./src/relationships
import ./src/rules
import ./src/shortfalls
import ./src/steps
import ./src/tables
import ./src/trees

pub type Shares = distributions.Shares

pub type Table = tables.Table
pub type Column = tables.Column
pub type Kind = tables.Kind
pub type Value = tables.Value
pub type TableError = tables.TableError
pub type CsvError = csv_tables.CsvError

pub type Model = models.Model
pub type TreeLimits = trees.TreeLimits
pub type LeafSize = trees.LeafSize
pub type LearnError = models.LearnError
pub type Declaration = declarations.Declaration
pub type DeclarationError = declarations.DeclarationError

pub type Rule = rules.Rule
pub type Relation = rules.Relation
pub type RuleError = rules.RuleError

pub type Step = steps.Step
pub type StepError = steps.StepError

pub type DrawOptions = draw_options.DrawOptions
pub type Tries = draw_options.Tries
pub type Shortfall = shortfalls.Shortfall
pub type Objection = shortfalls.Objection

pub type Comparison = comparisons.Comparison
pub type ColumnComparison = distributions.ColumnComparison
pub type GapComparison = distributions.GapComparison
pub type Details = distributions.Details
pub type Summary = distributions.Summary
pub type Share = distributions.Share
pub type PairComparison = relationships.PairComparison

pub data Sample {
  // The new rows, with the source's columns in the source's own order.
  drawn: Table,
  // This is none if there are no rows to compare.
  comparison: Comparison?,
  // Only `draw_up_to` ever sets this.
  shortfall: Shortfall?,
}

// Grows a tree for each column, from the columns before it in `order`. That has to name each of the
// source's columns once.
pub fn learn(take source: Table, order: [Text], limits: TreeLimits = TreeLimits {}) -> Model
    fails LearnError {
  claim never panics
  claim succeeds
    == ((old source).rows.size > 0 and models.names_each_column_once(old source, order))
  claim if succeeds {
    identical(result.source, old source) and result.min_leaf == limits.min_leaf
  }

  claim if succeeds {
    result.order.map(position => result.source.columns[position].name) == order
  }

  claim if succeeds { result.declares_nothing() }

  // A tree that was split has no leaf below the minimum size.
  claim if succeeds {
    every position in 0..result.source.columns.size {
      if result.leaf_sizes(position) returns sizes {
        sizes.size <= 1 or every size in sizes { size >= limits.min_leaf }
      }
    }
  }

  models.learn(source, order, limits)
}

// Like `learn`, but the declared columns follow from earlier ones. It's a call of its own so that
// callers of `learn` have no new failure to handle.
pub fn learn_with(
  take source: Table,
  order: [Text],
  declared: [Declaration],
  limits: TreeLimits = TreeLimits {},
) -> Model fails LearnError | DeclarationError {
  claim never panics
  claim fails LearnError
    == not ((old source).rows.size > 0 and models.names_each_column_once(old source, order))
  claim if not fails LearnError(_) {
    succeeds
      == declarations.are_acceptable(declared, old source, models.positions_of(old source, order))
  }

  claim if succeeds {
    identical(result.source, old source) and result.min_leaf == limits.min_leaf
  }

  claim if succeeds {
    result.order.map(position => result.source.columns[position].name) == order
  }

  claim if succeeds { result.declares(declared) }
  claim if succeeds {
    every position in 0..result.source.columns.size {
      if result.leaf_sizes(position) returns sizes {
        sizes.size <= 1 or every size in sizes { size >= limits.min_leaf }
      }
    }
  }

  models.learn_with(source, order, declared, limits)
}

// Draws exactly `count` rows that pass the rules, or else fails with the shortfall.
pub fn draw(
  model: Model,
  count: Size,
  rules: [Rule] = [],
  options: DrawOptions = DrawOptions {},
) -> Sample fails RuleError | StepError | Shortfall {
  claim if succeeds { result.drawn.rows.size == count and result.shortfall is none }
  claim if fails Shortfall(shortfall) {
    shortfall.requested == count
      and 0 < shortfall.missing <= count
      and shortfalls.explains_giving_up(
        shortfall.objections, shortfall.bad_values, model, rules, options,
      )
  }

  claim fails RuleError == any rule in rules { not rule.suits(model.source.columns) }
  claim if not fails RuleError(_) {
    fails StepError == not steps.are_acceptable(options.steps, model.source.columns)
  }

  claim if succeeds { keeps_promises(result.drawn, model.source, rules, options) }
  claim if succeeds { (result.comparison is none) == result.drawn.rows.is_empty() }
  claim if succeeds {
    every row in result.drawn.rows { model.can_give_with(row, options.steps) }
  }

  claim if succeeds and model.declares_nothing() and options.steps.is_empty() {
    every row in result.drawn.rows { model.source.supplies(row) }
  }

  sample = draw_up_to(model, count, rules, options)
  if sample.shortfall is some(shortfall) { fail shortfall }
  sample
}

// Like `draw`, but if it has to stop short, it returns the rows that it has with the shortfall.
pub fn draw_up_to(
  model: Model,
  count: Size,
  rules: [Rule] = [],
  options: DrawOptions = DrawOptions {},
) -> Sample fails RuleError | StepError {
  claim fails RuleError == any rule in rules { not rule.suits(model.source.columns) }
  claim if not fails RuleError(_) {
    succeeds == steps.are_acceptable(options.steps, model.source.columns)
  }

  claim if succeeds { keeps_promises(result.drawn, model.source, rules, options) }
  claim if succeeds { (result.comparison is none) == result.drawn.rows.is_empty() }
  claim if succeeds {
    every row in result.drawn.rows { model.can_give_with(row, options.steps) }
  }

  claim if succeeds and model.declares_nothing() and options.steps.is_empty() {
    every row in result.drawn.rows { model.source.supplies(row) }
  }

  claim if succeeds {
    if result.shortfall is some(shortfall) {
      shortfall.requested == count
        and shortfall.missing > 0
        and result.drawn.rows.size + shortfall.missing == count
    } else {
      result.drawn.rows.size == count
    }
  }

  claim if succeeds and result.shortfall is some(shortfall) {
    shortfalls.explains_giving_up(shortfall.objections, shortfall.bad_values, model, rules, options)
  }

  // With nothing declared or rounded, it's never short unless the trees can give a row that has to
  // be rejected.
  claim if succeeds
      and result.shortfall is not none
      and model.declares_nothing()
      and options.steps.is_empty() {
    any row: List<Value> {
      model.can_give(row) and not drawing.is_acceptable(row, model.source, rules, options)
    }
  }

  claim if rules.is_empty()
      and not options.ban_copies
      and steps.are_acceptable(options.steps, model.source.columns) {
    succeeds
      and (result.shortfall is none
        or any column: Text { model.can_offer_bad_value_with(column, options.steps) })
  }

  (drawn, shortfall) = drawing.draw_rows(model, count, rules, options)
  comparison = comparisons.compare(model.source, drawn, models.plans_of(model))
  Sample { drawn, comparison, shortfall }
}

// What's true of every table that's drawn.
pub spec fn keeps_promises(
  drawn: Table,
  source: Table,
  rules: [Rule],
  options: DrawOptions,
) -> Bool {
  drawn.columns == source.columns
    and (every row in drawn.rows {
      every rule in rules { rule.is_met_by(source.columns, row) }
    })
    and (every row in drawn.rows { source.admits(row) })
    and if options.ban_copies {
      every row in drawn.rows {
        every own in source.rows { row != own }
      }
    }
}

// Reads these columns from CSV text that starts with a header. Any others, such as names and ids,
// are left out.
pub fn from_csv(text: Str, columns: [Column]) -> Table
    fails CsvError | TableError | csv.ParseError {
  claim never panics
  claim if succeeds { result.columns == columns }

  csv_tables.parse(text, columns)
}

// Writes a table as CSV text with a header, for a program to read.
pub fn to_csv(rows: Table) -> Text {
  claim never panics

  csv_tables.format(rows)
}
