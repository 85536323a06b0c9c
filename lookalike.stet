// Learns a table column by column with small decision trees, and then draws new rows that keep its
// relationships and obey your rules. The rows are made of the source's own values, so they aren't
// anonymous.

pub module

import csv
import ./src/csv_tables
import ./src/drawing
import ./src/models
import ./src/tables
import ./src/trees

pub type LeafSize = trees.LeafSize

pub type Table = tables.Table
pub type Column = tables.Column
pub type Kind = tables.Kind
pub type Value = tables.Value
pub type TableError = tables.TableError
pub type CsvError = csv_tables.CsvError

pub type Model = models.Model
pub type TreeLimits = trees.TreeLimits
pub type LearnError = models.LearnError

pub type DrawOptions = drawing.DrawOptions

// Grows a tree for each column, from the columns before it in `order`. That has to name each of the
// source's columns once.
pub fn learn(take source: Table, order: [Text], limits: TreeLimits = TreeLimits {}) -> Model
    fails LearnError {
  claim if succeeds { identical(result.source, old source) }

  // A tree that was split has no leaf below the minimum size.
  claim if succeeds {
    every position in 0..result.source.columns.size {
      if result.leaf_sizes(position) returns sizes {
        sizes.size <= 1 or every size in sizes { size >= limits.min_leaf }
      }
    }
  }

  models.learn(source, order, limits)
}

// Draws `count` new rows, which have the source's columns in the source's own order.
pub fn draw(model: Model, count: Size, options: DrawOptions = DrawOptions {}) -> Table {
  claim result.rows.size == count
  claim every row in result.rows { model.source.supplies(row) }

  drawing.draw_rows(model, count, options)
}

// Reads these columns from CSV text that starts with a header. Any others, such as names and ids,
// are left out.
pub fn from_csv(text: Str, columns: [Column]) -> Table
    fails CsvError | TableError | csv.ParseError {
  csv_tables.parse(text, columns)
}

// Writes a table as CSV text with a header, for a program to read.
pub fn to_csv(rows: Table) -> Text { csv_tables.format(rows) }
