// Learns a table column by column with small decision trees, and then draws new rows that keep its
// relationships and obey your rules. The rows are made of the source's own values, so they aren't
// anonymous.

pub module

import csv
import ./src/csv_tables
import ./src/tables

pub type Table = tables.Table
pub type Column = tables.Column
pub type Kind = tables.Kind
pub type Value = tables.Value
pub type TableError = tables.TableError
pub type CsvError = csv_tables.CsvError

// Reads these columns from CSV text that starts with a header. Any others, such as names and ids,
// are left out.
pub fn from_csv(text: Str, columns: [Column]) -> Table
    fails CsvError | TableError | csv.ParseError {
  csv_tables.parse(text, columns)
}

// Writes a table as CSV text with a header, for a program to read.
pub fn to_csv(rows: Table) -> Text { csv_tables.format(rows) }
