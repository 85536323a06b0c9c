// Learns a table column by column with small decision trees, and then draws new rows that keep its
// relationships and obey your rules. The rows are made of the source's own values, so they aren't
// anonymous.

pub module

import ./src/tables

pub type Table = tables.Table
pub type Column = tables.Column
pub type Kind = tables.Kind
pub type Value = tables.Value
pub type TableError = tables.TableError
