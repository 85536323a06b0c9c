// Tables and helpers that several test files use.

import lookalike { Column, Declaration, DrawOptions, Model, Rule, Step, Table, Value }
import random

// The positions of the columns in `stays`.
pub const room = 0
pub const price = 1
pub const start = 2
pub const end = 3

// Makes 600 hotel stays of one to three nights. A single costs 50 to 99, a double 90 to 139, and a
// suite 300 to 349.
pub fn stays() -> Table {
  var rng = random.new(1), rows = List<List<Value>>()
  for _ in 0..200 {
    for (name, lowest_price) in [("single", 50), ("double", 90), ("suite", 300)] {
      day = rng.below(365)
      rows.push([
        :category(name),
        :number(F64(lowest_price + rng.below(50))),
        :number(F64(day)),
        :number(F64(day + rng.between(1, 3))),
      ])
    }
  }

  table_of(["room", "price", "start", "end"], rows)
}

pub fn stays_model() -> Model { lookalike.learn(stays(), ["room", "price", "start", "end"]) }

pub fn numbers(names: [Text], rows: [List<F64>]) -> Table {
  columns = names.map(name => Column { name, kind: :number })
  Table.new(columns, rows.map(row => row.map(number => Value.number(number))))
}

pub fn product(inputs: [Value]) -> Value { :number(inputs[0].as_number() * inputs[1].as_number()) }

pub fn in_own_order(source: Table, declared: [Declaration]) -> Model {
  lookalike.learn_with(source, source.columns.map(column => column.name), declared)
}

// Returns the different lines of CSV among 1,000 drawn rows, in sorted order.
pub fn different_rows(
  model: Model,
  rules: [Rule] = [],
  ban_copies: Bool = false,
  steps: [Step] = [],
) -> List<Text> {
  options = DrawOptions { ban_copies, steps }
  text = lookalike.to_csv(lookalike.draw(model, 1000, rules, options).drawn)
  Set.of(text.lines()[1..].map(line => copy line)).keys().sorted()
}

// Each column is of the kind that it has in the first row.
pub fn table_of(names: [Text], rows: [List<Value>]) -> Table {
  columns = List.filled_by(names.size, at => Column {
    name: names[at],
    kind: if rows[0][at] is :number(_) { :number } else { :category },
  })

  Table.new(columns, rows)
}

// Learns the source in its own order with the default limits, and draws from it.
pub fn redrawn(source: Table, count: Size) -> List<List<Value>> {
  lookalike.draw(in_own_order(source, []), count).drawn.rows
}
