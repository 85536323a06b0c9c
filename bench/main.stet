// Times a large table. It takes the numbers of source rows, columns and rows to draw, and then
// the word `declared` for a table with gap and computed columns, or `rounded` to give each column
// of numbers a step, or both.

import lookalike { Column, Declaration, DrawOptions, Rule, Step, Table, Value }
import random

// Every third column is a category, and each column depends on the one before it.
fn make_source(row_count: Size, column_count: Size) -> Table {
  columns = List.filled_by(column_count, at => Column {
    name: "c{at}",
    kind: if at % 3 == 2 { :category } else { :number },
  })

  var rng = random.new(1)
  rows = List.filled_by(row_count, _ => {
    var level = rng.float() * 1000.0
    columns.map(column => {
      level += rng.float() * 50.0
      if column.kind == :number {
        Value.number(level)
      } else {
        Value.category("group {(level / 20.0).floor()}")
      }
    })
  })

  Table.new(columns, rows)
}

fn next_level(inputs: [Value]) -> Value { :number(inputs[0].as_number() + 50.0) }

// Each column of numbers after the first follows from the last one of numbers.
fn declare(names: [Text]) -> List<Declaration> {
  var declared = List<Declaration>()
  for at in 1..names.size {
    if at % 3 == 0 {
      declared.push(:computed(names[at], [names[at - 2]], next_level))
    }

    if at % 3 == 1 { declared.push(:gap(names[at], names[at - 1])) }
  }

  declared
}

// Any change to the rows or their order is all but sure to change this.
fn fingerprint(drawn: Table) -> u64 {
  var hash: u64 = 0
  for row in drawn.rows {
    for value in row {
      match value {
        :number(number) => hash = hash *% 31 +% number.bits()
        :category(category) => for byte in category.bytes { hash = hash *% 31 +% u64(byte) }
      }
    }
  }

  hash
}

fn count_off_step(drawn: Table) -> Int {
  drawn.rows.sum(row => {
    row.count(value => value is :number(number) and number != (number * 20.0).round() / 20.0)
  })
}

fn main() -> u8 {
  args = Env.args()
  is_declared = args.any(arg => arg == "declared")
  is_rounded = args.any(arg => arg == "rounded")
  sizes =
    args.filter(arg => arg != "declared" and arg != "rounded").map(arg => Size.of(try arg.to_int()))
  [some(row_count), some(column_count), some(count)] = sizes else {
    Log.line("give the numbers of source rows, columns and rows to draw")
    return 2
  }

  source = make_source(row_count, column_count)
  names = source.columns.map(column => column.name)
  rules =
    List.filled_by(column_count / 3, at => Rule.compare(names[3 * at + 1], :above, names[3 * at]))

  steps = source.columns
    .filter(column => is_rounded and column.kind == :number)
    .map(column => Step { column: column.name, size: 0.05 })

  started = Clock.monotonic()
  model = if is_declared {
    lookalike.learn_with(source, names, declare(names))
  } else {
    lookalike.learn(source, names)
  }

  learned = Clock.monotonic()
  Console.print("learned {row_count} rows in {learned - started}")

  sample = lookalike.draw(model, count, rules, DrawOptions { ban_copies: true, steps })
  Console.print("drew and compared {count} rows in {Clock.monotonic() - learned}")
  Console.print("their fingerprint is {fingerprint(sample.drawn).hex(16)}")
  if is_rounded {
    Console.print("{count_off_step(sample.drawn)} numbers aren't written as multiples of 0.05")
  }

  if sample.comparison is some(comparison)
      and comparison.pairs.max_by(pair => pair.distance) is some(worst) {
    Console.print("the worst pair's distance is {worst.distance.to_fixed(3)}")
  }

  if sample.comparison is some(comparison)
      and comparison.gaps.max_by(gap => gap.distance) is some(worst) {
    Console.print("the worst gap's distance is {worst.distance.to_fixed(3)}")
  }

  0
}
