// How categories are spelled makes no difference to what's learned.

import lookalike { Table, Value }
import ./samples { redrawn, table_of }

fn day(i: Int) -> Value { :number(F64(1 + i * i % 359)) }

// The number that follows the letter in a name such as s12.
fn number_in(name: Value) -> Int { name.as_category()[1..].to_int() else panic("it's numbered") }

// Odd shops sell only the middle size, and even ones never do.
fn sizes(middle: Str) -> Table {
  table_of(["day", "shop", "size"], List.filled_by(2000, i => [
    day(i),
    :category("s{i % 20}"),
    :category(if i % 2 == 1 { middle } else if i / 20 % 2 == 0 { "large" } else { "small" }),
  ]))
}

test "no shop gets a size that it never sold, in either order of the source's rows" {
  source = sizes("medium")
  drawn = redrawn(Table.new(source.columns, each(source.rows, source.rows.reversed())), 10_000)
  expect drawn.count(row => (number_in(row[1]) % 2 == 1) != (row[2] == :category("medium"))) == 0
}

test "renaming a size changes only its name" {
  (medium, tall) = (redrawn(sizes("medium"), 10_000), redrawn(sizes("tall"), 10_000))
  for at, row in medium { expect "{row}".replace("medium", "tall") == "{tall[at]}" }
}

test "500 shops keep to the products of their own chain" {
  source = table_of(["day", "shop", "product"], List.filled_by(20_000, i => [
    day(i),
    :category("s{i % 500}"),
    :category("p{2 * (i * i % 1009 % 20) + i % 2}"),
  ]))

  expect redrawn(source, 10_000).count(row => number_in(row[1]) % 2 != number_in(row[2]) % 2) <= 100
}
