// How categories are spelled makes no difference to what's learned.

import lookalike { Declaration, DrawOptions, Rule, Table, TreeLimits, Value }
import random
import ./samples { redrawn, table_of }

fn day(i: Int) -> Value { :number(F64(1 + i * i % 359)) }

// The number that follows the letter in a name such as s12.
fn number_in(name: Value) -> Int { name.as_category()[1..].to_int() else panic("it's numbered") }

// Odd shops sell only the middle size, and even ones never do.
fn sizes(middle: Str) -> Table {
  table_of(["day", "shop", "size"], List.filled_by(2000, i => [
    day(i),
    :category("s{i % 20}"),
    :category(if i % 2 == 1 { middle } else if i / 20 % 2 == 0 { "large" } else { "small" }),
  ]))
}

test "no shop gets a size that it never sold, in either order of the source's rows" {
  source = sizes("medium")
  drawn = redrawn(Table.new(source.columns, each(source.rows, source.rows.reversed())), 10_000)
  expect drawn.count(row => (number_in(row[1]) % 2 == 1) != (row[2] == :category("medium"))) == 0
}

test "renaming a size changes only its name" {
  (medium, tall) = (redrawn(sizes("medium"), 10_000), redrawn(sizes("tall"), 10_000))
  for at, row in medium { expect "{row}".replace("medium", "tall") == "{tall[at]}" }
}

test "500 shops keep to the products of their own chain" {
  source = table_of(["day", "shop", "product"], List.filled_by(20_000, i => [
    day(i),
    :category("s{i % 500}"),
    :category("p{2 * (i * i % 1009 % 20) + i % 2}"),
  ]))

  expect redrawn(source, 10_000).count(row => number_in(row[1]) % 2 != number_in(row[2]) % 2) <= 100
}

test "a few sales of the other chain's products don't hide the chains" {
  var rng = random.new(each(0..4))
  source = table_of(["day", "shop", "product"], List.filled_by(5000, i => [
    day(i),
    :category("s{i % 200}"),
    :category("p{2 * rng.below(20) + (i + if i % 101 == 0 { 1 } else { 0 }) % 2}"),
  ]))

  // The source has 1%.
  expect redrawn(source, 2000).count(row => number_in(row[1]) % 2 != number_in(row[2]) % 2) <= 40
}

type ChainCount = Size where 2 <= it <= 5
type PerChain = Size where 1 <= it <= 12

// In each chain, a shop has at least 10 rows.
test "shops keep to their chain's products, under any names and in any order of the rows" (
  chain_count: ChainCount,
  shop_count: PerChain,
  product_count: PerChain,
  seed: Int,
) {
  set_time_limit(120s)
  var rng = random.new(seed)
  var products = List.filled_by(chain_count * product_count, at => "p{at}")
  rng.shuffle(edit products)

  var rows: List<List<Value>> = List.filled_by(120 * chain_count, i => {
    chain = i % chain_count
    product = chain + chain_count * rng.below(product_count)
    [
      Value.number(F64(rng.below(365))),
      :category("t{rng.below(4)}"),
      :category("s{i % (chain_count * shop_count)}"),
      :category(products[product]),
    ]
  })

  rng.shuffle(edit rows)
  strays = redrawn(table_of(["day", "till", "shop", "product"], rows), 400).count(row => {
    product = products.find(row[3].as_category()) else panic("it's the source's")
    product % chain_count != number_in(row[2]) % chain_count
  })

  expect strays == 0
}

type Code = Size where it < 6

fn next_name(inputs: [Value], names: [Text]) -> Value {
  :category(names[((names.find(inputs[0].as_category()) else never) + 1) % names.size])
}

fn is_not(values: [Value], name: Str) -> Bool { values[0].as_category() != name }

// Draws from a source whose categories have these names, and returns the rows with each category
// as its code.
fn codes_drawn(
  rows: [List<Code>],
  take names: List<Text>,
  options: DrawOptions,
) -> List<List<F64>> {
  columns: List<Text> = ["a", "b", "c", "d", "e"]
  source = table_of(columns, rows.map(row => List.filled_by(5, at => {
    if at == 2 { Value.number(F64(row[at])) } else { Value.category(names[row[at]]) }
  })))

  declared = [Declaration.computed("d", ["b"], next_name(_, names))]
  rules = [
    Rule.compare("e", :differs_from, "a"),
    Rule.when(:one_of("a", [names[0]]), :none_of("b", [names[1]])),
    Rule.custom(["e"], is_not(_, names[2])),
  ]

  model = lookalike.learn_with(source, columns, declared, TreeLimits { min_leaf: 2 })
  lookalike.draw_up_to(model, 30, rules, options).drawn.rows.map(row => {
    row.map(value => match value {
      :number(number) => number
      :category(name) => F64(names.find(name) else never)
    })
  })
}

test "a seed gives the same rows under any other names" (seed: Int, ban_copies: Bool) {
  set_time_limit(120s)
  var rng = random.new(seed)
  rows = List.filled_by(1 + rng.below(60), _ => List.filled_by(5, _ => Code(rng.below(6))))
  var others: List<Text> = ["", "Z", "a", "b ", "10", "é"]
  rng.shuffle(edit others)

  options = DrawOptions { seed, ban_copies, max_tries: 50 }
  expect codes_drawn(rows, ["a", "b", "c", "d", "e", "f"], options)
    == codes_drawn(rows, others, options)
}
