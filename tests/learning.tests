import lookalike { DrawOptions, TreeLimits, Value }
import random
import ./samples { end, numbers, price, redrawn, room, start, stays, stays_model, table_of }

fn is_priced_sensibly(row: [Value]) -> Bool {
  (row[room].as_category() == "suite") == (row[price].as_number() >= 300.0)
}

test "the order has to name each column once" {
  source = numbers(["a", "b"], [[1.0, 2.0]])
  expect lookalike.learn(source, ["a", "c"]) fails :unknown_column("c")
  expect lookalike.learn(source, ["a", "b", "a"]) fails :repeated_column("a")
  expect lookalike.learn(source, ["b"]) fails :omitted_column("a")
}

test "an empty source is refused" {
  source = numbers(["a"], [])
  expect lookalike.learn(source, ["a"]) fails :no_rows
}

test "a source that's smaller than a leaf is never split" {
  model = lookalike.learn(numbers(["a", "b"], [[1.0, 2.0], [3.0, 4.0]]), ["a", "b"])
  expect model.leaf_sizes(1) == [2]
}

test "a column is learned only from those before it" {
  source = numbers(["a", "b"], [[1.0, 2.0], [3.0, 4.0]])
  model = lookalike.learn(source, ["b", "a"], TreeLimits { min_leaf: 1 })
  expect model.leaf_sizes(0) == [1, 1] and model.leaf_sizes(1) == [2]
}

test "relationships and the layout are kept, in any order" {
  order: List<Text> = each(["room", "price", "start", "end"], ["end", "price", "start", "room"])
  drawn = lookalike.draw(lookalike.learn(stays(), order), 500).drawn
  expect drawn.columns == stays().columns and drawn.rows.size == 500
  expect drawn.rows.all(row => is_priced_sensibly(row))
  expect drawn.rows.all(row => (row[end].as_number() - row[start].as_number()).abs() < 21.0)
}

test "with no questions, columns are only shuffled, and make nonsense" {
  model = lookalike.learn(stays(), ["room", "price", "start", "end"], TreeLimits { max_depth: 0 })
  expect lookalike.draw(model, 500).drawn.rows.count(row => not is_priced_sensibly(row)) > 150
}

test "the seed decides the rows" {
  model = stays_model()
  first = lookalike.draw(model, 20, options: DrawOptions { seed: 7 }).drawn.rows
  expect lookalike.draw(model, 20, options: DrawOptions { seed: 7 }).drawn.rows == first
  expect lookalike.draw(model, 20, options: DrawOptions { seed: 8 }).drawn.rows != first
}

test "each row of the matching leaf is as likely a donor as any other" {
  // The two leaves for b have 0 to 4, and 5 to 9.
  source = numbers(["a", "b"], List.filled_by(10, at => [F64(at / 5), F64(at)]))
  drawn = lookalike.draw(lookalike.learn(source, ["a", "b"]), 5000).drawn
  expect drawn.rows.all(row => source.rows.has(row))
  for own in source.rows { expect 420 <= drawn.rows.count(row => row == own) <= 580 }
}

test "ten questions keep 500 groups to their own stretches of a column" {
  var rng = random.new(1)
  source = table_of(["age", "group", "amount"], List.filled_by(20_000, _ => {
    amount = rng.below(10_000)
    [:number(F64(rng.below(70))), :category("{amount / 20}"), :number(F64(amount))]
  }))

  expect redrawn(source, 2000).all(row => "{row[1]}" == "{(row[2].as_number() / 20.0).floor()}")
}

test "a slight trend is kept among unrelated columns" {
  var rng = random.new(1)
  source = numbers(["a", "b", "x", "y"], List.filled_by(2000, _ => {
    x = rng.float()
    [rng.float(), rng.float(), x, x + 2.0 * rng.normal()]
  }))

  (own, drawn) = (trend(source.rows), trend(redrawn(source, 10_000)))
  expect drawn.is_near(own, own / 4.0)
}

// The covariance of the last two of four columns, where the first has a mean of a half.
fn trend(rows: [List<Value>]) -> F64 {
  rows.sum(row => (row[2].as_number() - 0.5) * (row[3].as_number() - 0.5)) / F64(rows.size)
}

// Only the few links between them show which products go together.
test "two chains are kept apart when each shop and product has only a few rows" {
  var rng = random.new(1)
  source = table_of(["day", "shop", "product"], List.filled_by(10_000, i => {
    shop = rng.below(2000)
    [
      :number(F64(i % 70)),
      :category("{shop % 2}s{shop}"),
      :category("{shop % 2}p{rng.below(1000)}"),
    ]
  }))

  expect redrawn(source, 2000).count(row => row[1].as_category()[0] != row[2].as_category()[0]) <= 2
}

fn weekday_on(date: F64) -> Value { :category("w{date % 7.0}") }

fn wrong_weekdays(limits: TreeLimits) -> Int {
  source = table_of(["date", "weekday"], List.filled_by(3650, at => {
    [:number(F64(at / 10)), weekday_on(F64(at / 10))]
  }))

  drawn = lookalike.draw(lookalike.learn(source, ["date", "weekday"], limits), 1000).drawn
  drawn.rows.count(row => row[1] != weekday_on(row[0].as_number()))
}

test "a year's weekdays need a deep tree" {
  expect wrong_weekdays(TreeLimits { max_depth: 200 }) == 0
  expect wrong_weekdays(TreeLimits {}) > 500
}
