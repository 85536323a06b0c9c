import lookalike { DrawOptions, Rule, TreeLimits, Value }
import ./samples { different_rows, in_own_order, numbers, stays_model, table_of }

const no_copies = DrawOptions { ban_copies: true }

test "copies are drawn unless they're banned" {
  model = stays_model()
  expect lookalike.draw(model, 500).drawn.rows.any(row => model.source.rows.has(row))
  expect not lookalike.draw(model, 500, [], no_copies).drawn.rows
    .any(row => model.source.rows.has(row))
}

test "drawn rows may repeat each other" {
  model = lookalike.learn(numbers(["a", "b"], [[1.0, 2.0], [3.0, 4.0]]), ["a", "b"])
  sample = lookalike.draw(model, 2, [:compare("a", :below, "b")], no_copies)
  expect lookalike.to_csv(sample.drawn) == "a,b\n1,4\n1,4\n"
}

test "if only copies can be drawn, the shortfall says so" {
  source = each(
    numbers(["a"], [[1.0], [2.0]]),
    numbers(["a", "b"], [[1.0, 2.0]]),
    numbers(["a", "b"], [[0.0, 1.0], [-0.0, 2.0]]),
  )

  model = lookalike.learn(source, source.columns.map(column => column.name))
  expect lookalike.draw_up_to(model, 3, [], no_copies).shortfall is some(shortfall)
    and "{shortfall}"
      == "3 of 3 rows are missing, because max_tries ran out: 10000 copied a source row"
}

test "a shortfall counts each try under its first objection" {
  // Of eight values, 0 breaks both rules, 1 to 3 break only the second, and the rest are copies.
  model = lookalike.learn(numbers(["a"], List.filled_by(8, at => [F64(at)])), ["a"])
  rules = [Rule.limit("a", :above, 0.0), Rule.limit("a", :above, 3.0)]
  shortfall = lookalike.draw_up_to(model, 1, rules, no_copies).shortfall else panic("it's short")
  expect (shortfall.objections[:broke_rule(0)] - 1250).abs() < 200
  expect (shortfall.objections[:broke_rule(1)] - 3750).abs() < 200
  expect (shortfall.objections[:copied_source] - 5000).abs() < 200
}

test "if the source has every sensible row, the ban leaves nonsense and no shortfall" {
  var rows = List<List<Value>>()
  for (count, city, country) in [
    (100, "Paris", "France"),
    (100, "Rome", "Italy"),
    (3, "Oslo", "Norway"),
  ] {
    rows.grow_by(count, [:category(city), :category(country)])
  }

  model = in_own_order(table_of(["city", "country"], rows), [])
  expect different_rows(model, ban_copies: true) == ["Oslo,Italy", "Rome,Norway"]
}

type Small = Int where 0 <= it <= 4

// This spells the rules out again, so that it doesn't depend on how the package reads them.
test "every promise holds for any small table" (
  first: [Small; 3],
  others: List<[Small; 3]>,
  spare: Small,
  seed: Int,
  ban_copies: Bool,
  is_reversed: Bool,
) {
  source = table_of(["team", "start", "end"], (others + [first]).map(row => [
    :category("t{row[0]}"),
    :number(F64(row[1])),
    :number(F64(row[2])),
  ]))

  names = source.columns.map(column => column.name)
  model = lookalike.learn(source, if is_reversed { names.reversed() } else { names }, TreeLimits {
    min_leaf: 1 + spare,
  })

  rules = [
    Rule.compare("end", :above, "start"),
    Rule.when(:one_of("team", ["t0"]), :limit("end", :at_most, 2.0)),
  ]

  sample = lookalike.draw_up_to(model, 10, rules, DrawOptions { seed, ban_copies, max_tries: 20 })
  expect sample.drawn.rows.size + (sample.shortfall?.missing else 0) == 10
  if sample.shortfall is some(shortfall) {
    expect shortfall.objections.values().sum() == 20
    expect ban_copies or not shortfall.objections.has(:copied_source)
  }

  for row in sample.drawn.rows {
    expect row[2].as_number() > row[1].as_number()
    expect row[0].as_category() != "t0" or row[2].as_number() <= 2.0
    expect source.rows.any(own => own[0] == row[0])
    expect not (ban_copies and source.rows.has(row))
  }
}
