import lookalike { DrawOptions, Objection, Rule, RuleError, Shortfall, TreeLimits, Value }
import ./samples { different_rows, end, in_own_order, numbers, room, start, stays_model, table_of }

fn ends_after_start(row: [Value]) -> Bool { row[end].as_number() > row[start].as_number() }
fn refuses_all(_values: [Value]) -> Bool { false }

test "an end follows its start, though the trees alone don't see to that" {
  model = stays_model()
  expect not lookalike.draw(model, 500).drawn.rows.all(row => ends_after_start(row))

  drawn = lookalike.draw(model, 500, [:compare("end", :above, "start")]).drawn
  expect drawn.rows.size == 500 and drawn.rows.all(row => ends_after_start(row))
}

test "a rule that selects a part of the source gives rows that look like that part" {
  // All of the suites and doubles cost 90 or more, and a fifth of the singles, so 1 in 11 is a
  // single.
  drawn = lookalike.draw(stays_model(), 2200, [:limit("price", :at_least, 90.0)]).drawn
  expect 140 <= drawn.rows.count(row => row[room] == :category("single")) <= 260
}

test "forty rules that each reject a quarter of the tries don't starve a draw" {
  names = List.filled_by(80, at => "{at}")
  source = numbers(names, [0, 10].map(first => List.filled_by(80, at => F64(first + at % 2))))
  rules = List.filled_by(40, pair => Rule.compare(names[2 * pair + 1], :above, names[2 * pair]))
  model = lookalike.learn(source, names, TreeLimits { max_depth: 0 })
  expect lookalike.draw(model, 20, rules, DrawOptions { max_tries: 3 }).drawn.rows.size == 20
}

test "a value gets twenty donors before its row starts again" {
  // One donor in 20 matches, so a single try passes 64% of the time. With 15 donors it would be
  // 54%, and with 25 it would be 72%.
  source = numbers(["a", "b"], List.filled_by(20, at => [F64(at), F64(at)]))
  model = lookalike.learn(source, ["a", "b"], TreeLimits { max_depth: 0 })
  passed = List.filled_by(2000, seed => DrawOptions { seed, max_tries: 1 }).count(options => {
    lookalike.draw_up_to(model, 1, [:compare("b", :equals, "a")], options).shortfall is none
  })

  expect 1200 <= passed <= 1360
}

test "rules that can't be met are reported at once, however many rows were asked for" {
  impossible = each(Rule.limit("price", :below, 0.0), Rule.custom([], refuses_all))
  rules = [Rule.limit("start", :at_least, 0.0), impossible]
  options = DrawOptions { max_tries: 50 }
  expect lookalike.draw(stays_model(), 1 << 50, rules, options) fails Shortfall { .. }

  sample = lookalike.draw_up_to(stays_model(), 7, rules, options)
  expect sample.drawn.rows.is_empty()
  expect sample.shortfall is some(shortfall)
    and "{shortfall}"
      == "7 of 7 rows are missing, because max_tries ran out: 50 broke the rule at index 1"
}

test "the rows that came before a shortfall are kept" {
  rules = [Rule.none_of("room", ["suite"])]
  sample = lookalike.draw_up_to(stays_model(), 5000, rules, DrawOptions { max_tries: 4 })
  expect 0 < sample.drawn.rows.size < 5000
  expect sample.shortfall == Shortfall {
    requested: 5000,
    missing: 5000 - sample.drawn.rows.size,
    objections: Map.of_pairs([(Objection.broke_rule(0), 4)]),
  }
}

test "no rows can be asked for, and the rules still have to make sense" {
  expect lookalike.draw(stays_model(), 0, [:limit("price", :below, 0.0)]).drawn.rows.is_empty()
  expect lookalike.draw(stays_model(), 0, [
    :limit("cost", :below, 0.0),
  ]) fails RuleError.unknown_column("cost")
}

test "a longer draw starts with the rows of a shorter one, however they're batched" {
  model = stays_model()
  rules = [Rule.compare("end", :above, "start")]
  longer = lookalike.draw(model, 300, rules).drawn
  expect longer.rows.starts_with(lookalike.draw(model, each(1, 2, 100), rules).drawn.rows)
  expect Set.of(lookalike.to_csv(longer).lines().map(line => copy line)).size > 280
}

test "rows don't repeat from one full batch to the next" {
  // Of 10^12 possible rows, 13,000 are all but sure to be different.
  names: List<Text> = ["a", "b", "c", "d"]
  source = numbers(names, List.filled_by(1000, at => List.filled(4, F64(at))))
  drawn = lookalike.draw(lookalike.learn(source, names, TreeLimits { max_depth: 0 }), 13_000).drawn
  expect Set.of(drawn.rows.map(row => "{row}")).size == 13_000
}

test "a rule may name a category that the source lacks" {
  model = in_own_order(table_of(["room"], [[:category("single")], [:category("double")]]), [])
  expect different_rows(model, [:one_of("room", ["single", "attic"])]) == ["single"]

  rules = [Rule.one_of("room", ["attic"])]
  expect lookalike.draw_up_to(model, 3, rules, DrawOptions { max_tries: 7 }).shortfall
      is some(shortfall)
    and "{shortfall}"
      == "3 of 3 rows are missing, because max_tries ran out: 7 broke the rule at index 0"
}
