import lookalike { Declaration, DrawOptions, Model, Rule, RuleError, Step, StepError, Value }
import ./samples { different_rows, in_own_order, numbers, product, stays_model, table_of }

fn step(column: Str, size: F64) -> Step { Step { column, size } }

fn one_column(name: Str, values: [F64]) -> Model {
  in_own_order(numbers([name], values.map(value => [value])), [])
}

fn scaled(inputs: [Value], factor: F64) -> Value { :number(inputs[0].as_number() * factor) }

fn spans() -> Model {
  in_own_order(numbers(["start", "end"], [[0.0, 7.0], [101.0, 123.0]]), [:gap("end", "start")])
}

fn orders() -> Model {
  source = numbers(["price", "quantity", "total"], [[1.25, 1.0, 1.25], [2.1, 2.0, 4.2]])
  in_own_order(source, [:computed("total", ["price", "quantity"], product)])
}

test "each number goes to the nearest multiple, which the source needn't have" {
  model = one_column("age", [12.0, 17.0, 22.4, 31.0])
  expect different_rows(model, steps: [step("age", 5.0)]) == ["10", "15", "20", "30"]
}

test "halfway goes away from zero, and zero has no sign" {
  model = one_column("change", [-7.5, -2.5, -1.0, 2.5, 7.5])
  options = DrawOptions { steps: [step("change", 5.0)] }
  expect different_rows(model, steps: options.steps) == ["-10", "-5", "0", "10", "5"]
  expect lookalike.draw(model, 1000, [], options).drawn
    .numbers(0)
    .all(change => change.bits() != (-0.0).bits())
}

test "decimals round as on paper, and one model serves any step" {
  model = one_column("price", [0.285, 1.005, 19.994])
  expect different_rows(model, steps: [step("price", 0.01)]) == ["0.29", "1.01", "19.99"]
  expect different_rows(model, steps: [step("price", 0.05)]) == ["0.3", "1", "20"]
  expect different_rows(model) == ["0.285", "1.005", "19.994"]
}

test "the rounded rows are compared with the source as it is" {
  model = in_own_order(numbers(["start", "weight"], [[29.0, 1.1], [95.0, 2.4]]), [])
  options = DrawOptions { steps: [step("start", 60.0), step("weight", 0.25)] }
  expect different_rows(model, steps: options.steps) == ["0,1", "0,2.5", "120,1", "120,2.5"]
  expect lookalike.draw(model, 1000, [], options).comparison is some(comparison)
    and comparison.columns[0].details is :numbers(source, drawn)
    and (source.lowest, source.highest, drawn.lowest, drawn.highest) == (29.0, 95.0, 0.0, 120.0)
}

test "a gap column's value is rounded, and not its gap" {
  expect different_rows(spans(), steps: [step("end", 10.0)])
    == ["0,10", "0,20", "101,110", "101,120"]
}

test "a computed number is rounded" {
  expect different_rows(orders(), steps: [step("total", 0.5)])
    == ["1.25,1,1.5", "1.25,2,2.5", "2.1,1,2", "2.1,2,4"]
}

test "a step that makes no sense is refused, even for no rows" {
  model = in_own_order(table_of(["price", "room"], [[:number(80.0), :category("single")]]), [])
  (steps, expected): (List<Step>, StepError) = each(
    ([step("prize", 1.0)], :step_for_unknown_column("prize")),
    ([step("room", 1.0)], :step_for_categories("room")),
    ([step("price", 1.0), step("price", 5.0)], :two_steps("price")),
    ([step("price", 0.0)], :bad_step_size("price")),
    ([step("price", -1.0)], :bad_step_size("price")),
    ([step("price", F64.infinity())], :bad_step_size("price")),
    ([step("price", F64.nan())], :bad_step_size("price")),
  )

  (count, options) = (each(0, 1000), DrawOptions { steps })
  expect lookalike.draw(model, count, [], options) fails StepError(error) and error == expected
  expect lookalike.draw_up_to(model, count, [], options) fails StepError(error)
    and error == expected
}

test "rules see the rounded numbers" {
  model = one_column("age", [16.0, 19.0, 21.0, 31.0])
  steps = [step("age", 5.0)]
  expect different_rows(model, [:limit("age", :above, 20.0)], steps: steps) == ["30"]
  expect different_rows(model, [:limit("age", :below, 16.0)], steps: steps) == ["15"]
}

test "the ban stops a row that's rounded into a copy, and not one that's rounded out of being one" {
  model = one_column("age", [10.0, 11.0, 19.0])
  expect different_rows(model, ban_copies: true, steps: [step("age", 5.0)]) == ["20"]
}

test "a shortfall blames a rule that only the rounded numbers break" {
  options = DrawOptions { steps: [step("start", 1000.0), step("end", 1000.0)], max_tries: 7 }
  expect lookalike.draw_up_to(spans(), 2, [:compare("end", :above, "start")], options).shortfall
      is some(shortfall)
    and "{shortfall}"
      == "2 of 2 rows are missing, because max_tries ran out: 7 broke the rule at index 0"
}

test "a gap is added to its rounded base" {
  expect different_rows(spans(), steps: [step("start", 60.0)])
    == ["0,22", "0,7", "120,127", "120,142"]
}

test "a column is computed from its rounded inputs" {
  expect different_rows(orders(), steps: [step("price", 0.5)])
    == ["1.5,1,1.5", "1.5,2,3", "2,1,2", "2,2,4"]
}

test "a later tree sees the rounded number, as the nearest that the source has" {
  source = numbers(["age", "adult"], List.filled_by(20, at => [F64(8 + at), F64(at / 10)]))
  expect different_rows(in_own_order(source, []), steps: [step("age", 10.0)])
    == ["10,0", "20,1", "30,1"]
}

test "a later tree and the comparison see the gap that's left after rounding" {
  // Every start is 0, and an end of 15 or more is long.
  source = numbers(["start", "end", "long"], List.filled_by(10, at => {
    [0.0, F64(10 + at), F64(at / 5)]
  }))

  model = in_own_order(source, [:gap("end", "start")])
  options = DrawOptions { steps: [step("end", 8.0)] }
  expect different_rows(model, steps: options.steps) == ["0,16,1", "0,8,0"]
  expect lookalike.draw(model, 1000, [], options).comparison?.gaps is some([gap])
    and (gap.drawn.lowest, gap.drawn.highest) == (8.0, 16.0)
}

test "a multiple that's too large is rejected, under its column's name" {
  declared: List<Declaration> =
    each([], [:gap("large", "one")], [:computed("large", ["one"], scaled(_, 1.7e308))])

  model = in_own_order(numbers(["one", "large"], [[1.0, 1.7e308]]), declared)
  options = DrawOptions { steps: [step("large", 1e308)], max_tries: 7 }
  expect lookalike.draw_up_to(model, 1, [], options).shortfall is some(shortfall)
    and shortfall.objections.is_empty()
    and shortfall.bad_values["large"] == 7
}

test "a step doesn't turn a bad computed value into a good one" {
  factor = each(F64.nan(), F64.infinity())
  model =
    in_own_order(numbers(["a", "b"], [[1.0, 1.0]]), [:computed("b", ["a"], scaled(_, factor))])
  options = DrawOptions { steps: [step("b", 1.0)], max_tries: 7 }
  expect lookalike.draw_up_to(model, 1, [], options).shortfall is some(shortfall)
    and shortfall.bad_values["b"] == 7
}

test "a step that changes no number changes no row" {
  model = stays_model()
  rules = [Rule.compare("end", :above, "start")]
  options = DrawOptions { steps: [step("end", 1.0), step("price", 0.5), step("start", 1.0)] }
  expect lookalike.draw(model, 500, rules, options).drawn.rows
    == lookalike.draw(model, 500, rules).drawn.rows
}

test "if both a rule and a step are wrong, the error is the rule's" {
  options = DrawOptions { steps: [step("price", 0.0)] }
  rules = [Rule.limit("cost", :above, 0.0)]
  expect lookalike.draw(one_column("price", [80.0]), 1000, rules, options) fails RuleError(error)
    and "{error}" == "a rule names cost, which isn't a column"
}

test "a step can put an end before its start, unless a rule forbids it" {
  model = in_own_order(numbers(["start", "end"], [[101.0, 103.0]]), [:gap("end", "start")])
  options = DrawOptions { steps: [step("end", 10.0)], max_tries: 7 }
  expect different_rows(model, steps: options.steps) == ["101,100"]
  expect lookalike.draw_up_to(model, 2, [:compare("end", :above, "start")], options).shortfall
      is some(shortfall)
    and "{shortfall}"
      == "2 of 2 rows are missing, because max_tries ran out: 7 broke the rule at index 0"
}

test "a gap, two steps, a rule and the ban work together" {
  source = numbers(["start", "end"], [[0.0, 20.0], [29.0, 36.0], [95.0, 135.0]])
  model = in_own_order(source, [:gap("end", "start")])
  steps = [step("start", 60.0), step("end", 10.0)]
  expect different_rows(model, [:limit("end", :below, 160.0)], ban_copies: true, steps: steps)
    == ["0,10", "0,40", "120,130", "120,140"]
}

fn product_in_cents(inputs: [Value]) -> Value { :number(product(inputs).as_number().round_to(2)) }

test "a step doesn't make up for a function that leaves its result unrounded" {
  source = numbers(["price", "quantity", "total"], [[0.35, 3.0, 1.05]])
  (declared, row): (Declaration, Text) = each(
    (:computed("total", ["price", "quantity"], product), "0.35,3,1"),
    (:computed("total", ["price", "quantity"], product_in_cents), "0.35,3,1.1"),
  )

  expect different_rows(in_own_order(source, [declared]), steps: [step("total", 0.1)]) == [row]
}
