// What a rule is given to judge.

import lookalike { DrawOptions, Rule, Step, Value }
import ./samples { different_rows, in_own_order, numbers, table_of }

test "rules that accept the same rounded numbers give the same rows" {
  source = table_of(["group", "age"], List.filled_by(200, i => [
    :category(if i < 100 { "A" } else { "B" }),
    :number(if i < 90 { 17.0 } else { 12.0 }),
  ]))

  model = in_own_order(source, [])
  options = DrawOptions { steps: [Step { column: "age", size: 10.0 }] }
  expected = lookalike.draw(model, 10_000, [:limit("age", :at_most, 10.0)], options).drawn.rows
  drawn = lookalike.draw(
    model,
    10_000,
    [:limit("age", each(:below, :differs_from), 20.0)],
    options,
  ).drawn.rows
  expect 700 <= drawn.count(row => row[0] == :category("A")) <= 1100
  expect drawn == expected
}

fn is_small_whole(values: [Value]) -> Bool {
  x = values[0].as_number()
  if x != x.round() { panic("{x} isn't whole") }
  x < 20.0
}

test "a custom rule is only given rounded numbers" {
  model = in_own_order(numbers(["x"], [[12.4], [17.5], [31.2]]), [])
  steps = [Step { column: "x", size: 1.0 }]
  expect different_rows(model, [Rule.custom(["x"], is_small_whole)], steps: steps) == ["12", "18"]
}
