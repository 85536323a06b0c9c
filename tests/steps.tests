import lookalike { Column, DrawOptions, Model, Step, StepError, Table, Value }
import ./samples { different_rows, in_own_order, numbers }

fn step(column: Str, size: F64) -> Step { Step { column, size } }

fn one_column(name: Str, values: [F64]) -> Model {
  in_own_order(numbers([name], values.map(value => [value])), [])
}

fn product(inputs: [Value]) -> Value { :number(inputs[0].as_number() * inputs[1].as_number()) }

fn spans() -> Model {
  in_own_order(numbers(["start", "end"], [[0.0, 7.0], [101.0, 123.0]]), [:gap("end", "start")])
}

fn orders() -> Model {
  source = numbers(["price", "quantity", "total"], [[1.25, 1.0, 1.25], [2.1, 2.0, 4.2]])
  in_own_order(source, [:computed("total", ["price", "quantity"], product)])
}

test "each number goes to the nearest multiple, which the source needn't have" {
  model = one_column("age", [12.0, 17.0, 22.4, 31.0])
  expect different_rows(model, steps: [step("age", 5.0)]) == ["10", "15", "20", "30"]
}

test "halfway goes away from zero, and zero has no sign" {
  model = one_column("change", [-7.5, -2.5, -1.0, 2.5, 7.5])
  options = DrawOptions { steps: [step("change", 5.0)] }
  expect different_rows(model, steps: options.steps) == ["-10", "-5", "0", "10", "5"]
  expect lookalike.draw(model, 1000, [], options).drawn
    .numbers(0)
    .all(change => change.bits() != (-0.0).bits())
}

test "decimals round as on paper, and one model serves any step" {
  model = one_column("price", [0.285, 1.005, 19.994])
  expect different_rows(model, steps: [step("price", 0.01)]) == ["0.29", "1.01", "19.99"]
  expect different_rows(model, steps: [step("price", 0.05)]) == ["0.3", "1", "20"]
  expect different_rows(model) == ["0.285", "1.005", "19.994"]
}

test "the rounded rows are compared with the source as it is" {
  model = in_own_order(numbers(["start", "weight"], [[29.0, 1.1], [95.0, 2.4]]), [])
  options = DrawOptions { steps: [step("start", 60.0), step("weight", 0.25)] }
  expect different_rows(model, steps: options.steps) == ["0,1", "0,2.5", "120,1", "120,2.5"]
  expect lookalike.draw(model, 1000, [], options).comparison is some(comparison)
    and comparison.columns[0].details is :numbers(source, drawn)
    and (source.lowest, source.highest, drawn.lowest, drawn.highest) == (29.0, 95.0, 0.0, 120.0)
}

test "a gap column's value is rounded, and not its gap" {
  expect different_rows(spans(), steps: [step("end", 10.0)])
    == ["0,10", "0,20", "101,110", "101,120"]
}

test "a computed number is rounded" {
  expect different_rows(orders(), steps: [step("total", 0.5)])
    == ["1.25,1,1.5", "1.25,2,2.5", "2.1,1,2", "2.1,2,4"]
}

test "a step that makes no sense is refused, even for no rows" {
  columns = [Column { name: "price", kind: :number }, Column { name: "room", kind: :category }]
  model = in_own_order(Table.new(columns, [[:number(80.0), :category("single")]]), [])
  (steps, expected): (List<Step>, StepError) = each(
    ([step("prize", 1.0)], :step_for_unknown_column("prize")),
    ([step("room", 1.0)], :step_for_categories("room")),
    ([step("price", 1.0), step("price", 5.0)], :two_steps("price")),
    ([step("price", 0.0)], :bad_step_size("price")),
    ([step("price", -1.0)], :bad_step_size("price")),
    ([step("price", F64.infinity())], :bad_step_size("price")),
    ([step("price", F64.nan())], :bad_step_size("price")),
  )

  (count, options) = (each(0, 1000), DrawOptions { steps })
  expect lookalike.draw(model, count, [], options) fails StepError(error) and error == expected
  expect lookalike.draw_up_to(model, count, [], options) fails StepError(error)
    and error == expected
}
