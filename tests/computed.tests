import lookalike { Declaration, DrawOptions, Rule, Table, Value }
import ./samples { different_rows, in_own_order, numbers, product, table_of }

fn difference(inputs: [Value]) -> Value { :number(inputs[0].as_number() - inputs[1].as_number()) }
fn always(_inputs: [Value], value: Value) -> Value { value }

fn size_of(inputs: [Value]) -> Value {
  sum = inputs.sum(input => input.as_number())
  :category(if sum == 2.0 { "low" } else if sum == 3.0 { "mid" } else { "high" })
}

fn orders() -> Table {
  numbers(["price", "quantity", "total"], [[2.0, 1.0, 2.0], [3.0, 2.0, 6.0], [5.0, 4.0, 20.0]])
}

fn total() -> Declaration { :computed("total", ["price", "quantity"], product) }

fn sizes() -> Table {
  table_of(
    ["a", "b", "size"],
    [
      [:number(1.0), :number(1.0), :category("low")],
      [:number(2.0), :number(2.0), :category("high")],
    ],
  )
}

test "rules and the ban see the computed value" {
  model = in_own_order(orders(), [total()])
  expect different_rows(model, [:limit("total", :at_most, 10.0)], ban_copies: true)
    == ["2,2,4", "2,4,8", "3,1,3", "5,1,5", "5,2,10"]
}

test "a computed column has no leaves" {
  model = in_own_order(orders(), [total()])
  expect model.leaf_sizes(1) == [3] and model.leaf_sizes(2).is_empty()
}

test "a category that the source lacks is never drawn, and a shortfall names its column" {
  model = in_own_order(sizes(), [:computed("size", ["a", "b"], size_of)])
  expect different_rows(model) == ["1,1,low", "2,2,high"]

  sample = lookalike.draw_up_to(model, 1000, [:compare("a", :differs_from, "b")])
  expect sample.drawn.rows.is_empty()
  expect sample.shortfall is some(shortfall) and shortfall.bad_values["size"] > 0
}

test "each kind of bad value is counted under its column, before any rule sees it" {
  (column, value): (Str, Value) = each(
    ("b", :number(F64.nan())),
    ("b", :number(-F64.infinity())),
    ("b", :category("low")),
    ("size", :number(1.0)),
    ("size", :category("Low")),
  )

  model = in_own_order(sizes(), [:computed(column, [], always(_, value))])
  rules = [Rule.limit("b", :above, 0.0), Rule.one_of("size", ["low", "high"])]
  expect lookalike.draw_up_to(model, 2, rules, DrawOptions { max_tries: 7 }).shortfall
      is some(shortfall)
    and "{shortfall}"
      == "2 of 2 rows are missing, because max_tries ran out: 7 gave {column} a value that it can't hold"
}

test "inputs come in the order that they're named, and rows keep the source's layout" {
  source = numbers(["change", "before", "after"], [[0.0, 1.0, 10.0]])
  declared = [Declaration.computed("change", ["after", "before"], difference)]
  expect different_rows(lookalike.learn_with(source, ["before", "after", "change"], declared))
    == ["9,1,10"]
}

test "the source's own values are what's learned from, banned and compared" {
  // The function always gives 90, which is nearer to the 100 of the odd rows than to 0.
  source = numbers(["level", "odd"], List.filled_by(10, at => [F64(at % 2 * 100), F64(at % 2)]))
  model = in_own_order(source, [:computed("level", [], always(_, :number(90.0)))])
  expect different_rows(model, ban_copies: true) == ["90,1"]
  expect lookalike.draw(model, 5).comparison is some(comparison)
    and comparison.columns[0].details is :numbers(own, drawn)
    and (own.mean, drawn.mean, comparison.columns[0].distance) == (50.0, 90.0, 0.5)
}

test "a later column learns from a computed category" {
  source = table_of(["size", "fee"], List.filled_by(10, at => [
    :category(if at < 5 { "low" } else { "high" }),
    :number(F64(at / 5)),
  ]))

  (size, row) = each(("low", "low,0"), ("high", "high,1"))
  model = in_own_order(source, [:computed("size", [], always(_, :category(size)))])
  expect different_rows(model).join(" ") == row
}

test "a base or an input may be of either sort" {
  source = numbers(
    ["start", "end", "length", "billed", "square"],
    [[0.0, 2.0, 2.0, 3.0, 0.0], [10.0, 14.0, 5.0, 6.0, 0.0]],
  )

  model = in_own_order(source, [
    :gap("end", "start"),
    :computed("length", ["end", "start"], difference),
    :gap("billed", "length"),
    :computed("square", ["length", "length"], product),
  ])

  expect different_rows(model) == ["0,2,2,3,4", "0,4,4,5,16", "10,12,2,3,4", "10,14,4,5,16"]
}

test "learning is refused for a computed column that makes no sense" {
  expect in_own_order(orders(), [
    :computed("total", ["price", "total"], product),
  ]) fails :input_not_earlier("total", "total")
  expect in_own_order(orders(), [
    :computed("total", ["price", "count"], product),
  ]) fails :no_such_input("total", "count")
  expect in_own_order(orders(), [:computed("sum", [], product)]) fails :no_such_column("sum")

  declared = [Declaration.gap("total", "price"), total()]
  expect in_own_order(orders(), each(declared, declared.reversed())) fails :declared_twice("total")
}
