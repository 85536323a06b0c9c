// What a rule is given to judge.

import lookalike { DrawOptions, Model, Rule, Step, TreeLimits, Value }
import ./generated { Sort, StepSize, declarations_of, names, steps_of }
import ./samples { different_rows, in_own_order, numbers, table_of }

test "rules that accept the same rounded numbers give the same rows" {
  source = table_of(["group", "age"], List.filled_by(200, i => [
    :category(if i < 100 { "A" } else { "B" }),
    :number(if i < 90 { 17.0 } else { 12.0 }),
  ]))

  model = in_own_order(source, [])
  options = DrawOptions { steps: [Step { column: "age", size: 10.0 }] }
  expected = lookalike.draw(model, 10_000, [:limit("age", :at_most, 10.0)], options).drawn.rows
  drawn = lookalike.draw(
    model,
    10_000,
    [:limit("age", each(:below, :differs_from), 20.0)],
    options,
  ).drawn.rows
  expect 700 <= drawn.count(row => row[0] == :category("A")) <= 1100
  expect drawn == expected
}

fn is_small_whole(values: [Value]) -> Bool {
  x = values[0].as_number()
  if x != x.round() { panic("{x} isn't whole") }
  x < 20.0
}

test "a custom rule is only given rounded numbers" {
  model = in_own_order(numbers(["x"], [[12.4], [17.5], [31.2]]), [])
  steps = [Step { column: "x", size: 1.0 }]
  expect different_rows(model, [Rule.custom(["x"], is_small_whole)], steps: steps) == ["12", "18"]
}

type Number = Int where -9 <= it <= 9
type Rows = List<[Number; 3]> where 1 <= it.size <= 6
type Position = Size where it <= 2
type Positions = List<Position> where it.size <= 3

fn tripled(inputs: [Value]) -> Value { :number(inputs[0].as_number() * 3.0) }

fn model_of(rows: Rows, sorts: [Sort; 2]) -> Model {
  source = numbers(names, rows.map(row => row.map(number => F64(number))))
  in_own_order(source, declarations_of(sorts, tripled))
}

fn sum_is_low(values: [Value], sizes: [StepSize?]) -> Bool {
  for at, size in sizes {
    if size is some(step) and values[at].as_number() % F64(step) != 0.0 {
      panic("{values[at]} isn't a multiple of {step}")
    }
  }

  values.sum(value => value.as_number()) < 3.0
}

test "every number that a rule sees is rounded, whatever is declared" (
  rows: Rows,
  sorts: [Sort; 2],
  sizes: [StepSize?; 3],
  named: Positions,
  seed: Int,
) {
  rule = Rule.custom(named.map(at => names[at]), sum_is_low(_, named.map(at => sizes[at])))
  options = DrawOptions { seed, max_tries: 20, steps: steps_of(sizes) }
  _ = lookalike.draw_up_to(model_of(rows, sorts), 20, [each(rule, :when(rule, rule))], options)
}

fn is_short(span: [Value]) -> Bool { span[1].as_number() - span[0].as_number() <= 7.0 }

test "a rule on a gap still selects a part of the source when the gap's base has a step" {
  // Of the 110 spans that are short, 10 are in group 0. Every start goes from 55 to 60.
  source = numbers(["group", "start", "end"], List.filled_by(200, i => {
    [F64(i / 100), 55.0, if i < 90 { 65.0 } else { 60.0 }]
  }))

  model = in_own_order(source, [:gap("end", "start")])
  options = DrawOptions { steps: [Step { column: "start", size: 60.0 }] }
  drawn = lookalike.draw(model, 2000, [:custom(["start", "end"], is_short)], options).drawn
  expect 140 <= drawn.numbers(0).count(group => group == 0.0) <= 220
}

fn is_one(values: [Value]) -> Bool {
  if not values[0].as_number().is_finite() { panic("it isn't finite") }
  values[1].as_number() == 1.0
}

test "a rule isn't given a donor whose number is too large to round" {
  model = in_own_order(numbers(["a", "b"], [[1.7e308, 2.0], [0.0, 1.0]]), [])
  steps = [Step { column: "a", size: 1e308 }]
  expect different_rows(model, [:custom(["a", "b"], is_one)], steps: steps) == ["0,1"]
}

fn is_cheap(stay: [Value]) -> Bool {
  if stay[0].as_number() == 0.0 { panic("it has no nights") }
  stay[1].as_number() / stay[0].as_number() <= 100.0
}

test "a custom rule isn't given what an earlier rule has ruled out" {
  source = numbers(["nights", "total"], [[0.0, 500.0], [1.0, 50.0], [2.0, 150.0]])
  order: List<Text> = each(["nights", "total"], ["total", "nights"])
  rules = [Rule.limit("nights", :above, 0.0), Rule.custom(["nights", "total"], is_cheap)]
  expect different_rows(lookalike.learn(source, order), rules) == ["1,50", "2,150", "2,50"]
}

// A rule that some columns' sum, which may be of none, isn't a certain number modulo 3.
data Demand { named: Positions, banned: Position }
type Demands = List<Demand> where it.size <= 4

// The values are those of the `named` columns, which include all of this demand's.
fn Demand.is_met(self, named: [Position], values: [Value]) -> Bool {
  sum = @named.sum(position => values[named.find(position) else never].as_number())
  sum.abs() % 3.0 != F64(@banned)
}

fn check_demand(values: [Value], own: Demand, earlier: [Demand]) -> Bool {
  for other in earlier {
    if other.named.all(at => own.named.has(at)) and not other.is_met(own.named, values) {
      panic("{values} break an earlier rule")
    }
  }

  own.is_met(own.named, values)
}

test "a custom rule may rely on each earlier one whose columns it names" (
  rows: Rows,
  sorts: [Sort; 2],
  sizes: [StepSize?; 3],
  demands: Demands,
  is_nested: Bool,
  seed: Int,
) {
  rules = List.filled_by(demands.size, at => {
    own = demands[at]
    rule = Rule.custom(
      own.named.map(position => names[position]),
      check_demand(_, own, copy demands[..at]),
    )
    if is_nested { Rule.when(:custom([], accepts_all), rule) } else { rule }
  })

  options = DrawOptions { seed, max_tries: 20, steps: steps_of(sizes) }
  _ = lookalike.draw_up_to(model_of(rows, sorts), 20, rules, options)
}

fn accepts_all(_values: [Value]) -> Bool { true }

fn is_above(values: [Value]) -> Bool { values[0].as_number() > values[1].as_number() }

test "a donor that an earlier rule has ruled out doesn't count against its group again" {
  // Half of group 0 has no nights, so it's a third of the rows that pass. Each group is a leaf.
  source = numbers(["group", "nights", "total"], List.filled_by(200, i => {
    if i < 50 { [0.0, 0.0, 0.0] } else { [F64(i / 100), 2.0, 150.0] }
  }))

  model = lookalike.learn(source, ["group", "nights", "total"], TreeLimits { min_leaf: 100 })
  has_nights = Rule.limit("nights", :above, 0.0)
  drawn = lookalike.draw(model, 3000, [has_nights, :custom(["total", "nights"], is_above)]).drawn
  expect 900 <= drawn.numbers(0).count(group => group == 0.0) <= 1100
  expect drawn.rows
    == lookalike.draw(model, 3000, [has_nights, :compare("total", :above, "nights")]).drawn.rows
}
