// Compares a draw with a list of every row that the declarations and steps allow, worked out in
// whole tenths.

import lookalike { DrawOptions, Rule, TreeLimits, Value }
import ./generated { Earlier, Sort, StepSize, declarations_of, names, steps_of }
import ./samples { numbers }

type Tenths = Int where -2 <= it <= 3
type Rows = List<[Tenths; 3]> where 1 <= it.size <= 3

// It gives NaN for 0, so that some tries have to be rejected.
fn negated(inputs: [Value]) -> Value {
  number = inputs[0].as_number()
  :number(if number == 0.0 { F64.nan() } else { -number })
}

// A source of 3 rows is never split, so each of its rows is a donor for every column.
fn next_values(row: [Int], sort: Sort, rows: Rows) -> List<Int> {
  at = row.size
  match sort {
    :undeclared => rows.map(own => Int(own[at]))
    :gap(base) => rows.map(own => row[base % at] + own[at] - own[base % at])
    :computed(input) => if row[input % at] == 0 { [] } else { [-row[input % at]] }
  }
}

// Searches every multiple that could be the nearest.
fn rounded(tenths: Int, step: StepSize?) -> Int {
  size = step else return tenths
  multiples = List.filled_by(61, at => (at - 30) * size)
  multiples.min_by(multiple => ((multiple - tenths).abs(), -multiple.abs())) else never
}

fn numbers_of(row: [Int]) -> List<F64> { row.map(tenths => F64(tenths) / 10.0) }

// A try gives any one possible row at least 1 time in 27, so 900 tries or rows would miss it less
// than 1 time in 10^14.
test "the drawn rows are exactly the acceptable ones, whatever is declared or rounded" (
  rows: Rows,
  sorts: [Sort; 2],
  sizes: [StepSize?; 3],
  limited: Earlier,
  limit: Tenths,
  seed: Int,
  ban_copies: Bool,
) {
  set_time_limit(120s)
  own_rows = rows.map(row => row.map(tenths => Int(tenths)))
  var possible: List<List<Int>> = own_rows.map(own => [rounded(own[0], sizes[0])])
  var stuck = Set<Text>()
  for before, sort in sorts {
    at = before + 1
    if possible.any(row => next_values(row, sort, rows).is_empty()) { stuck.add(names[at]) }
    possible = possible.flat_map(row => {
      next_values(row, sort, rows).map(next => row + [rounded(next, sizes[at])])
    })
  }

  acceptable = possible
    .filter(row => row[limited + 1] <= limit and not (ban_copies and own_rows.has(row)))
    .map(row => numbers_of(row))

  source = numbers(names, own_rows.map(row => numbers_of(row)))
  model = lookalike.learn_with(source, names, declarations_of(sorts, negated), TreeLimits {})
  rules = [Rule.limit(names[limited + 1], :at_most, F64(limit) / 10.0)]
  steps = steps_of(sizes, parts_in_one: 10.0)
  options = DrawOptions { seed, ban_copies, max_tries: 900, steps }
  sample = lookalike.draw_up_to(model, 900, rules, options)

  drawn = sample.drawn.rows.map(row => row.map(value => value.as_number()))
  expect drawn.size == if acceptable.is_empty() { 0 } else { 900 }
  expect drawn.all(row => acceptable.has(row)) and acceptable.all(row => drawn.has(row))
  if sample.shortfall is some(shortfall) {
    expect shortfall.objections.values().sum() + shortfall.bad_values.values().sum() == 900
    expect shortfall.bad_values.keys().all(column => stuck.has(column))
  }
}
