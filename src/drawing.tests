// Compares a draw with a list of every row that the trees can give.

import ./models
import ./rules { Relation }
import ./trees { TreeLimits }
import /tests/samples { numbers }

type Small = Int where 0 <= it <= 2
type Position = Size where it <= 2
type Rows = List<[Small; 3]> where 1 <= it.size <= 5

// Either a comparison of two columns, or a limit on one.
type Demand = between(Position, Relation, Position) | against(Position, Relation, Small)
type Demands = List<Demand> where it.size <= 3

const names: List<Text> = ["a", "b", "c"]

fn Demand.rule(self) -> Rule {
  match self {
    :between(left, relation, right) => :compare(names[left], relation, names[right])
    :against(column, relation, number) => :limit(names[column], relation, F64(number))
  }
}

// Tries every choice of a source row for each column, and keeps those that are all in their leaves.
fn possible_rows(model: Model, rows: Rows) -> List<List<Value>> {
  var possible = List<List<Value>>()
  for choice in 0..rows.size.pow(3) {
    donors = List.filled_by(3, at => Size(choice / rows.size.pow(at) % rows.size))
    row_ranks = List.filled_by(3, at => model.rank(donors[at], at))
    if every at in 0..3 { model.donors(at, row_ranks).has(donors[at]) } {
      possible.push(List.filled_by(3, at => copy model.source.rows[donors[at]][at]))
    }
  }

  possible
}

// A try gives any one possible row at least 1 time in 125, so 4,000 tries would miss it less than
// 1 time in 10^13.
test "a draw is short exactly when no possible row is acceptable, and says why" (
  rows: Rows,
  demands: Demands,
  is_reversed: Bool,
  spare: Small,
  seed: Int,
  ban_copies: Bool,
) {
  set_time_limit(120s)
  source = numbers(names, rows.map(row => row.map(number => F64(number))))
  order = if is_reversed { names.reversed() } else { names }
  model = models.learn(source, order, TreeLimits { min_leaf: 1 + spare })
  asked = demands.map(demand => demand.rule())
  possible = possible_rows(model, rows)
  passing = possible.filter(row => asked.all(rule => rule.allows(source, row)))
  acceptable = passing.filter(row => not (ban_copies and source.rows.has(row)))

  (drawn, shortfall) = draw_rows(model, 3, asked, DrawOptions { seed, ban_copies, max_tries: 4000 })
  expect drawn.rows.size == if acceptable.is_empty() { 0 } else { 3 }
  expect drawn.rows.all(row => acceptable.has(row))
  expect (shortfall is not none) == acceptable.is_empty()
  if shortfall is some(Shortfall { missing, objections, .. }) {
    expect missing == 3 and objections.values().sum() == 4000
    expect objections.has(:copied_source) == not passing.is_empty()
    for objection, _ in objections {
      if objection is :broke_rule(index) {
        expect possible.any(row => not asked[index].allows(source, row))
      }
    }
  }
}
