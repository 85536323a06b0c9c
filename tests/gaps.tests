import lookalike { DrawOptions, Model, Objection, Table, TreeLimits, Value }
import random
import ./samples { different_rows, in_own_order, numbers, table_of }

fn spans(rows: [List<F64>]) -> Model {
  in_own_order(numbers(["start", "end"], rows), [:gap("end", "start")])
}

fn length(row: [Value]) -> F64 { row[1].as_number() - row[0].as_number() }

// Each call starts at a multiple of 10,000. An even one is short, and an odd one is long.
fn calls() -> Table {
  table_of(["start", "end", "band"], List.filled_by(1000, at => [
    :number(F64(at * 10_000)),
    :number(F64(at * 10_000 + if at % 2 == 0 { 30 } else { 600 })),
    :category(if at % 2 == 0 { "short" } else { "long" }),
  ]))
}

test "a gap that never varies is kept, and so every row is a copy" {
  model = spans(List.filled_by(10, at => [F64(at * 100), F64(at * 100 + 5)]))
  drawn = lookalike.draw(model, 50).drawn
  expect drawn.columns == model.source.columns and drawn.rows.all(row => length(row) == 5.0)

  sample = lookalike.draw_up_to(model, 50, [], DrawOptions { ban_copies: true })
  expect sample.drawn.rows.is_empty()
  expect sample.shortfall == lookalike.Shortfall {
    requested: 50,
    missing: 50,
    objections: Map.of_pairs([(Objection.copied_source, 10_000)]),
  }
}

test "rules and the ban see the value, and not the gap" {
  model = spans([[0.0, 1.0], [100.0, 102.0], [200.0, 203.0]])
  expect different_rows(model, [:limit("end", :at_most, 201.0)], ban_copies: true)
    == ["0,2", "0,3", "100,101", "100,103", "200,201"]
}

test "decimals add as on paper" {
  model = spans([[0.1, 0.3], [19.9, 20.6]])
  expect different_rows(model) == ["0.1,0.3", "0.1,0.8", "19.9,20.1", "19.9,20.6"]
  expect different_rows(model, ban_copies: true) == ["0.1,0.8", "19.9,20.1"]
}

test "a gap may be zero or negative, and may lead outside the source's range" {
  expect different_rows(spans([[0.0, 0.0], [10.0, 7.0]])) == ["0,-3", "0,0", "10,10", "10,7"]
}

test "rounding doesn't get a source row past the ban" {
  model = spans([each([1e20, 1.0], [123.45678901234568, 0.30000000000000004])])
  expect lookalike.draw_up_to(model, 1, [], DrawOptions { ban_copies: true }).drawn.rows.is_empty()
}

test "a later column learns from the gap" {
  drawn = lookalike.draw(in_own_order(calls(), [:gap("end", "start")]), 5000).drawn
  expect drawn.rows.all(row => {
    length(row) == if row[2].as_category() == "short" { 30.0 } else { 600.0 }
  })
}

test "the comparison reports each gap" {
  sample = lookalike.draw(in_own_order(calls(), [:gap("end", "start")]), 5000)
  some([gap]) = sample.comparison.map(comparison => comparison.gaps) else panic("there's one gap")
  expect gap.column == "end" and gap.base == "start" and gap.distance < 0.05
  expect gap.source.lowest == 30.0 and gap.source.highest == 600.0 and gap.source.mean == 315.0
  expect gap.drawn.mean.is_near(sample.drawn.rows.sum(row => length(row)) / 5000.0, 1e-9)
}

test "the comparison shows what a rule did to a gap" {
  sample =
    lookalike.draw(in_own_order(calls(), [:gap("end", "start")]), 50, [:one_of("band", ["long"])])

  expect sample.comparison?.gaps is some([gap]) and gap.distance == 0.5 and gap.drawn.mean == 600.0
}

test "a later column learns from the value too, even one that the source lacks" {
  // Ends are 0 to 27 or 1,000 to 1,027, and the gaps are alike in both groups.
  source = numbers(["start", "end", "late"], List.filled_by(20, at => {
    end = at / 10 * 1000 + at % 10 * 3
    [F64(end - at % 2 * 1000 - at % 3), F64(end), F64(at / 10)]
  }))

  drawn = lookalike.draw(in_own_order(source, [:gap("end", "start")]), 1000).drawn
  expect drawn.numbers(1).any(end => not source.numbers(1).has(end))
  expect drawn.rows.all(row => (row[1].as_number() > 514.0) == (row[2].as_number() == 1.0))
}

test "a gap's tree learns the gap, within the limits" {
  // The gap is 1 for the first 4 starts, and 2 for the other 8.
  source = numbers(["start", "end"], List.filled_by(12, at => {
    [F64(at * 10), F64(at * 10 + if at < 4 { 1 } else { 2 })]
  }))

  (limits, sizes): (TreeLimits, List<Size>) = each(
    (TreeLimits { min_leaf: 1 }, [4, 8]),
    (TreeLimits {}, [5, 7]),
    (TreeLimits { max_depth: 0 }, [12]),
  )

  model = lookalike.learn_with(source, ["start", "end"], [:gap("end", "start")], limits)
  expect model.leaf_sizes(1) == sizes
}

test "a base may be a gap column" {
  source = numbers(["placed", "shipped", "delivered"], [[0.0, 1.0, 11.0], [100.0, 102.0, 122.0]])
  model = in_own_order(source, [:gap("delivered", "shipped"), :gap("shipped", "placed")])
  expect different_rows(model).join(" ")
    == "0,1,11 0,1,21 0,2,12 0,2,22 100,101,111 100,101,121 100,102,112 100,102,122"
}

test "a sum that overflows is rejected, under its column's name" {
  model = spans([[0.0, 1e308], [1e308, 1e308]])
  expect different_rows(model).size == 3

  rules = [lookalike.Rule.limit("start", :above, 0.0)]
  shortfall = lookalike.draw_up_to(model, 1, rules, DrawOptions { ban_copies: true }).shortfall
    else panic("it's short")
  expect (shortfall.bad_values["end"] - 2500).abs() < 200
  expect shortfall.bad_values["end"] + shortfall.objections.values().sum() == 10_000
}

test "a finite value is rejected too if rounding makes its gap infinite" {
  // Adding the largest gap to this start rounds up, by just enough.
  start = (-1.5).ldexp(971)
  model = spans([[0.0, F64.max_value()], [start, start]])
  expect different_rows(model).size == 3
}

test "a year of calls keeps its lengths, and the fees that follow from them" {
  var rng = random.new(1)
  source = numbers(["start", "end", "fee"], List.filled_by(5000, _ => {
    (start, seconds) = (rng.below(365 * 86_400), 1 + rng.below(20) * rng.below(40))
    [F64(start), F64(start + seconds), F64(seconds.ceil_div(60)) / 10.0]
  }))

  sample = lookalike.draw(in_own_order(source, [:gap("end", "start")]), 5000)
  some([gap]) = sample.comparison?.gaps else panic("there's one gap")
  expect gap.distance < 0.03 and gap.drawn.median.is_near(gap.source.median, 10.0)
  expect sample.drawn.rows.count(row => row[2] != :number((length(row) / 60.0).ceil() / 10.0)) < 10
}

test "learning is refused for a gap that makes no sense" {
  order: List<Text> = ["start", "end", "band"]
  expect lookalike.learn_with(
    calls(),
    ["end", "start", "band"],
    [:gap("end", "start")],
  ) fails :input_not_earlier("end", "start")
  expect in_own_order(calls(), [:gap("band", "start")]) fails :gap_with_categories("band", "start")
  expect in_own_order(calls(), [:gap("end", "strat")]) fails :no_such_input("end", "strat")
  expect spans([[0.0, 1.0], [-1e308, 1e308]]) fails :gap_not_finite("end", 1)
  expect lookalike.learn_with(calls(), order[..2], []) fails :omitted_column("band")
  expect spans([]) fails :no_rows
}
