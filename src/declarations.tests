import /tests/samples { table_of }

// The last row's start and end are too far apart for a gap.
fn calls() -> Table {
  table_of(
    ["start", "end", "total", "band"],
    [
      [:number(0.0), :number(30.0), :number(1.0), :category("short")],
      [:number(-1e308), :number(1e308), :number(2.0), :category("long")],
    ],
  )
}

fn refusal(order: [Size], declared: [Declaration]) -> Text {
  _ = resolve(calls(), order, declared) catch e { return "{e}" }
  "accepted"
}

test "plans are in the source's layout, whatever the order" {
  plans = resolve(calls(), [3, 1, 2, 0], [:gap("start", "total"), :gap("total", "end")])
  expect plans is [:gap(2), :undeclared, :gap(1), :undeclared]
}

test "a refused gap names its column" {
  (declared, message): (List<Declaration>, Str) = each(
    ([:gap("ned", "start")], "ned is declared, but isn't a column"),
    ([:gap("end", "strat")], "end follows from strat, which isn't a column"),
    ([:gap("end", "total")], "end follows from total, which isn't earlier in the order"),
    ([:gap("end", "end")], "end follows from end, which isn't earlier in the order"),
    ([:gap("band", "start")], "band is a gap from start, so both must be numbers"),
    ([:gap("total", "end"), :gap("total", "end")], "total is declared twice"),
    ([:gap("end", "start")], "the gap of end isn't finite in the row at index 1"),
  )

  expect refusal([0, 1, 2, 3], declared) == message
}

expect refusal([3, 0, 1, 2], [:gap("end", "band")])
  == "end is a gap from band, so both must be numbers"
