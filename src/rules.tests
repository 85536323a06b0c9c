fn trips() -> Table {
  Table.new(
    [
      tables.Column { name: "start", kind: :number },
      tables.Column { name: "end", kind: :number },
      tables.Column { name: "from", kind: :category },
      tables.Column { name: "to", kind: :category },
    ],
    [],
  )
}

// Tries a rule on a trip that leaves Hull at 9.
fn allows_trip(rule: Rule, end: F64 = 10.0, to: Str = "York") -> Bool {
  rule.validate(trips())
  rule.allows(trips(), [:number(9.0), :number(end), :category("Hull"), :category(to)])
}

fn is_within(values: [Value], hours: F64) -> Bool {
  values[0].as_number() - values[1].as_number() <= hours
}

test "each relation, for a lower, an equal and a higher number" {
  (relation, expected) = each(
    (Relation.below, [true, false, false]),
    (Relation.at_most, [true, true, false]),
    (Relation.equals, [false, true, false]),
    (Relation.differs_from, [true, false, true]),
    (Relation.at_least, [false, true, true]),
    (Relation.above, [false, false, true]),
  )

  for at, end in [8.0, 9.0, 10.0] {
    expect allows_trip(:compare("end", relation, "start"), end) == expected[at]
    expect allows_trip(:limit("end", relation, 9.0), end) == expected[at]
  }
}

test "categories are compared exactly" {
  (to, is_hull) = each(("Hull", true), ("hull", false), ("York", false))
  expect allows_trip(:compare("to", :equals, "from"), to: to) == is_hull
  expect allows_trip(:compare("to", :differs_from, "from"), to: to) != is_hull
  expect allows_trip(:one_of("to", ["Bath", "Hull"]), to: to) == is_hull
  expect allows_trip(:none_of("to", ["Bath", "Hull"]), to: to) != is_hull
}

test "a consequence binds only the rows that meet its condition" {
  rule = Rule.when(:one_of("to", ["York"]), :limit("end", :at_most, 10.0))
  expect allows_trip(rule, 10.0, "York") and allows_trip(rule, 11.0, "Bath")
  expect not allows_trip(rule, 11.0, "York")
}

test "a custom rule gets its columns in the order that it names them" {
  rule = Rule.custom(["end", "start"], is_within(_, 2.0))
  expect allows_trip(rule, 11.0) and not allows_trip(rule, 11.5)
}

test "a rule reads just the columns that it names" {
  rule = each(
    Rule.compare("end", :equals, "to"),
    Rule.when(:none_of("to", []), :limit("end", :above, 0.0)),
    Rule.custom(["to", "end"], is_within(_, 2.0)),
  )

  expect trips().columns.map(column => rule.reads(column.name)) == [false, true, false, true]
}

test "a rule that doesn't suit the table is refused" {
  expect allows_trip(:compare("end", :above, "begin")) fails RuleError.unknown_column("begin")
  expect allows_trip(:custom(["via"], is_within(_, 2.0))) fails RuleError.unknown_column("via")
  expect allows_trip(:compare("to", :above, "from")) fails RuleError.wrong_kind("to", :number)
  expect allows_trip(:compare("to", :equals, "end")) fails RuleError.wrong_kind("end", :category)
  expect allows_trip(:limit("to", :equals, 1.0)) fails RuleError.wrong_kind("to", :number)
  expect allows_trip(:limit("end", :below, F64.nan())) fails RuleError.nan_limit("end")

  (good, bad) = (Rule.one_of("to", []), Rule.none_of("end", []))
  expect allows_trip(:when(good, bad)) fails RuleError.wrong_kind("end", :category)
  expect allows_trip(:when(bad, good)) fails RuleError.wrong_kind("end", :category)
}

test "a refusal names the column at fault" {
  expect "{RuleError.unknown_column("via")}" == "a rule names via, which isn't a column"
  expect "{RuleError.wrong_kind("from", :number)}" == "a rule needs from to be a number"
  expect "{RuleError.nan_limit("end")}" == "a rule compares end with NaN"
}
