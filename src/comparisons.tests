test "a comparison prints as two tables" {
  columns = [
    tables.Column { name: "room", kind: :category },
    tables.Column { name: "price", kind: :number },
  ]
  single: List<tables.Value> = [:category("single"), :number(50.0)]
  suite: List<tables.Value> = [:category("suite"), :number(300.0)]
  compared = compare(
    Table.new(columns, [single, single, single, suite]),
    Table.new(columns, [single, suite]),
  )
  expect compared.map(comparison => "{comparison}") == """
    column  distance  source                  drawn
    room       0.250  75% single              50% single
    price      0.250  50 to 300, mean 112.50  50 to 300, mean 175.00

    pair         distance  if shuffled
    room, price     0.250        0.375
    """
}

test "the mean of tiny numbers keeps its digits" {
  doses =
    Table.new([tables.Column { name: "dose", kind: :number }], [[:number(0.001)], [:number(0.002)]])
  expect compare(doses, doses) is some(comparison)
    and "{comparison}".ends_with("0.001 to 0.002, mean 0.00150")
}

fn pair(first: Str, distance: F64, distance_if_shuffled: F64) -> PairComparison {
  PairComparison { first, second: "z", distance, distance_if_shuffled }
}

test "the strongest relationship is printed first, however well it was kept" {
  printed = pairs_text([pair("weak", 0.2, 0.1), pair("strong", 0.1, 0.9), pair("fair", 0.3, 0.5)])
  expect printed.lines()[1..].map(line => line.cut(',').0) == ["strong", "fair", "weak"]
}
