test "a comparison prints as two tables" {
  columns = [
    tables.Column { name: "room", kind: :category },
    tables.Column { name: "price", kind: :number },
  ]
  single: List<tables.Value> = [:category("single"), :number(50.0)]
  suite: List<tables.Value> = [:category("suite"), :number(300.0)]
  compared = compare(
    Table.new(columns, [single, single, single, suite]),
    Table.new(columns, [single, suite]),
  )
  expect compared.map(comparison => "{comparison}") == """
    column  distance  source                  drawn
    room       0.250  75% single              50% single
    price      0.250  50 to 300, mean 112.50  50 to 300, mean 175.00

    pair         distance  if shuffled
    room, price     0.250        0.375
    """
}

test "the mean of tiny numbers keeps its digits" {
  doses =
    Table.new([tables.Column { name: "dose", kind: :number }], [[:number(0.001)], [:number(0.002)]])
  expect compare(doses, doses) is some(comparison)
    and "{comparison}".ends_with("0.001 to 0.002, mean 0.00150")
}
