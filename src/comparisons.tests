import /tests/samples { numbers, table_of }

test "a comparison prints as two tables" {
  names: List<Text> = ["room", "price"]
  single: List<tables.Value> = [:category("single"), :number(50.0)]
  suite: List<tables.Value> = [:category("suite"), :number(300.0)]
  compared =
    compare(table_of(names, [single, single, single, suite]), table_of(names, [single, suite]))
  expect compared.map(comparison => "{comparison}") == """
    column  distance  source                  drawn
    room       0.250  75% single              50% single
    price      0.250  50 to 300, mean 112.50  50 to 300, mean 175.00

    pair         distance  if shuffled
    room, price     0.250        0.375
    """
}

test "a gap is printed after the columns, with its column and its base" {
  source = numbers(["start", "end"], [[0.1, 0.3], [19.9, 20.6]])
  drawn = numbers(["start", "end"], [[19.9, 20.1]])
  expect compare(source, drawn, [:undeclared, :gap(0)]).map(comparison => "{comparison}") == """
    column       distance  source                   drawn
    start           0.500  0.1 to 19.9, mean 10.00  19.9 to 19.9, mean 19.90
    end             0.500  0.3 to 20.6, mean 10.45  20.1 to 20.1, mean 20.10
    end - start     0.500  0.2 to 0.7, mean 0.450   0.2 to 0.2, mean 0.200

    pair        distance  if shuffled
    start, end     0.500        0.500
    """
}

test "the mean of tiny numbers keeps its digits" {
  doses = numbers(["dose"], [[0.001], [0.002]])
  expect compare(doses, doses) is some(comparison)
    and "{comparison}".ends_with("0.001 to 0.002, mean 0.00150")
}

fn pair(first: Str, distance: F64, distance_if_shuffled: F64) -> PairComparison {
  PairComparison { first, second: "z", distance, distance_if_shuffled }
}

test "the strongest relationship is printed first, however well it was kept" {
  printed = pairs_text([pair("weak", 0.2, 0.1), pair("strong", 0.1, 0.9), pair("fair", 0.3, 0.5)])
  expect printed.lines()[1..].map(line => line.cut(',').0) == ["strong", "fair", "weak"]
}
