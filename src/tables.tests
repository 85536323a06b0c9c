const age = Column { name: "age", kind: :number }
const town = Column { name: "town", kind: :category }

test "a table keeps its rows, and finds its columns by name" {
  people = Table.new([age, town], [[:number(31.0), :category("Leeds")]])
  expect people.position("town") == 1 and people.position("Town") is none
  expect people.rows[0][0].as_number() == 31.0 and people.rows[0][1].as_category() == "Leeds"
}

test "a table needs columns with different names" {
  expect Table.new([], []) fails :no_columns
  expect Table.new([age, town, age], []) fails :repeated_column("age")
}

test "a row needs one value for each column" {
  expect Table.new([age], [[:number(1.0)], []]) fails :wrong_row_size(1)
  expect Table.new([age], [[:number(1.0), :number(2.0)]]) fails :wrong_row_size(0)
}

test "a value has to be of its column's kind" {
  expect Table.new([age], [[:category("31")]]) fails :wrong_value(0, _)
  expect Table.new([town], [[:category("")], [:number(31.0)]]) fails :wrong_value(1, _)
}

test "a number has to be finite" {
  number = each(F64.nan(), F64.infinity(), -F64.infinity())
  expect Table.new([age], [[:number(number)]]) fails :wrong_value(0, _)
}

expect "{TableError.wrong_value(3, age)}" == "the row at index 3 needs a finite number for age"
