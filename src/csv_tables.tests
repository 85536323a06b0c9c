const age = Column { name: "age", kind: :number }
const town = Column { name: "town", kind: :category }

test "only the named columns are read, in the order that they're named" {
  people = parse("name,town,age\r\nAnn,\"Hull, East\", 31.5\r\nBo,,-2e3\r\n", [age, town])
  expect format(people) == "age,town\n31.5,\"Hull, East\"\n-2000,\n"
}

expect parse("town\nHull\n", [age]) fails CsvError.missing_column("age")
expect parse("age,town\n1\n", [age]) fails csv.ParseError { line: 2, .. }

test "a header that repeats a name is refused, even if that column isn't read" {
  expect parse("age,x,x\n1,2,3\n", [age]) fails csv.ParseError(error)
    and "{error}" == "two columns have the same name, on line 1"
}

test "a cell that isn't a finite number is refused, with its line" {
  cell = each("", "old", "NaN", "inf", "1e999")
  expect parse("age,town\n1,Hull\n{cell},York\n", [age]) fails CsvError.not_a_number(3, "age")
}

test "a whole number is never rounded" {
  expect parse("age\n9007199254740993\n", [age]) fails CsvError.too_many_digits(2, "age")
  expect parse("age\n9007199254740993.00\n", [age]) fails CsvError.too_many_digits(2, "age")
  expect format(parse("age\n-9007199254740992\n+007\n00\n", [age]))
    == "age\n-9007199254740992\n7\n0\n"
}

test "a measurement is rounded to the nearest float" {
  (written, nearest) = each(
    ("9007199254740993.5", "9007199254740994"),
    ("9.007199254740993e15", "9007199254740992"),
    ("6.0e23", "6e+23"),
    ("0.50", "0.5"),
  )

  expect format(parse("age\n{written}\n", [age])) == "age\n{nearest}\n"
}

type Padding = Size where it <= 2

test "however a whole number is padded, it's written back unchanged or else refused" (
  number: Int,
  leading_zeros: Padding,
  places: Padding?,
) {
  sign = if number < 0 { "-" } else { each("", "+") }
  digits = "{number}".trim_prefix("-")
  fraction = places.map(count => ".{"0".repeat(count)}") else ""
  written = " {sign}{"0".repeat(leading_zeros)}{digits}{fraction} "

  ages = parse("age\n{written}\n", [age]) catch CsvError.too_many_digits(_, _) {
    expect number < -(1 << 53) or number > 1 << 53
    return
  }

  expect format(ages) == "age\n{number}\n"
}

test "a blank category that's alone on its line isn't lost" {
  towns = Table.new([town], [[:category("")], [:category("Hull")]])
  expect parse(format(towns), [town]).rows == towns.rows
}

test "in a file of one column, a blank line is a blank cell" {
  expect format(parse("town\nHull\n\nYork\n\n", [town])) == "town\nHull\n\"\"\nYork\n\"\"\n"
  expect parse("age\n1\n\n2\n", [age]) fails CsvError.not_a_number(3, "age")
}

test "other blank lines are skipped" {
  start = each("\n\r\n", "\u{feff}\n")
  expect format(parse("{start}town\nHull\n", [town])) == "town\nHull\n"
  expect format(parse("{start}age,town\n\n1,Hull\n\n", [town])) == "town\nHull\n"
}

expect parse("town\n\nHull, East\n", [town]) fails csv.ParseError {
  line: 3,
  kind: :wrong_cell_count,
}

type Finite = F64 where it.is_finite()

test "what's written reads back the same" (people: List<(Finite, Text)>) {
  written =
    Table.new([age, town], people.map(((years, name)) => [Value.number(years), :category(name)]))
  expect parse(format(written), [age, town]).rows == written.rows
}

type Cell = Size where it < 3
type Width = Size where 1 <= it <= 3

// The text is put together by hand, since our own writer avoids whatever our reader gets wrong.
test "every row that another program wrote is read, and no other" (
  picks: List<[Cell; 3]>,
  width: Width,
  is_crlf: Bool,
  has_byte_order_mark: Bool,
) {
  cells: List<Text> = ["", " ", "Hull"]
  columns = List.filled_by(width, at => Column { name: "c{at}", kind: :category })
  rows = picks.map(row => row[..width].map(pick => cells[pick]))

  line_end = if is_crlf { "\r\n" } else { "\n" }
  var text: Text = if has_byte_order_mark { "\u{feff}" } else { "" }
  text.add("{columns.map(column => column.name).join(",")}{line_end}")
  for row in rows { text.add("{row.join(",")}{line_end}") }

  expected = rows.map(row => row.map(cell => Value.category(cell)))
  expect parse(text, columns).rows == expected
  expect parse(text, columns[..1]).rows == expected.map(row => copy row[..1])
}
