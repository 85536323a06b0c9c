// Reads and writes tables as CSV text.

import csv
import ./tables { Column, Table, Value }

// A `line` counts from 1, as an editor does.
pub type CsvError =
  | missing_column(Text)
  | not_a_number(line: Size, column: Text)
  | too_many_digits(line: Size, column: Text)

CsvError is Shown {
  fn text(self) -> Text {
    match self {
      :missing_column(name) => "the header has no column called {name}"
      :not_a_number(line, column) => "line {line}: {column} isn't a finite number"
      :too_many_digits(line, column) => {
        "line {line}: {column} has too many digits for a number, so read it as a category"
      }
    }
  }
}

pub fn parse(text: Str, columns: [Column]) -> Table {
  var reader = csv.named_reader(text, ','), rows = List<List<Value>>()
  width = reader.names.size
  positions = columns.map(column => {
    reader.names.find(column.name) else fail CsvError.missing_column(column.name)
  })

  // That reader skips blank lines, but in a file of one column, they're its blank cells.
  if width == 1 { reader = every_line_after(text, reader.row_number) }

  while reader.next() {
    if reader.row.size != width {
      fail csv.ParseError { line: reader.line, kind: :wrong_cell_count }
    }

    var row = List<Value>()
    for at, column in columns {
      row.push(parse_cell(reader.row[positions[at]], column, reader.line))
    }

    rows.push(row)
  }

  Table.new(columns, rows)
}

// Returns a reader that keeps blank lines, and has already read the header.
fn every_line_after(text: Str, header_row: Size) -> csv.Reader {
  var reader = csv.reader_with_blank_lines(text.trim_prefix("\u{feff}"), ',')
  for _ in 0..header_row { _ = reader.next() }

  reader
}

fn parse_cell(cell: Str, column: Column, line: Size) -> Value fails CsvError {
  if column.kind == :category { return :category(cell) }

  written = cell.trim()
  number = written.to_float() else fail :not_a_number(line, column.name)
  if not number.is_finite() { fail :not_a_number(line, column.name) }
  if is_rounded_whole_number(written, number) { fail :too_many_digits(line, column.name) }
  :number(number)
}

// A long whole number is usually an id, which rounding would silently turn into another one. One
// with a fraction or an exponent is a measurement, which is expected to be rounded.
fn is_rounded_whole_number(written: Str, number: F64) -> Bool {
  (whole, fraction) = written.cut('.')
  digits = whole[whole.skip(0, ascii_set("+-0"))..]
  number != 0.0
    and (fraction else "").bytes.all(byte => byte == '0')
    and digits.bytes.all(byte => byte.is_digit())
    and digits != number.abs().without_exponent()
}

pub fn format(source: Table) -> Text {
  var writer = csv.Writer.for_programs(',', line_ending: :lf)
  writer.write_row(source.columns.map(column => column.name))
  for row in source.rows { writer.write_row(row.map(value => "{value}")) }
  writer.take_text()
}
