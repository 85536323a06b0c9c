// Tables of numbers and categories, which are checked once, when they're made.

pub type Kind = number | category
pub data Column { name: Text, kind: Kind }
pub type Value = number(F64) | category(Text)

Value is Shown {
  fn text(self) -> Text {
    match self {
      :number(number) => "{number}"
      :category(category) => category
    }
  }
}

// NaN and the infinities are refused, because they have no rank or would spoil a mean.
pub fn Value.fits(self, kind: Kind) -> Bool {
  match self {
    :number(number) => kind == :number and number.is_finite()
    :category(_) => kind == :category
  }
}

// Returns the number in a cell of a column of numbers, and panics on a category.
pub fn Value.as_number(self) -> F64 {
  :number(number) = self else panic("a category was read as a number")
  number
}

// Returns the text in a cell of a column of categories, and panics on a number.
pub fn Value.as_category(self) -> Str {
  :category(category) = self else panic("a number was read as a category")
  category
}

// Each row has one value for each column, in the same order.
pub type Table { pub readonly columns: List<Column>, pub readonly rows: List<List<Value>> }
  claim @columns.size > 0 and @columns.all_distinct(column => column.name)
  claim every row in @rows { is_row_of(@columns, row) }

// Whether a row has a value for each column, which is a finite number in a column of numbers and a
// category in a column of categories.
pub spec fn is_row_of(columns: [Column], row: [Value]) -> Bool {
  row.size == columns.size and every position, column in columns {
    match column.kind {
      :number => row[position] is :number(number) and number.is_finite()
      :category => row[position] is :category(_)
    }
  }
}

// This is `==`, for a proof's lists, which have no limit on their size.
pub spec fn are_equal(a: [Value], b: [Value]) -> Bool {
  a.size == b.size and every position, value in a { value == b[position] }
}

// A `row` is an index into the rows, so it counts from 0.
pub type TableError =
  | no_columns
  | repeated_column(Text)
  | wrong_row_size(row: Size)
  | wrong_value(row: Size, column: Column)

TableError is Shown {
  fn text(self) -> Text {
    match self {
      :no_columns => "a table needs at least one column"
      :repeated_column(name) => "two columns are called {name}"
      :wrong_row_size(row) => "the row at index {row} doesn't have one value for each column"
      :wrong_value(row, column) => {
        wanted = if column.kind == :number { "a finite number" } else { "a category" }
        "the row at index {row} needs {wanted} for {column.name}"
      }
    }
  }
}

pub fn Table.new(take columns: List<Column>, take rows: List<List<Value>>) -> Table
    fails TableError {
  claim never panics
  claim succeeds
    == (old columns.size > 0
      and (old columns).all_distinct(column => column.name)
      and every row in old rows { is_row_of(old columns, row) })

  claim if succeeds {
    identical(result.columns, old columns) and identical(result.rows, old rows)
  }

  if columns.is_empty() { fail :no_columns }

  var names = Set<Text>()
  for at, column in columns {
    invariant every name: Text {
      names.has(name) == any earlier in columns[..at] { earlier.name == name }
    }

    if not names.add(column.name) { fail :repeated_column(column.name) }
  }

  for at, row in rows {
    if row.size != columns.size { fail :wrong_row_size(at) }
    for position, column in columns {
      if not row[position].fits(column.kind) { fail :wrong_value(at, column) }
    }
  }

  Table { columns, rows }
}

internal fn Table.fits(self, row: [Value]) -> Bool {
  claim result == is_row_of(@columns, row)

  row.size == @columns.size and every at in 0..row.size { row[at].fits(@columns[at].kind) }
}

// Returns where the column with this name is in each row.
pub fn Table.position(self, name: Str) -> Size? {
  @columns.find_where(column => column.name == name)
}

// Returns a whole column, which has to be of numbers.
pub fn Table.numbers(self, position: Size) -> List<F64> {
  require position < @columns.size and @columns[position].kind == :number
  claim never panics

  @rows.map(row => row[position].as_number())
}

// Returns a whole column, which has to be of categories.
pub fn Table.categories(self, position: Size) -> List<Str> {
  require position < @columns.size and @columns[position].kind == :category
  claim never panics

  @rows.map(row => row[position].as_category())
}

// Makes a table with the same columns.
internal fn Table.with_rows(self, take rows: List<List<Value>>) -> Table {
  proved require every row in rows { @admits(row) }

  Table { columns: @columns, rows }
}

pub spec fn Table.is_drawn_from(self, source: Table) -> Bool {
  @columns == source.columns and every row in @rows { source.admits(row) }
}

// Whether a row has a value for each column, and each is one that the column can hold.
pub spec fn Table.admits(self, row: [Value]) -> Bool {
  is_row_of(@columns, row) and every position, value in row { @can_hold(position, value) }
}

// A column of numbers can hold any finite number, and one of categories just those that it has.
pub spec fn Table.can_hold(self, position: Int, value: Value) -> Bool {
  0 <= position < @columns.size and match value {
    :number(number) => @columns[position].kind == :number and number.is_finite()
    :category(_) => any own in @rows { identical(own[position], value) }
  }
}

// Whether a row has a value for each column, and each occurs in that same column of this table.
pub spec fn Table.supplies(self, row: [Value]) -> Bool {
  row.size == @columns.size and every position, value in row {
    any own in @rows { identical(own[position], value) }
  }
}
