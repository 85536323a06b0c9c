// The user's rules, and what it means for a row to pass one.

part rule_lookups, rule_meanings

import ./tables { Column, Kind, Table, Value }

pub type Relation = below | at_most | equals | differs_from | at_least | above

// A rule names its columns.
pub type Rule =
  // Compares two columns of the same kind. Categories can only be equal or differ.
  | compare(left: Text, relation: Relation, right: Text)
  // Compares a column of numbers with a fixed number.
  | limit(column: Text, relation: Relation, number: F64)
  | one_of(column: Text, categories: List<Text>)
  | none_of(column: Text, categories: List<Text>)
  // A row that passes the condition has to pass the consequence too.
  | when(condition: Rule, consequence: Rule)
  // Calls your function with the values of these columns, in this order.
  | custom(columns: List<Text>, passes: fn([Value]) -> Bool)

pub type RuleError =
  | unknown_column(Text)
  | wrong_kind(column: Text, needed: Kind)
  | nan_limit(column: Text)

RuleError is Shown {
  fn text(self) -> Text {
    match self {
      :unknown_column(name) => "a rule names {name}, which isn't a column"
      :wrong_kind(name, needed) => "a rule needs {name} to be a {needed.name}"
      :nan_limit(name) => "a rule compares {name} with NaN"
    }
  }
}

// Fails if the rule makes no sense for this table's columns.
internal fn Rule.validate(self, source: Table) fails RuleError {
  claim succeeds == @suits(source.columns)
  claim never panics except ["deep recursion"]

  match self {
    :compare(left, relation, right) => {
      kind = if relation is :equals | :differs_from { kind_of(source, left) } else { Kind.number }
      require_kind(source, left, kind)
      require_kind(source, right, kind)
    }
    :limit(column, _, number) => {
      require_kind(source, column, :number)
      if number.is_nan() { fail :nan_limit(column) }
    }
    :one_of(column, _) | :none_of(column, _) => require_kind(source, column, :category)
    :when(condition, consequence) => {
      condition.validate(source)
      consequence.validate(source)
    }
    :custom(columns, _) => for column in columns { _ = kind_of(source, column) }
  }
}

fn kind_of(source: Table, name: Str) -> Kind fails RuleError {
  position = source.position(name) else fail :unknown_column(name)
  source.columns[position].kind
}

fn require_kind(source: Table, name: Str, needed: Kind) fails RuleError {
  if kind_of(source, name) != needed { fail :wrong_kind(name, needed) }
}

// Whether the rule looks at the column with this name.
internal fn Rule.reads(self, name: Str) -> Bool {
  claim result == @mentions(name)

  match self {
    :compare(left, _, right) => left == name or right == name
    :limit(column, _, _) | :one_of(column, _) | :none_of(column, _) => column == name
    :when(condition, consequence) => condition.reads(name) or consequence.reads(name)
    :custom(columns, _) => columns.has(name)
  }
}

// Whether a row passes the rule. It panics unless both of them suit this table's columns.
pub fn Rule.allows(self, source: Table, row: [Value]) -> Bool {
  claim result == @is_met_by(source.columns, row)

  @validate(source) catch e { panic("{e}") }
  if not source.fits(row) { panic("the row doesn't fit the table's columns") }
  @accepts(:empty, source, row)  // For one row, sets would cost more than they save.
}

// Like `allows`, for a rule and a row that are already known to suit the table.
internal fn Rule.accepts(self, lookup: Lookup, source: Table, row: [Value]) -> Bool {
  proved require lookup.is_for(self)
  proved require @suits(source.columns) and tables.is_row_of(source.columns, row)
  claim result == @is_met_by(source.columns, row)

  match self {
    :compare(left, relation, right) =>
      relation.holds(cell(source, row, left), cell(source, row, right))
    :limit(column, relation, number) => relation.holds(cell(source, row, column), :number(number))
    :one_of(column, categories) => lookup.finds(categories, cell(source, row, column).as_category())
    :none_of(column, categories) =>
      not lookup.finds(categories, cell(source, row, column).as_category())
    :when(condition, consequence) => not condition.accepts(lookup.for_condition(), source, row)
      or consequence.accepts(lookup.for_consequence(), source, row)
    :custom(columns, _) => @call_custom(columns.map(column => copy cell(source, row, column)))
  }
}

// This lets a claim ask whether the caller's function returns. It takes the rule and not the
// function, or the prover couldn't follow it in a program that has no custom rule.
fn Rule.call_custom(self, values: [Value]) -> Bool {
  require self is :custom(_, _)

  :custom(_, passes) = self else never
  passes(values)
}

fn cell(source: Table, row: [Value], name: Str) -> read Value {
  row[source.position(name) else panic("a rule names a column that the table doesn't have")]
}

fn Relation.holds(self, left: Value, right: Value) -> Bool {
  match self {
    :below => left.as_number() < right.as_number()
    :at_most => left.as_number() <= right.as_number()
    :equals => left == right
    :differs_from => left != right
    :at_least => left.as_number() >= right.as_number()
    :above => left.as_number() > right.as_number()
  }
}
