// What each rule means, for the claims to use. This calls none of the code that tests a row, so
// that one slip can't change both.

part of rules

// Whether the rule names only columns that exist, and are of a kind that it can test.
pub spec fn Rule.suits(self, columns: [Column]) -> Bool {
  match self {
    :compare(left, relation, right) => (has_column(columns, left, :number)
        and has_column(columns, right, :number))
      or (relation is :equals | :differs_from
        and has_column(columns, left, :category)
        and has_column(columns, right, :category))
    :limit(name, _, number) => has_column(columns, name, :number) and not number.is_nan()
    :one_of(name, _) | :none_of(name, _) => has_column(columns, name, :category)
    :when(condition, consequence) => condition.suits(columns) and consequence.suits(columns)
    :custom(names, _) => every name in names {
      any column in columns { column.name == name }
    }
  }
}

spec fn has_column(columns: [Column], name: Str, kind: Kind) -> Bool {
  any column in columns { column.name == name and column.kind == kind }
}

// Whether a row with these columns passes the rule.
pub spec fn Rule.is_met_by(self, columns: [Column], row: [Value]) -> Bool {
  match self {
    :compare(left, relation, right) =>
      are_related(value_in(columns, row, left), relation, value_in(columns, row, right))
    :limit(name, relation, number) =>
      are_related(value_in(columns, row, name), relation, :number(number))
    :one_of(name, categories) => any category in categories {
      value_in(columns, row, name) == :category(category)
    }
    :none_of(name, categories) => every category in categories {
      value_in(columns, row, name) != :category(category)
    }
    :when(condition, consequence) => if condition.is_met_by(columns, row) {
      consequence.is_met_by(columns, row)
    } else {
      true
    }
    :custom(names, _) => {
      // The caller's function may panic. If this took for granted that it returns, such a caller
      // couldn't rely on any claim about a draw.
      values = names.map(name => value_in(columns, row, name))
      @call_custom(values) returns _ and @call_custom(values)
    }
  }
}

pub spec fn Rule.mentions(self, name: Str) -> Bool {
  match self {
    :compare(left, _, right) => name == left or name == right
    :limit(own, _, _) | :one_of(own, _) | :none_of(own, _) => name == own
    :when(condition, consequence) => condition.mentions(name) or consequence.mentions(name)
    :custom(names, _) => any own in names { name == own }
  }
}

// Whether it names every column that the other rule names.
pub spec fn Rule.covers(self, other: Rule, columns: [Column]) -> Bool {
  every column in columns {
    if other.mentions(column.name) { @mentions(column.name) }
  }
}

// This is why a rule can be tested as soon as its columns are drawn.
pub proof fn other_columns_are_ignored(rule: Rule, columns: [Column], a: [Value], b: [Value]) {
  require a.size == columns.size and b.size == columns.size
  require every position, column in columns {
    if rule.mentions(column.name) { identical(a[position], b[position]) }
  }

  claim rule.is_met_by(columns, a) == rule.is_met_by(columns, b)

  if rule is :when(condition, consequence) {
    other_columns_are_ignored(condition, columns, a, b)
    other_columns_are_ignored(consequence, columns, a, b)
  }
}

// A rule that suits its table never gets the stand-in for a missing value.
spec fn value_in(columns: [Column], row: [Value], name: Str) -> Value {
  position = columns.find_where(column => column.name == name) else return :category("")
  row.get(position) else :category("")
}

spec fn are_related(left: Value, relation: Relation, right: Value) -> Bool {
  match (left, right) {
    (:number(a), :number(b)) if a < b => relation is :below | :at_most | :differs_from
    (:number(a), :number(b)) if a > b => relation is :above | :at_least | :differs_from
    (:number(_), :number(_)) => relation is :equals | :at_most | :at_least
    (:category(a), :category(b)) => if a == b {
      relation is :equals
    } else {
      relation is :differs_from
    }
    else => false
  }
}
