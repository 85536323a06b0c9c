// What declarations and plans mean, for the claims to use.

part of declarations

// Whether no column is declared twice, and each declaration suits a column at its turn.
pub spec fn are_acceptable(declarations: [Declaration], source: Table, order: [Size]) -> Bool {
  (every j, later in declarations {
    every i in 0..j { declarations[i].column() != later.column() }
  })
    and every declaration in declarations {
      any turn, position in order {
        position < source.columns.size
          and source.columns[position].name == declaration.column()
          and declaration.suits(source, position, order[..turn])
      }
    }
}

// Whether it can be declared of the column at this position, which follows the earlier ones.
pub spec fn Declaration.suits(self, source: Table, position: Int, earlier: [Size]) -> Bool {
  match self {
    :gap(_, name) => any base in earlier {
      is_called(source.columns, base, name) and has_gaps(source, position, base)
    }
    :computed(_, names, _) => every name in names {
      any input in earlier { is_called(source.columns, input, name) }
    }
  }
}

// Whether each declared column's plan does as it was declared, and the rest are undeclared.
pub spec fn are_plans_for(plans: [Plan], columns: [Column], declarations: [Declaration]) -> Bool {
  plans.size == columns.size and every position, plan in plans {
    (plan is :undeclared or any own in declarations { own.column() == columns[position].name })
      and every own in declarations {
        own.column() != columns[position].name or plan.carries_out(own, columns)
      }
  }
}

spec fn Plan.carries_out(self, declaration: Declaration, columns: [Column]) -> Bool {
  match declaration {
    :gap(_, name) => self is :gap(base) and is_called(columns, base, name)
    :computed(_, names, declared) => self is :computed(inputs, value_of)
      and identical(value_of, declared)
      and inputs.size == names.size
      and every at, input in inputs { is_called(columns, input, names[at]) }
  }
}

// Whether each plan reads only the columns before its own in the order, and any gaps are finite.
pub spec fn plans_suit(plans: [Plan], source: Table, order: [Size]) -> Bool {
  plans.size == source.columns.size and every turn, position in order {
    position < plans.size and plans[position].suits(source, position, order[..turn])
  }
}

pub spec fn Plan.suits(self, source: Table, position: Int, earlier: [Size]) -> Bool {
  match self {
    :undeclared => true
    :gap(base) => earlier.has(base) and has_gaps(source, position, base)
    :computed(inputs, _) => every input in inputs { earlier.has(input) }
  }
}

// Whether both columns are of numbers, and every row's gap is finite.
pub spec fn has_gaps(rows: Table, position: Int, base: Int) -> Bool {
  has_numbers(rows.columns, position)
    and has_numbers(rows.columns, base)
    and every row in rows.rows { gap_in(row, position, base).is_finite() }
}

pub spec fn gap_in(row: [Value], position: Int, base: Int) -> F64 {
  decimals.gap(number_in(row, base), number_in(row, position))
}

// A plan that suits its table never gets the stand-in for a missing number.
pub spec fn number_in(row: [Value], position: Int) -> F64 {
  if row.get(position) is some(:number(number)) { number } else { 0.0 }
}

spec fn has_numbers(columns: [Column], position: Int) -> Bool {
  0 <= position < columns.size and columns[position].kind == :number
}

spec fn is_called(columns: [Column], position: Int, name: Str) -> Bool {
  0 <= position < columns.size and columns[position].name == name
}
