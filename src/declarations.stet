// The columns that the user declares to follow from earlier ones.

part declaration_meanings

import ./decimals
import ./models
import ./tables { Column, Table, Value }

// A declaration names its columns.
pub type Declaration =
  // A column of numbers whose tree learns its value minus the base's.
  | gap(column: Text, base: Text)
  // A column with no tree. Your function is called with the inputs' values, in this order.
  | computed(column: Text, inputs: List<Text>, value_of: fn([Value]) -> Value)

pub fn Declaration.column(self) -> Str {
  match self {
    :gap(column, _) | :computed(column, _, _) => column
  }
}

// An `input` may be a gap's base. A `row` is an index into the rows, so it counts from 0.
pub type DeclarationError =
  | no_such_column(Text)
  | declared_twice(Text)
  | no_such_input(column: Text, input: Text)
  | input_not_earlier(column: Text, input: Text)
  | gap_with_categories(column: Text, base: Text)
  | gap_not_finite(column: Text, row: Size)

DeclarationError is Shown {
  fn text(self) -> Text {
    match self {
      :no_such_column(column) => "{column} is declared, but isn't a column"
      :declared_twice(column) => "{column} is declared twice"
      :no_such_input(column, input) => "{column} follows from {input}, which isn't a column"
      :input_not_earlier(column, input) => {
        "{column} follows from {input}, which isn't earlier in the order"
      }
      :gap_with_categories(column, base) => "{column} is a gap from {base}, so both must be numbers"
      :gap_not_finite(column, row) => "the gap of {column} isn't finite in the row at index {row}"
    }
  }
}

// How a column gets its values. Other columns are given by their positions in the source.
pub type Plan =
  | undeclared
  | gap(base: Size)
  | computed(inputs: List<Size>, value_of: fn([Value]) -> Value)

// This takes the plan and not the function, for the same reason as `Rule.call_custom`.
pub fn Plan.call(self, values: [Value]) -> Value {
  require self is :computed(_, _)

  :computed(_, value_of) = self else never
  value_of(values)
}

// Returns a plan for each of the source's columns. `order` has the position of each, once.
pub fn resolve(source: Table, order: [Size], declarations: [Declaration]) -> List<Plan>
    fails DeclarationError {
  proved require models.is_order_of(source, order)
  claim never panics
  claim succeeds == are_acceptable(declarations, source, order)
  claim if succeeds { are_plans_for(result, source.columns, declarations) }
  claim if succeeds { plans_suit(result, source, order) }

  var plans = List.filled(source.columns.size, Plan.undeclared)
  for done, declaration in declarations {
    invariant are_acceptable(declarations[..done], source, order)
    invariant are_plans_for(plans, source.columns, declarations[..done])

    column = declaration.column()
    position = source.position(column) else fail :no_such_column(column)
    if plans[position] is not :undeclared { fail :declared_twice(column) }

    turn = order.find(position) else panic("the order has every column")
    plans[position] = plan_for(declaration, source, position, order[..turn])
  }

  plans
}

fn plan_for(declaration: Declaration, source: Table, position: Size, earlier: [Size]) -> Plan
    fails DeclarationError {
  proved require position < source.columns.size
  proved require every other in earlier { other < source.columns.size }
  claim succeeds == declaration.suits(source, position, earlier)
  claim if succeeds {
    result.carries_out(declaration, source.columns) and result.suits(source, position, earlier)
  }

  match declaration {
    :gap(column, base_name) => {
      base = find_input(source, earlier, column, base_name)
      if source.columns[position].kind != :number or source.columns[base].kind != :number {
        fail :gap_with_categories(column, base_name)
      }

      if gaps_in(source, position, base).find_where(gap => not gap.is_finite()) is some(row) {
        fail :gap_not_finite(column, row)
      }

      :gap(base)
    }
    :computed(column, inputs, value_of) =>
      :computed(inputs.map(input => find_input(source, earlier, column, input)), value_of)
  }
}

fn find_input(source: Table, earlier: [Size], column: Str, input: Str) -> Size
    fails DeclarationError {
  proved require every other in earlier { other < source.columns.size }
  claim succeeds == any other in earlier { source.columns[other].name == input }
  claim if succeeds { earlier.has(result) and source.columns[result].name == input }

  position = source.position(input) else fail :no_such_input(column, input)
  if not earlier.has(position) { fail :input_not_earlier(column, input) }
  position
}

// Returns each row's gap.
pub fn gaps_in(rows: Table, position: Size, base: Size) -> List<F64> {
  proved require has_numbers(rows.columns, position) and has_numbers(rows.columns, base)
  claim result.size == rows.rows.size
  claim every at, row in rows.rows { identical(result[at], gap_in(row, position, base)) }

  rows.rows.map(row => decimals.gap(row[base].as_number(), row[position].as_number()))
}
