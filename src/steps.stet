// The steps that a draw rounds its numbers to.

import ./decimals
import ./tables { Column, Table, Value }

// Each number that's drawn for the column is rounded to the nearest multiple of the size.
pub data Step { column: Text, size: F64 }

// Each case names the column.
pub type StepError =
  | step_for_unknown_column(Text)
  | step_for_categories(Text)
  | two_steps(Text)
  | bad_step_size(Text)

StepError is Shown {
  fn text(self) -> Text {
    match self {
      :step_for_unknown_column(column) => "{column} has a step, but isn't a column"
      :step_for_categories(column) => "{column} has a step, but is a column of categories"
      :two_steps(column) => "{column} has two steps"
      :bad_step_size(column) => "the step for {column} isn't a finite number above zero"
    }
  }
}

// Whether no column has two steps, and each is a finite number above zero, for a column of numbers.
pub spec fn are_acceptable(steps: [Step], columns: [Column]) -> Bool {
  (every j, later in steps {
    every i in 0..j { steps[i].column != later.column }
  })
    and every step in steps {
      step.size.is_finite()
        and step.size > 0.0
        and any column in columns { column.name == step.column and column.kind == :number }
    }
}

// The size of the step for the column with this name.
pub spec fn size_for(steps: [Step], name: Str) -> F64? {
  at = steps.find_where(step => step.column == name) else return none
  steps[at].size
}

// What's left of a drawn value after its column's step, if there is one.
pub spec fn rounded(value: Value, step: F64?) -> Value {
  if step is some(size) and value is :number(number) {
    :number(decimals.round(number, size))
  } else {
    value
  }
}

// Whether the value is one that the step, if there is one, can leave.
pub spec fn is_rounded_to(value: Value, step: F64?) -> Bool {
  if step is some(size) and value is :number(number) {
    any unrounded: F64 { identical(decimals.round(unrounded, size), number) }
  }
}

pub fn validate(steps: [Step], source: Table) fails StepError {
  claim never panics
  claim succeeds == are_acceptable(steps, source.columns)

  for done, step in steps {
    column = step.column
    position = source.position(column) else fail :step_for_unknown_column(column)
    if source.columns[position].kind != :number { fail :step_for_categories(column) }
    if steps[..done].any(earlier => earlier.column == column) { fail :two_steps(column) }
    if not (step.size.is_finite() and step.size > 0.0) { fail :bad_step_size(column) }
  }
}

// Rounds a drawn value to its column's step, if there is one.
pub fn round_to(take value: Value, step: F64?) -> Value {
  claim identical(result, rounded(old value, step))

  some(size) = step else return value
  :number(number) = value else return value
  :number(decimals.round(number, size))
}
