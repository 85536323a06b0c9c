// Makes declarations and steps for a table of three columns, from values that a test generates.

import lookalike { Declaration, Step, Value }

pub const names: List<Text> = ["a", "b", "c"]

pub type Earlier = Size where it <= 1
pub type StepSize = Int where 1 <= it <= 5

// An earlier column is taken modulo the number that there are.
pub type Sort = undeclared | gap(base: Earlier) | computed(input: Earlier)

// The sorts are those of the columns after the first.
pub fn declarations_of(sorts: [Sort; 2], take value_of: fn([Value]) -> Value) -> List<Declaration> {
  var declared = List<Declaration>()
  for before, sort in sorts {
    at = before + 1
    match sort {
      :undeclared => {}
      :gap(base) => declared.push(:gap(names[at], names[base % at]))
      :computed(input) => declared.push(:computed(names[at], [names[input % at]], value_of))
    }
  }

  declared
}

// Each size is a number of parts, of which `parts_in_one` make 1.
pub fn steps_of(sizes: [StepSize?; 3], parts_in_one: F64 = 1.0) -> List<Step> {
  var steps = List<Step>()
  for at, size in sizes {
    if size is some(parts) {
      steps.push(Step { column: names[at], size: F64(parts) / parts_in_one })
    }
  }

  steps
}
