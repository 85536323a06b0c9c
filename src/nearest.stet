// A gap, a computed column or a step can give a number that the source lacks. This finds its
// stand-in.

pub spec fn is_ascending(numbers: [F64]) -> Bool {
  every j, later in numbers {
    every i in 0..=j { numbers[i] <= later }
  }
}

// Returns the index of an item that's as near to the number as any.
pub fn index_in(ascending: [F64], number: F64) -> Size {
  proved require ascending.size > 0
  claim result < ascending.size
  claim if is_ascending(ascending) and (any item in ascending { item == number }) {
    ascending[result] == number
  }

  claim never panics
  claim terminates

  above = ascending.partition_point(other => other < number)
  if above == 0 { return 0 }
  if above < ascending.size and ascending[above] == number { return above }
  if above == ascending.size or number - ascending[above - 1] < ascending[above] - number {
    above - 1
  } else {
    above
  }
}
