// Subtracts and adds numbers by the digits that they print as, so that 0.3 - 0.1 is 0.2. That's
// exact while they need at most 15 digits when written to the same decimal places. A result that's
// too large is infinite.

pub fn gap(base: F64, value: F64) -> F64 {
  claim never panics
  claim terminates

  sum(value, -base)
}

// Returns `base` plus the gap from `own_base` to `own_value`.
pub fn add_gap(base: F64, own_base: F64, own_value: F64) -> F64 {
  claim never panics
  claim terminates

  // Rounding a long number twice could change its last digit, and so hide a copy from the ban.
  if base == own_base { own_value } else { sum(base, gap(own_base, own_value)) }
}

fn sum(a: F64, b: F64) -> F64 { sum_of_digits(a, b) else a + b }

// Returns none if the digits don't fit in an Int once their places are lined up.
fn sum_of_digits(a: F64, b: F64) -> F64? {
  (a_digits, a_exponent) = try a.decimal_digits()
  (b_digits, b_exponent) = try b.decimal_digits()
  exponent = min(a_exponent, b_exponent)
  a_lined_up = try with_zeros(a_digits, a_exponent - exponent)
  b_lined_up = try with_zeros(b_digits, b_exponent - exponent)
  F64.from_decimal(try a_lined_up.checked_add(b_lined_up), exponent)
}

fn with_zeros(digits: Int, count: Size) -> Int? { digits.checked_mul(try 10.checked_pow(count)) }
