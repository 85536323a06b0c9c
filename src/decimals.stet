// Subtracts, adds and rounds numbers by the digits that they print as, so that 0.3 - 0.1 is 0.2.
// That's exact while they need at most 15 digits when written to the same decimal places. A result
// that's too large is infinite.

pub fn gap(base: F64, value: F64) -> F64 {
  claim never panics
  claim terminates

  sum(value, -base)
}

// Returns `base` plus the gap from `own_base` to `own_value`.
pub fn add_gap(base: F64, own_base: F64, own_value: F64) -> F64 {
  claim never panics
  claim terminates

  // Rounding a long number twice could change its last digit, and so hide a copy from the ban.
  if base == own_base { own_value } else { sum(base, gap(own_base, own_value)) }
}

// Returns the multiple of `step` that's nearest to the number, or of two, the one further from 0.
// The step should be finite and above 0. A number that isn't finite stays as it is.
pub fn round(number: F64, step: F64) -> F64 {
  claim never panics
  claim terminates

  round_digits(number, step) else round_float(number, step)
}

fn round_digits(number: F64, step: F64) -> F64? {
  (digits, step_digits, exponent) = try lined_up(number, step)
  F64.from_decimal(try nearest_multiple(digits, step_digits), exponent)
}

// Returns none if the step isn't above 0, or the multiple doesn't fit in an Int.
fn nearest_multiple(number: Int, step: Int) -> Int? {
  claim if step > 0 and Int.min_value() / 2 < number < Int.max_value() / 2 { result is not none }
  claim if result is some(multiple) {
    step > 0 and multiple % step == 0 and -step <= 2 * (multiple - number) <= step
  }

  // Halfway between two, it goes away from zero.
  claim if result is some(multiple) {
    (2 * (multiple - number) != step or number > 0)
      and (2 * (number - multiple) != step or number < 0)
  }

  if step <= 0 { return none }
  step.checked_mul(try number.mul_div(1, step, :half_up))
}

fn round_float(number: F64, step: F64) -> F64 {
  count = (number / step).round()
  if count == 0.0 { return 0.0 }  // It may be -0.

  // With this many steps, the multiples are closer together than the floats are.
  if count.abs() * F64.epsilon() >= 2.0 { number } else { count * step }
}

fn sum(a: F64, b: F64) -> F64 { sum_of_digits(a, b) else a + b }

fn sum_of_digits(a: F64, b: F64) -> F64? {
  (a_digits, b_digits, exponent) = try lined_up(a, b)
  F64.from_decimal(try a_digits.checked_add(b_digits), exponent)
}

// Returns each number's digits to the same decimal places, and the power of ten that they share.
// Returns none if those digits don't fit in an Int.
fn lined_up(a: F64, b: F64) -> (Int, Int, Int)? {
  (a_digits, a_exponent) = try a.decimal_digits()
  (b_digits, b_exponent) = try b.decimal_digits()
  exponent = min(a_exponent, b_exponent)
  a_lined_up = try with_zeros(a_digits, a_exponent - exponent)
  b_lined_up = try with_zeros(b_digits, b_exponent - exponent)
  (a_lined_up, b_lined_up, exponent)
}

fn with_zeros(digits: Int, count: Size) -> Int? { digits.checked_mul(try 10.checked_pow(count)) }
