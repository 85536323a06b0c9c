expect gap(0.1, 0.3) == 0.2 and gap(20.6, 19.9) == -0.7 and gap(7.5, 7.5) == 0.0
expect add_gap(19.9, 0.1, 0.3) == 20.1 and add_gap(0.1, 19.9, 20.6) == 0.8
expect add_gap(0.000000000000001, 0.999999999999998, 0.999999999999999) == 0.000000000000002
expect gap(-1e308, 1e308) == F64.infinity() and add_gap(-1e308, 1e308, 0.0) == -F64.infinity()

type FifteenDigits = Int where -999_999_999_999_999 <= it <= 999_999_999_999_999
type Exponent = Int where -290 <= it <= 290

fn written(digits: Int, exponent: Int) -> F64 {
  "{digits}e{exponent}".to_float() else panic("that's a number")
}

test "fifteen digits subtract and add as whole numbers do, wherever the point is" (
  base: FifteenDigits,
  own_base: FifteenDigits,
  own_value: FifteenDigits,
  exponent: Exponent,
) {
  [a, b, c] = [base, own_base, own_value].map(digits => written(digits, exponent)) else never
  expect gap(b, c) == written(own_value - own_base, exponent)
  expect add_gap(a, b, c) == written(base + own_value - own_base, exponent)
}

test "longer numbers are only rounded" (base: F64, value: F64) {
  if not (value - base).is_finite() { return }

  tolerance = max(base.abs(), value.abs()) * 1e-15 + 1e-322
  found = gap(base, value)
  expect (found.clamp(-F64.max_value(), F64.max_value()) - (value - base)).abs() <= tolerance
  expect (found >= 0.0 or value < base) and (found <= 0.0 or value > base)
}

test "a base gets its own value back, even if their gap was rounded" {
  (base, value) = each((1e20, 1.0), (0.1, 1e-30), (123.45678901234568, 0.30000000000000004))
  expect add_gap(base, base, value) == value
}

expect round(1.005, 0.01) == 1.01 and round(-0.285, 0.01) == -0.29 and round(19.93, 0.05) == 19.95
expect round(0.9999999999999, 2.0) == 0.0 and round(4.5e-200, 3e-200) == 6e-200
expect round(1.7e308, 1e308) == F64.infinity() and round(-1.4e308, 1e308) == -1e308
expect round(F64.nan(), 1.0).is_nan() and round(-F64.infinity(), 1.0) == -F64.infinity()

// These have too many digits to line up.
expect round(1e300, 0.05) == 1e300 and round(-7.0, 5e-324) == -7.0
expect round(1000.1, 1.0 / 3.0) == 1000.0

test "a rounded zero is never -0" {
  number = each(-0.0, -0.4, -1e-300, -5e-324)
  expect round(number, each(1.0, 1e300)).bits() == 0
}

type StepDigits = Int where 1 <= it <= 999_999_999_999_999

// This picks from the multiples on each side, where the code divides and rounds.
fn nearer_neighbor(number: Int, step: Int) -> Int {
  below = number - number.floor_mod(step)
  [below, below + step].min_by(multiple => ((multiple - number).abs(), -multiple.abs())) else never
}

test "fifteen digits round as whole numbers do, wherever the point is" (
  number: FifteenDigits,
  step: StepDigits,
  exponent: Exponent,
) {
  // Chance seldom gives a tie, so this also tries each side of the nearest one.
  halfway = number - number % step + number.sign() * (step / 2)
  for digits in [number, halfway - 1, halfway, halfway + 1] {
    if digits.abs() >= 10.pow(15) { continue }

    rounded = round(written(digits, exponent), written(step, exponent))
    expect rounded.bits() == written(nearer_neighbor(digits, step), exponent).bits()
  }
}

test "a longer number still moves by no more than half a step" (number: F64, step: F64) {
  if not (number.abs() + step).is_finite() or step <= 0.0 { return }

  tolerance = max(number.abs(), step) * 1e-15 + 1e-322
  expect (round(number, step) - number).abs() <= step / 2.0 + tolerance
}
