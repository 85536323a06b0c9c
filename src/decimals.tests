expect gap(0.1, 0.3) == 0.2 and gap(20.6, 19.9) == -0.7 and gap(7.5, 7.5) == 0.0
expect add_gap(19.9, 0.1, 0.3) == 20.1 and add_gap(0.1, 19.9, 20.6) == 0.8
expect add_gap(0.000000000000001, 0.999999999999998, 0.999999999999999) == 0.000000000000002
expect gap(-1e308, 1e308) == F64.infinity() and add_gap(-1e308, 1e308, 0.0) == -F64.infinity()

type FifteenDigits = Int where -999_999_999_999_999 <= it <= 999_999_999_999_999
type Exponent = Int where -290 <= it <= 290

fn written(digits: Int, exponent: Int) -> F64 {
  "{digits}e{exponent}".to_float() else panic("that's a number")
}

test "fifteen digits subtract and add as whole numbers do, wherever the point is" (
  base: FifteenDigits,
  own_base: FifteenDigits,
  own_value: FifteenDigits,
  exponent: Exponent,
) {
  [a, b, c] = [base, own_base, own_value].map(digits => written(digits, exponent)) else never
  expect gap(b, c) == written(own_value - own_base, exponent)
  expect add_gap(a, b, c) == written(base + own_value - own_base, exponent)
}

test "longer numbers are only rounded" (base: F64, value: F64) {
  if not (value - base).is_finite() { return }

  tolerance = max(base.abs(), value.abs()) * 1e-15 + 1e-322
  found = gap(base, value)
  expect (found.clamp(-F64.max_value(), F64.max_value()) - (value - base)).abs() <= tolerance
  expect (found >= 0.0 or value < base) and (found <= 0.0 or value > base)
}

test "a base gets its own value back, even if their gap was rounded" {
  (base, value) = each((1e20, 1.0), (0.1, 1e-30), (123.45678901234568, 0.30000000000000004))
  expect add_gap(base, base, value) == value
}
