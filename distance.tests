fn square_of(cells: Int) -> Integer { Integer.from_int(precision).mul_int(cells).mul_int(cells) }

test "a distance is rounded up to four places, with a little to spare" {
  expect stated_distance(Integer.from_int(0)) == 0.0
  expect stated_distance(Integer.from_int(1)) == 0.0001
  expect stated_distance(Integer.from_int(precision / 4)) == 0.5001
  expect stated_distance(Integer.from_int(2 * precision)) == 1.4143
  expect stated_distance(square_of(1000)) == 1000.0001
}

// The exact check knows only the matrix, so nothing else would miss this margin.
test "there's room for a sine whose last bit is wrong" {
  squared = Integer.from_float(F64(precision) * 0.499991 * 0.499991) else panic("it's finite")
  expect stated_distance(squared) == 0.5001
}

// The steepest steps that can be tried leave a squared error of well under 2^700.
type Shift = Int where 0 <= it <= 700

test "a bound of any size passes the exact check, and is stated closely" (
  digits: u64,
  shift: Shift,
) {
  squared = Integer.from_i128(digits).shl(shift)
  root = squared.magnitude.shl(40).sqrt().to_integer().to_float() else panic("it's under 2^500")
  distance = root.ldexp(-50)
  expect distance <= stated_distance(squared) <= distance * (1.0 + 2e-12) + 0.00011
}

test "the exact check sees a shortfall of one bit" {
  cells = each(1, 3, 1 << 40)
  expect is_enough(F64(cells), square_of(cells))
  expect not is_enough(F64(cells).nextafter(0.0), square_of(cells))
  expect not is_enough(F64(cells), square_of(cells).add_int(1))
}
