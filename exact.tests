// The claims take their meaning from exact_value, so these check it by way of `exactly`, which is
// proved to agree with it.

fn two_to_the(n: Size) -> Integer { Integer.from_int(1).shl(n) }

test "floats at the ends of each range have their textbook values" {
  expect exactly(each(0.0, -0.0)).is_zero()
  expect exactly(5e-324) == Integer.from_int(1)
  expect exactly(F64.smallest_normal().nextafter(0.0)) == two_to_the(52).sub_int(1)
  expect exactly(F64.smallest_normal()) == two_to_the(52)
  expect exactly(-0.75) == two_to_the(1072).mul_int(-3)
  expect exactly(F64.max_value()) == two_to_the(1074 + 1024).sub(two_to_the(1074 + 971))
}

test "dividing a float's units by those of 1 gives it back" (bits: u64, x: F64) {
  for float in [F64.from_bits(bits), x].filter(float => float.is_finite()) {
    expect exactly(float).divide_to_float(two_to_the(1074)) == float
  }
}
