// The exact values of floats. Every finite float is a whole number of units of 2^-1074, so claims
// can speak of a matrix or a distance with nothing rounded.

import big { Integer, power }

// How many binary places those units have.
pub const places = 1074

// What 1.0 is in those units.
pub spec fn one() -> Int { power(2, 1074) }

// A finite float's value in those units, as IEEE 754 defines it.
pub spec fn exact_value(x: F64) -> Int {
  opaque

  bits = Int(x.bits())
  exponent = bits / (1 << 52) % 2048
  fraction = bits % (1 << 52)
  size = if exponent == 0 { fraction } else { ((1 << 52) + fraction) * power(2, exponent - 1) }
  if bits >= 1 << 63 { -size } else { size }
}

// Whether a whole number is the nearest to this many units, or the greater of two that are.
pub spec fn is_nearest(whole: Int, units: Int) -> Bool {
  -one() < 2 * (whole * one() - units) <= one()
}

pub fn exactly(x: F64) -> Integer {
  claim result.value() == exact_value(x)

  Binary.of(x).in_units(0)
}

// A number of significand * 2^shift units.
pub data Binary { significand: Int, shift: Size }

pub fn Binary.of(x: F64) -> Binary {
  claim result.value() == exact_value(x)

  bits = x.bits()
  exponent = Int((bits >> 52) & 0x7ff)
  fraction = Int(bits & ((1 << 52) - 1))
  size = if exponent == 0 { fraction } else { (1 << 52) + fraction }

  // Any shift would do for 0, and a large one doesn't force finer units on the numbers beside it.
  shift = if size == 0 { 1074 } else { max(exponent - 1, 0) }
  Binary { significand: if bits >> 63 == 1 { -size } else { size }, shift }
}

// The same number in units that are 2^shift times as large, which keeps the arithmetic short.
pub fn Binary.in_units(self, shift: Size) -> Integer {
  proved require shift <= @shift

  claim result.value() * power(2, shift) == @value()

  proof powers_add(@shift - shift, shift)
  Integer.from_int(@significand).shl(@shift - shift)
}

pub spec fn Binary.value(self) -> Int { @significand * power(2, @shift) }

pub proof fn powers_add(a: Int, b: Int) {
  require a >= 0, b >= 0

  claim power(2, a) * power(2, b) == power(2, a + b)
}

pub proof fn known_values(x: F64) {
  claim if x == 0.0 { exact_value(x) == 0 }
  claim if x == 1.0 { exact_value(x) == one() }
  claim if x == -1.0 { exact_value(x) == -one() }

  powers_add(52, 1022)
}

pub proof fn negation_is_exact(x: F64) {
  require x.is_finite()

  claim exact_value(-x) == -exact_value(x)
}
