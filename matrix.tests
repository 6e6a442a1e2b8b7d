import random

fn of(xx: F64, xy: F64, yx: F64, yy: F64) -> Matrix { Matrix { xx, xy, yx, yy } }

test "multiples of 90 degrees are exact, however many turns they make" {
  turns = 360.0 * each(0.0, 1.0, -1.0, 1e12, -1e12)
  expect Matrix.rotation(turns) == of(1.0, 0.0, 0.0, 1.0)
  expect Matrix.rotation(turns + 90.0) == of(0.0, -1.0, 1.0, 0.0)
  expect Matrix.rotation(turns + 180.0) == of(-1.0, 0.0, 0.0, -1.0)
  expect Matrix.rotation(turns + 270.0) == of(0.0, 1.0, -1.0, 0.0)
}

type Doublings = Int where 0 <= it <= 980

// The proof about quarter turns relies on floor_mod, so this tries that on multiples of every size.
test "any multiple of 90 degrees that a float can hold is exact" (
  count: i32,
  doublings: Doublings,
) {
  shift = each(0, 1, doublings)
  quarters = (Int(count) * (1 << min(shift, 2))).floor_mod(4)
  (cos, sin) = [(1.0, 0.0), (0.0, 1.0), (-1.0, 0.0), (0.0, -1.0)][quarters]
  expect Matrix.rotation((F64(count) * 90.0).ldexp(shift)) == of(cos, -sin, sin, cos)
}

test "a huge angle is reduced exactly" {
  // 2^1000 leaves 16 when it's divided by 360.
  expect Matrix.rotation(F64(2).powi(1000)) == Matrix.rotation(16.0)
}

test "a rotation has the sine and cosine of its angle" {
  degrees = F64(each(-50..50)) * 7.3
  rotation = Matrix.rotation(degrees)
  expect (rotation.xx - degrees.to_radians().cos()).abs() < 2e-15
  expect (rotation.yx - degrees.to_radians().sin()).abs() < 2e-15
  expect rotation.inverse() == Matrix.rotation(-degrees)
}

test "every finite angle is accepted, and no other" (degrees: F64) {
  problem = Matrix.rotation(degrees).problem()
  expect if degrees.is_finite() { problem is none } else { problem == :not_finite }
}

test "only a matrix that preserves area is accepted" {
  expect of(3.0, 0.0, 0.0, 1.0 / 3.0).problem() is none
  expect of(0.0, 1.0, 1.0, 0.0).problem() is none
  expect of(2.0, 0.0, 0.0, 1.0).problem() == :changes_area(2.0)
  expect of(0.0, 0.0, 0.0, 0.0).problem() == :changes_area(0.0)
  expect of(1e9, 1e9, 1e9, 1e9).problem() == :changes_area(0.0)
  expect of(1.0, each(F64.nan(), F64.infinity()), 0.0, 1.0).problem() == :not_finite
  expect of(1.0, 3e9, 0.0, 1.0).problem() == :too_steep
}

test "the determinant may be off by 1e-12 of its products, up to 0.01" {
  sign = each(1.0, -1.0)
  off = each(1.0, -1.0)
  expect of(sign, 0.0, 0.0, 1.0 + off * 0.9e-12).problem() is none
  expect of(sign, 0.0, 0.0, 1.0 + off * 1.1e-12).problem() is :changes_area(_)

  // Here the two products add up to 2e6, and then to 2e12.
  expect of(sign * 1e3, 1e3, sign * 1e3, 1e3 + (1.0 + off * 1.9e-6) / 1e3).problem() is none
  expect of(sign * 1e3, 1e3, sign * 1e3, 1e3 + (1.0 + off * 2.1e-6) / 1e3).problem()
    is :changes_area(_)
  expect of(sign * 1e6, 1e6, sign * 1e6, 1e6 + (1.0 + off * 0.009) / 1e6).problem() is none
  expect of(sign * 1e6, 1e6, sign * 1e6, 1e6 + (1.0 + off * 0.011) / 1e6).problem()
    is :changes_area(_)
}

test "each entry may be as large as an i32, and no larger" {
  (size, problem): (F64, BadMap?) = each((2147483647.0, none), (2147483647.5, :too_steep))
  entry = size * each(1.0, -1.0)
  matrix = each(
    of(entry, 1.0, 1.0, 0.0),
    of(1.0, entry, 0.0, 1.0),
    of(1.0, 0.0, entry, 1.0),
    of(0.0, 1.0, 1.0, entry),
  )

  expect matrix.problem() == problem
}

test "the determinant is right to its last bits, however its products cancel" (seed: u32) {
  var rng = random.new(seed)
  entries = List.filled_by(3, _ => (rng.float() - 0.5).ldexp(rng.below(32)))
  (xx, xy, yx) = (entries[0], entries[1], entries[2])
  yy = (1.0 + xy * yx) / xx
  exact = exactly(xx).mul(exactly(yy)).sub(exactly(xy).mul(exactly(yx)))
  nearest = exact.divide_to_float(exactly(1.0).pow(2)) else panic("it's finite")
  expect (of(xx, xy, yx, yy).determinant() - nearest).abs() <= nearest.abs() * 2.0 * F64.epsilon()
}

test "the determinant survives products that are too large for a float to hold exactly" {
  expect of(1836311903.0, 1134903170.0, 1134903170.0, 701408733.0).determinant() == -1.0
}

test "a matrix with rounded entries is accepted once it's normalized" {
  rough = of(0.866, -0.5, 0.5, 0.866)
  expect rough.problem() is :changes_area(_)
  expect rough.normalized().problem() is none
  expect of(2.0, 14.0, 6.0, 44.0).normalized() == of(1.0, 7.0, 3.0, 22.0)
  expect of(0.0, 3.0, 3.0, 0.0).normalized() == of(0.0, 1.0, 1.0, 0.0)
  expect of(1.0, 2.0, 2.0, 4.0).normalized().problem() == :not_finite
}

test "a matrix that flattens the plane is refused once it's normalized" {
  flat = each(of(0.1, 0.2, 0.3, 0.6), of(0.3, 0.9, 0.1, 0.3), of(0.4, 0.6, 0.6, 0.9))
  expect flat.normalized().problem() == :not_finite
}

test "a matrix of tenths is refused once it's normalized exactly if it's flat" {
  var count = 0
  for digits in 0..9 * 9 * 9 * 9 {
    [a, b, c, d] = [1, 9, 81, 729].map(place => digits / place % 9 + 1) else panic("there are four")
    tenths = of(F64(a) / 10.0, F64(b) / 10.0, F64(c) / 10.0, F64(d) / 10.0)
    expect (tenths.normalized().problem() == :not_finite) == (a * d == b * c)
    count += Int(a * d == b * c)
  }

  expect count == 209
}

type Decades = Int where -140 <= it <= 140

// Such a matrix is a column times a row, with each entry rounded.
test "a flat matrix of any scale is refused once it's normalized" (seed: u32, decades: Decades) {
  var rng = random.new(seed)
  factors = List.filled_by(4, _ => (rng.float() - 0.5).ldexp(rng.below(20)) * F64(10).powi(decades))
  [a, b, c, d] = factors else panic("there are four")
  flat = of(a * c, a * d, b * c, b * d)
  if flat.problem() is none { return }  // Rounding has happened to leave it a determinant of 1.
  expect flat.normalized().problem() == :not_finite
}

// The products add up to just over 2, and each last bit is 1.1e-16 of that.
test "normalizing takes a determinant for 0 up to 1e-15 of its products" {
  (size, sign, bits) = (F64(1).ldexp(each(-900, 0, 900)), each(1.0, -1.0), each(0..20))
  matrix = of(sign * size, size, sign * size, size * (1.0 + F64(bits) * F64.epsilon()))
  expect matrix.normalized().is_finite() == (bits > 9)
}

test "a matrix that's only skewed, or is accepted as it stands, isn't taken for flat" {
  expect of(1.0, 1.0, 1.0, 1.000001).normalized().problem() is none
  fibonacci = of(1836311903.0, 1134903170.0, 1134903170.0, 701408733.0)
  expect fibonacci.normalized() == fibonacci
  expect fibonacci.mapped(entry => entry / 2.0).normalized().problem() == :not_finite
}

test "a matrix can be normalized though its determinant is too large or small for a float" {
  size = each(1e200, 1e-160, 1e-200)
  expect of(size, 0.0, 0.0, size).normalized() == of(1.0, 0.0, 0.0, 1.0)
}

// Any i8 can be scaled by these powers of 2 without losing a bit.
type Exponent = Int where -1074 <= it <= 1016

fn scaled(entries: [i8; 4], exponent: Exponent) -> Matrix {
  floats = entries.map(entry => F64(entry).ldexp(exponent))
  of(floats[0], floats[1], floats[2], floats[3])
}

test "a matrix is normalized to the same one at any scale" (entries: [i8; 4], exponent: Exponent) {
  if Int(entries[0]) * entries[3] == Int(entries[1]) * entries[2] { return }
  expect scaled(entries, exponent).normalized() == scaled(entries, 0).normalized()
  expect scaled(entries, exponent).normalized().problem() is none
}

test "a matrix that preserves area is left alone, however far apart its entries are" {
  size = F64(1).ldexp(each(-1023, -600, 1, 600, 1023))
  matrix =
    each(of(size, 0.0, 0.0, 1.0 / size), of(0.0, size, 1.0 / size, 0.0), of(1.0, size, 0.0, 1.0))
  expect matrix.normalized() == matrix
}

expect of(1.0, 2.0, 1.0, 1.0).inverse() == of(-1.0, 2.0, 1.0, -1.0)
expect of(2.0, 7.0, 3.0, 11.0).inverse() == of(11.0, -7.0, -3.0, 2.0)
