// These try the rules through the public calls, and work out ideal positions without the package.

import random
import ./tests/helpers { at, landing, moved_by, origin, position }
import ./tests/model { check_rules, miss, textbook_rotation }
import ./tests/samples {
  Fourths, Hundredths, Stretch, factored_map, sample_points, sheared, some_angle, some_map,
  some_position, steep_map, turned_squeeze, with_narrow_band,
}

test "a rotation keeps the rules" (angle: Hundredths, seed: u16) {
  degrees = F64(angle) / 100.0
  ideal = if angle % 9000 == 0 { Matrix.rotation(degrees) } else { textbook_rotation(degrees) }
  check_rules(Plan.rotation(degrees), ideal, sample_points(seed))
}

test "any map keeps the rules" (
  before: Hundredths,
  stretch: Stretch,
  after: Hundredths,
  is_mirrored: Bool,
  seed: u16,
) {
  handedness = if is_mirrored { -1.0 } else { 1.0 }
  ideal = turned_squeeze(F64(before) / 100.0, F64(stretch) / 10.0, handedness, F64(after) / 100.0)
  check_rules(Plan.of(ideal), ideal, sample_points(seed))
}

test "the steepest and the slightest maps keep the rules" {
  size = each(2147483647.0, 2147483646.5, 123456789.1, 1.0000000001, 1.0)
  slight = each(0.0, 1e-300, 1e-13, 3e-10)
  ideal = each(
    Matrix { xx: size, xy: slight, yx: 0.0, yy: 1.0 / size },
    Matrix { xx: slight, xy: -size, yx: 1.0 / size, yy: 0.0 },
    Matrix { xx: 1.0, xy: 0.0, yx: size * (1.0 - slight), yy: -1.0 },
    Matrix { xx: size, xy: size, yx: 0.0, yy: 1.0 / size },
    Matrix { xx: 1.0, xy: slight, yx: 0.0, yy: 1.0 },
  )

  check_rules(Plan.of(ideal), ideal, sample_points(1))
}

test "a map keeps the rules however steep it is, or near to an axis" (seed: u32) {
  var rng = random.new(seed)
  ideal = steep_map(edit rng, each(1.0, -1.0))

  // Rounding in those products changes the area of some of the steepest, which have no plan.
  plan = Plan.of(ideal) catch :changes_area(_) { return }
  check_rules(plan, ideal, with_narrow_band(sample_points(seed), plan))
}

test "the stated distance is nearly reached, and no two cells land together" {
  degrees = each(7.0, 30.5, 44.0, 100.0, -161.0)
  rotation = Plan.rotation(degrees)
  ideal = textbook_rotation(degrees)
  var worst = 0.0, taken = Set<Point>()
  for y in -50..50 {
    for x in -50..50 {
      from = Point { x: i32(x), y: i32(y) }
      to = rotation.move(from)
      taken.add(to)
      worst = max(worst, miss(ideal, from, to))
    }
  }

  expect taken.size == 10_000
  expect 0.85 * rotation.max_error() < worst <= rotation.max_error()
}

test "such a map keeps the rules for any pivot and target" (seed: u32) {
  var rng = random.new(seed)
  ideal = factored_map(edit rng, shears: 2 + rng.below(2))
  (pivot, target) = each((origin, origin), (some_position(edit rng), some_position(edit rng)))
  plan = Plan.of(ideal, pivot, target)
  check_rules(plan, ideal, with_narrow_band(sample_points(seed), plan), pivot, target)
}

test "a matrix with rounded entries gets a plan once it's normalized, unless it's flat" {
  expect Plan.of(Matrix { xx: 0.866, xy: -0.5, yx: 0.5, yy: 0.866 }.normalized()).max_error()
    == 1.0774
  expect Plan.of(Matrix { xx: 0.3, xy: 0.9, yx: 0.1, yy: 0.3 }.normalized()) fails :not_finite
}

test "each failure says what went wrong" {
  expect "{BadMap.not_finite}" == "the angle or the matrix isn't finite"
  expect "{BadMap.changes_area(2.0)}" == "the matrix's determinant is 2, and not 1 or -1"
  expect "{BadMap.too_steep}".contains("too large for 32-bit coordinates")
  expect "{BadGrid.ragged}".contains("whole rows")
  expect "{BadGrid.out_of_range}".contains("beyond the range")

  overflow = Overflow { from: Point { x: 3, y: -4 } }
  too_large = TooLarge { width: 5, height: 7 }
  expect "{overflow}" == "the cell at (3, -4) would move out of range"
  expect "{too_large}" == "the moved grid would be 5 by 7, which exceeds max_area"

  off_canvas = OffCanvas { from: Point { x: 3, y: -4 }, to: Point { x: 5, y: 7 } }
  expect "{off_canvas}" == "the cell at (3, -4) would land outside the canvas, at (5, 7)"
}

test "a sprite comes out the same a thousand cells away" {
  first = Plan.rotation(30.0, pivot: position(3.25, 12.5), target: position(100.75, -40.125))
  second = Plan.rotation(30.0, pivot: position(-996.75, 1012.5), target: position(107.75, -49.125))
  expect first.max_error() < 1.12 and second.max_error() < 1.12
  back = first.inverse()
  expect back.pivot == position(100.75, -40.125) and back.target == position(3.25, 12.5)
  for y in 0..16 {
    for x in 0..16 {
      to = first.move(at(i32(x), i32(y)))
      expect second.move(at(i32(x - 1000), i32(y + 1000))) == at(to.x + 7, to.y - 9)
      expect back.move(to) == at(i32(x), i32(y))
    }
  }
}

test "a squeeze between two centers states what it does about (0, 0)" {
  squeeze = Matrix { xx: 2.0, xy: 0.0, yx: 0.0, yy: 0.5 }
  plan = Plan.of(squeeze, pivot: position(10.0, 10.0), target: position(-5.0, 0.0))
  expect plan.move(at(20, 50)) == at(15, 20)
  expect plan.max_error() == 1.1181 and Plan.of(squeeze).max_error() == 1.1181
}

test "a cell is refused for where it lands, and not for how far it is from the pivot" {
  half_turn = Plan.rotation(180.0, pivot: position(-0.5, -0.5))
  expect half_turn.move(at(-2147483648, -2147483648)) == at(2147483647, 2147483647)

  leftward = Plan.rotation(0.0, position(2147483647.0, 0.0), position(2147483646.0, 0.0))
  expect leftward.move(at(-2147483647, 0)) == at(-2147483648, 0)
  expect leftward.move(at(-2147483648, 0)) fails Overflow { .. }
  expect half_turn.max_error() == 0.0 and leftward.max_error() == 0.0
}

test "a pivot or a target that's out of range is refused, and named" {
  bad = each(F64.nan(), F64.infinity(), -F64.infinity(), 2147483647.5, -2147483648.5, -2147483649.0)
  place = each(position(bad, 0.0), position(0.0, bad))
  expect Plan.rotation(30.0, pivot: place) fails :bad_pivot
  expect Plan.rotation(30.0, pivot: place, target: place) fails :bad_pivot
  expect Plan.rotation(30.0, target: place) fails :bad_target
  expect Plan.rotation(F64.nan(), pivot: place) fails :not_finite
  expect "{BadMap.bad_pivot}".starts_with("the pivot isn't finite, or is beyond the range")
  expect "{BadMap.bad_target}".starts_with("the target isn't finite, or is beyond the range")
}

test "a plan tells its pivot and target, and its words show any shifting" {
  expect Plan.rotation(30.0).pivot == position(0.0, 0.0)
  expect Plan.rotation(30.0).target == position(0.0, 0.0)

  middle = position(1.5, 1.5)
  plan = Plan.rotation(90.0, pivot: middle)
  expect plan.pivot == middle and plan.target == middle
  expect "{plan}" == "shift by (-1, -1), turn 90 degrees, shift by (2, 1)"
  expect "{Plan.rotation(0.0, target: position(2.5, -0.25))}" == "shift by (3, 0)"
  expect "{Plan.rotation(0.0, pivot: middle)}" == "stay in place"
}

test "a map keeps the rules for any pivot and target" (seed: u32) {
  var rng = random.new(seed)
  (ideal, pivot, target) = (some_map(edit rng), some_position(edit rng), some_position(edit rng))
  plan = Plan.of(ideal, pivot, target) catch :changes_area(_) { return }
  check_rules(plan, ideal, with_narrow_band(sample_points(seed), plan), pivot, target)
}

test "the steepest maps keep them from one end of the range to the other" {
  size = each(2147483647.0, 2147483646.5)
  ideal = each(
    Matrix { xx: size, xy: 0.0, yx: 0.0, yy: 1.0 / size },
    Matrix { xx: size, xy: size, yx: 0.0, yy: 1.0 / size },
    Matrix { xx: size, xy: 1.0 / size, yx: -size, yy: 0.0 },
    Matrix { xx: 1.0, xy: 0.0, yx: size, yy: -1.0 },
  )

  ends = [position(-2147483648.0, 2147483647.0), position(2147483646.5, -2147483647.75)]
  (pivot, target) = (ends[each(0, 1)], ends[each(0, 1)])
  plan = Plan.of(ideal, pivot, target)
  check_rules(plan, ideal, with_narrow_band(sample_points(1), plan), pivot, target)
}

test "a rotation states under 1.12 if its pivot and target are within a million" (seed: u32) {
  var rng = random.new(seed)
  for _ in 0..10 {
    (pivot, target) = (some_position(edit rng, 1_000_000), some_position(edit rng, 1_000_000))
    plan = Plan.rotation(some_angle(edit rng), pivot, target)
    expect plan.max_error() < 1.12 and plan.inverse().max_error() < 1.12
  }
}

// Shears that round absorb the fractions. With none, those add up to a half cell each way.
test "fractions add no more to a map's distance than they would to a whole one's" (
  slopes: [Fourths; 3],
  seed: u32,
) {
  var rng = random.new(seed)
  stated = Plan.of(sheared(slopes)).max_error()
  plan = Plan.of(sheared(slopes), some_position(edit rng, 10), some_position(edit rng, 10))
  expect plan.max_error() < stated.hypot(if stated == 0.0 { 0.7071 } else { 0.5 }) + 0.0002
}

// The squeeze's shear slides along (2, 1), and the other's along (1, 0).
test "one shear that rounds leaves only the miss across it" {
  squeeze = Matrix { xx: 2.0, xy: 0.0, yx: 0.0, yy: 0.5 }
  expect Plan.of(squeeze, target: position(0.5, 0.25)).max_error() == 1.1181
  shear = Matrix { xx: 1.0, xy: 0.3, yx: 0.0, yy: 1.0 }
  expect Plan.of(shear, target: position(0.4, 0.0)).max_error() == 0.5001
  expect Plan.of(shear, target: position(0.4, 0.25)).max_error() == 0.5591
}

// A place plus a whole amount, or none if that isn't a Point.
fn plus(place: Point, by: Point) -> Point? {
  at(try i32.of(Int(place.x) + by.x), try i32.of(Int(place.y) + by.y))
}

// Lengths of up to 4 cells, in units of 2^-18, stay exact wherever they're moved to.
type Short = Int where 0 <= it < 1 << 20

test "a sprite comes out the same wherever it sits or lands" (
  lengths: [Short; 4],
  by: Point,
  seed: u32,
) {
  var rng = random.new(seed)
  matrix = some_map(edit rng)

  // They're on the other side of 0 from `by`, so that they stay in range.
  [a, b, c, d] = lengths.map(n => F64(n).ldexp(-18)) else panic("there are four")
  (x_side, y_side) = (-F64(by.x.sign()), -F64(by.y.sign()))
  (pivot, target) = (position(a * x_side, b * y_side), position(c * x_side, d * y_side))

  plan = Plan.of(matrix, pivot, target) catch :changes_area(_) { return }
  elsewhere = Plan.of(matrix, moved_by(pivot, by), target)
  farther = Plan.of(matrix, pivot, moved_by(target, by))
  for from in with_narrow_band(sample_points(seed), plan) {
    if plus(from, by) is some(there) { expect landing(elsewhere, there) == landing(plan, from) }
    if landing(plan, from) is some(to) { expect landing(farther, from) == plus(to, by) }
  }
}

test "between two centers, a map takes the steps that it does about (0, 0)" (by: Point, seed: u32) {
  var rng = random.new(seed)
  matrix = some_map(edit rng)
  plain = Plan.of(matrix) catch :changes_area(_) { return }
  plan = Plan.of(matrix, pivot: moved_by(origin, by), target: origin)
  for from in with_narrow_band(sample_points(seed), plain) {
    if plus(from, by) is some(there) { expect landing(plan, there) == landing(plain, from) }
  }
}
