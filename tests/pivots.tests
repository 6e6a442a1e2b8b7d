// What a pivot and a target change in a plan, and what they don't.

import random
import ../rotations { Matrix, Plan, Point }
import ./helpers { at, landing, moved_by, origin, position }
import ./samples {
  Fourths, sample_points, sheared, some_angle, some_map, some_position, with_narrow_band,
}

test "a plan tells its pivot and target, and its words show any shifting" {
  expect Plan.rotation(30.0).pivot == position(0.0, 0.0)
  expect Plan.rotation(30.0).target == position(0.0, 0.0)

  middle = position(1.5, 1.5)
  plan = Plan.rotation(90.0, pivot: middle)
  expect plan.pivot == middle and plan.target == middle
  expect "{plan}" == "shift by (-1, -1), turn 90 degrees, shift by (2, 1)"
  expect "{Plan.rotation(0.0, target: position(2.5, -0.25))}" == "shift by (3, 0)"
  expect "{Plan.rotation(0.0, pivot: middle)}" == "stay in place"
}

test "a pivot of negative zeros gets the same steps as no pivot" {
  plan = Plan.rotation(30.0, pivot: position(-0.0, -0.0))
  expect "{plan}" == "{Plan.rotation(30.0)}" and plan.max_error() == 1.0774
  expect plan.move(at(100, 0)) == at(87, 50)
}

test "a sprite comes out the same a thousand cells away" {
  first = Plan.rotation(30.0, pivot: position(3.25, 12.5), target: position(100.75, -40.125))
  second = Plan.rotation(30.0, pivot: position(-996.75, 1012.5), target: position(107.75, -49.125))
  expect first.max_error() < 1.12 and second.max_error() < 1.12
  back = first.inverse()
  expect back.pivot == position(100.75, -40.125) and back.target == position(3.25, 12.5)
  for y in 0..16 {
    for x in 0..16 {
      to = first.move(at(i32(x), i32(y)))
      expect second.move(at(i32(x - 1000), i32(y + 1000))) == at(to.x + 7, to.y - 9)
      expect back.move(to) == at(i32(x), i32(y))
    }
  }
}

// Floats hold eighths exactly, but 100.1 isn't exactly 100 more than 0.1.
test "a cell may land one place off when a sprite moves between pivots in decimals" {
  expect Plan.rotation(90.0, position(0.1, 0.6)).move(at(0, 0)) == at(1, 0)
  expect Plan.rotation(90.0, position(100.1, 100.6)).move(at(100, 100)) == at(101, 101)
  expect Plan.rotation(90.0, position(0.125, 0.625)).move(at(0, 0)) == at(1, 1)
  expect Plan.rotation(90.0, position(100.125, 100.625)).move(at(100, 100)) == at(101, 101)
}

// A place plus a whole amount, or none if that isn't a Point.
fn plus(place: Point, by: Point) -> Point? {
  at(try i32.of(Int(place.x) + by.x), try i32.of(Int(place.y) + by.y))
}

// Lengths of up to 4 cells, in units of 2^-18, stay exact wherever they're moved to.
type Short = Int where 0 <= it < 1 << 20

test "a sprite comes out the same wherever it sits or lands" (
  lengths: [Short; 4],
  by: Point,
  seed: u32,
) {
  var rng = random.new(seed)
  matrix = some_map(edit rng)

  // They're on the other side of 0 from `by`, so that they stay in range.
  [a, b, c, d] = lengths.map(n => F64(n).ldexp(-18)) else panic("there are four")
  (x_side, y_side) = (-F64(by.x.sign()), -F64(by.y.sign()))
  (pivot, target) = (position(a * x_side, b * y_side), position(c * x_side, d * y_side))

  plan = Plan.of(matrix, pivot, target) catch :changes_area(_) { return }
  elsewhere = Plan.of(matrix, moved_by(pivot, by), target)
  farther = Plan.of(matrix, pivot, moved_by(target, by))
  for from in with_narrow_band(sample_points(seed), plan) {
    if plus(from, by) is some(there) { expect landing(elsewhere, there) == landing(plan, from) }
    if landing(plan, from) is some(to) { expect landing(farther, from) == plus(to, by) }
  }
}

test "between two centers, a map takes the steps that it does about (0, 0)" (by: Point, seed: u32) {
  var rng = random.new(seed)
  matrix = some_map(edit rng)
  plain = Plan.of(matrix) catch :changes_area(_) { return }
  plan = Plan.of(matrix, pivot: moved_by(origin, by), target: origin)
  for from in with_narrow_band(sample_points(seed), plain) {
    if plus(from, by) is some(there) { expect landing(plan, there) == landing(plain, from) }
  }
}

test "a squeeze between two centers states what it does about (0, 0)" {
  squeeze = Matrix { xx: 2.0, xy: 0.0, yx: 0.0, yy: 0.5 }
  plan = Plan.of(squeeze, pivot: position(10.0, 10.0), target: position(-5.0, 0.0))
  expect plan.move(at(20, 50)) == at(15, 20)
  expect plan.max_error() == 1.1181 and Plan.of(squeeze).max_error() == 1.1181
}

// Shears that round absorb the fractions. With none, those add up to a half cell each way.
test "fractions add no more to a map's distance than they would to a whole one's" (
  slopes: [Fourths; 3],
  seed: u32,
) {
  var rng = random.new(seed)
  stated = Plan.of(sheared(slopes)).max_error()
  plan = Plan.of(sheared(slopes), some_position(edit rng, 10), some_position(edit rng, 10))
  expect plan.max_error() < stated.hypot(if stated == 0.0 { 0.7071 } else { 0.5 }) + 0.0002
}

// The squeeze's shear slides along (2, 1), and the other's along (1, 0).
test "one shear that rounds leaves only the miss across it" {
  squeeze = Matrix { xx: 2.0, xy: 0.0, yx: 0.0, yy: 0.5 }
  expect Plan.of(squeeze, target: position(0.5, 0.25)).max_error() == 1.1181
  shear = Matrix { xx: 1.0, xy: 0.3, yx: 0.0, yy: 1.0 }
  expect Plan.of(shear, target: position(0.4, 0.0)).max_error() == 0.5001
  expect Plan.of(shear, target: position(0.4, 0.25)).max_error() == 0.5591
}

test "a rotation states under 1.12 if its pivot and target are within a million" (seed: u32) {
  var rng = random.new(seed)
  for _ in 0..10 {
    (pivot, target) = (some_position(edit rng, 1_000_000), some_position(edit rng, 1_000_000))
    plan = Plan.rotation(some_angle(edit rng), pivot, target)
    expect plan.max_error() < 1.12 and plan.inverse().max_error() < 1.12
  }
}
