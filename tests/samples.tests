// Makes the maps, positions and cells that the tests try.

import random
import ../rotations { Matrix, Plan, Point, Position }
import ./helpers { position }
import ./model { product }

// An angle, in hundredths of a degree.
pub type Hundredths = Int where -36_000 <= it <= 36_000

// A matrix that negates x if the handedness is -1, and changes nothing if it's 1.
pub fn mirror(handedness: F64) -> Matrix { Matrix { xx: handedness, xy: 0.0, yx: 0.0, yy: 1.0 } }

// A rotation, a squeeze and another rotation. Every map that preserves area is one of these, with a
// handedness of 1 or -1.
pub fn turned_squeeze(before: F64, stretch: F64, handedness: F64, after: F64) -> Matrix {
  squeeze = Matrix { xx: stretch, xy: 0.0, yx: 0.0, yy: handedness / stretch }
  product(Matrix.rotation(after), product(squeeze, Matrix.rotation(before)))
}

// A quarter turn and a shear for each slope. A cell takes the last of them first.
pub fn shear_chain(slopes: [F64]) -> Matrix {
  var matrix = Matrix.rotation(0.0)
  for slope in slopes {
    matrix = product(matrix, Matrix { xx: slope, xy: -1.0, yx: 1.0, yy: 0.0 })
  }

  matrix
}

// Simple fractions often have a column whose slopes come out whole, and so don't round.
pub type Fourths = Int where -12 <= it <= 12

pub fn sheared(slopes: [Fourths]) -> Matrix { shear_chain(slopes.map(slope => F64(slope) / 4.0)) }

pub fn steep_map(edit rng: random.Rng, handedness: F64) -> Matrix {
  stretch = (rng.float() * 30.9).exp2()
  before = 90.0 * F64(rng.below(4)) + 90.0 * (-rng.float() * 60.0).exp2()
  turned_squeeze(before, stretch, handedness, after: rng.float() * 360.0)
}

// Whole shears of up to this many bits are multiplied together for as long as the entries fit.
pub type SlopeBits = Int where 1 <= it <= 31

pub fn whole_map(
  edit rng: random.Rng,
  handedness: Int,
  bits: SlopeBits,
  shears: Size = 100,
) -> Matrix {
  var xx = handedness, xy = 0, yx = 0, yy = 1
  for _ in 0..shears {
    slope = rng.below((2 << bits) + 1) - (1 << bits)
    (next_x, next_y) = (yx + slope * xx, yy + slope * xy)
    if max(next_x.abs(), next_y.abs()) > i32.max_value() { continue }
    (xx, xy, yx, yy) = (next_x, next_y, -xx, -xy)
  }

  Matrix { xx: F64(xx), xy: F64(xy), yx: F64(yx), yy: F64(yy) }
}

// A map that's made of whole matrices and this many shears in hundredths, which floats can't hold.
pub fn factored_map(edit rng: random.Rng, shears: Size) -> Matrix {
  loop {
    before = whole_map(edit rng, rng.below(2) * 2 - 1, bits: 1, shears: rng.below(4))
    slopes = List.filled_by(shears, _ => F64(rng.below(101) - 50).ldexp(-rng.below(3)) / 100.0)
    after = whole_map(edit rng, 1, bits: 1, shears: rng.below(6))
    matrix = product(after, product(shear_chain(slopes.reversed()), before))

    // The squares of the entries add up to those of the greatest and the least stretch.
    if matrix.xx.hypot(matrix.yx).hypot(matrix.xy.hypot(matrix.yy)) <= F64(10).hypot(0.1) {
      return matrix
    }
  }
}

// Any angle, or one that's near enough to a quarter turn for some of its slopes to be whole.
pub fn some_angle(edit rng: random.Rng) -> F64 {
  if rng.below(2) == 0 { return rng.float() * 360.0 }
  90.0 * F64(rng.below(4)) + (rng.float() - 0.5).ldexp(-rng.below(45))
}

pub fn some_map(edit rng: random.Rng) -> Matrix {
  match rng.below(4) {
    0 => Matrix.rotation(some_angle(edit rng))
    1 => sheared(List.filled_by(rng.below(4), _ => rng.below(25) - 12))
    2 => whole_map(edit rng, rng.below(2) * 2 - 1, 1 + rng.below(31), shears: rng.below(20))
    else => steep_map(edit rng, F64(rng.below(2) * 2 - 1))
  }
}

// Centers, corners, fractions of few bits or many, and ones a hair from a whole or a half.
fn some_coordinate(edit rng: random.Rng, reach: Int) -> F64 {
  whole =
    F64([0, rng.below(20) - 10, rng.below(2 * reach) - reach, -reach, reach - 2][rng.below(5)])
  hair = F64(rng.below(2) * 2 - 1).ldexp(-1 - rng.below([60, 1074][rng.below(2)]))
  fraction = [0.0, 0.5, F64(rng.below(8)) / 8.0, rng.float(), 0.5 + hair][rng.below(5)]
  if rng.below(8) == 0 { hair } else { whole + fraction }
}

pub fn some_position(edit rng: random.Rng, reach: Int = 1 << 31) -> Position {
  position(some_coordinate(edit rng, reach), some_coordinate(edit rng, reach))
}

// Near the origin, spread over the whole range, and at its corners.
pub fn sample_points(seed: Int) -> List<Point> {
  var rng = random.new(seed), points = List<Point>()
  for bits in 1..=32 {
    for _ in 0..4 {
      x = rng.below(1 << bits) - (1 << (bits - 1))
      y = rng.below(1 << bits) - (1 << (bits - 1))
      points.push(Point { x: i32(x), y: i32(y) })
    }
  }

  edges = [i32.min_value(), 0, i32.max_value()]
  points + edges.flat_map(x => edges.map(y => Point { x, y }))
}

// A steep map refuses nearly every cell, so this adds those that it brings near the origin.
pub fn with_narrow_band(points: [Point], plan: Plan) -> List<Point> {
  back = plan.inverse()
  var all = copy points
  for to in points {
    all.push(back.move(to) catch _ { continue })
  }

  all
}
