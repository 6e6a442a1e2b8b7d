// The linear maps that plans approximate.

import ./exact { exact_value, exactly, known_values, negation_is_exact, one }
import ./position { Position, origin }
import ./steps { Point }

// Takes (x, y) to (xx * x + xy * y, yx * x + yy * y).
pub data Matrix { xx: F64, xy: F64, yx: F64, yy: F64 }

// Why there's no plan.
pub type BadMap =
  | not_finite
  | changes_area(F64)  // This holds the determinant.
  | too_steep          // It takes a neighbor of (0, 0) out of the range of a Point.
  | bad_pivot          // A coordinate isn't finite, or is out of the range of a Point.
  | bad_target         // The same for the target.

BadMap is Shown {
  fn text(self) -> Text {
    match self {
      :not_finite => "the angle or the matrix isn't finite"
      :changes_area(determinant) => "the matrix's determinant is {determinant}, and not 1 or -1"
      :too_steep => "the matrix has an entry that's too large for 32-bit coordinates"
      :bad_pivot => "the pivot isn't finite, or is beyond the range of 32-bit coordinates"
      :bad_target => "the target isn't finite, or is beyond the range of 32-bit coordinates"
    }
  }
}

// Turns the x axis toward the y axis. Every multiple of 90 degrees is exact.
pub fn Matrix.rotation(degrees: F64) -> Matrix {
  claim every quarters in 0..4 {
    if is_turn_by(degrees, quarters) { result.is_turn(quarters) }
  }

  // These two reductions lose nothing. Taking a negative angle modulo 360 would round it.
  angle = degrees.abs().floor_mod(360.0)
  quarters = (angle / 90.0).round()
  rest = radians(angle - quarters * 90.0)

  prove every n in 0..4 {
    if angle == F64(90 * n) { quarters == F64(n) and rest == 0.0 }
  } by {
    cases n
  }

  var cos = rest.cos(), sin = rest.sin()
  for quarter in 0..4 {
    invariant every n in 0..4 {
      if angle == F64(90 * n) {
        Matrix { xx: cos, xy: -sin, yx: sin, yy: cos }.is_turn(min(quarter, n))
      }
    }

    if F64(quarter) < quarters { (cos, sin) = (-sin, cos) }
  }

  if degrees < 0.0 { sin = -sin }
  Matrix { xx: cos, xy: -sin, yx: sin, yy: cos }
}

// The slightest angles would underflow to 0, and so pass for exact. They get the least float.
fn radians(degrees: F64) -> F64 {
  rounded = degrees.to_radians()
  if rounded == 0.0 and degrees != 0.0 { rounded.nextafter(degrees) } else { rounded }
}

// The factor by which it scales areas, which is negative for a reflection. It isn't finite if the
// product of two opposite entries overflows.
pub fn Matrix.determinant(self) -> F64 {
  // The products may nearly cancel, so this puts back what rounding took from the second.
  cross = @xy * @yx
  @xx.mul_add(@yy, -cross) - @xy.mul_add(@yx, -cross)
}

// Scales the matrix evenly so that it preserves area, as one with rounded entries such as 0.866
// doesn't quite. If the determinant is 0, the result isn't finite. It's taken for 0 if it's no more
// than 1e-15 of the size of its two products, unless the matrix is accepted as it stands.
pub fn Matrix.normalized(self) -> Matrix {
  // A power of 2 first brings the determinant's larger product near 1, where a float can hold it.
  larger = max(@xx.abs().sqrt() * @yy.abs().sqrt(), @xy.abs().sqrt() * @yx.abs().sqrt())
  (_, exponent) = larger.frexp()
  moderate = @mapped(entry => entry.ldexp(-exponent))
  area = moderate.determinant().abs()
  is_noise = area <= 1e-15 * moderate.size_of_products() and @problem() is not none
  size = if is_noise { 0.0 } else { area.sqrt() }
  moderate.mapped(entry => entry / size)
}

// The noise that rounded entries leave in the determinant is in proportion to this.
fn Matrix.size_of_products(self) -> F64 { (@xx * @yy).abs() + (@xy * @yx).abs() }

fn Matrix.mapped(self, change: fn(F64) -> F64) -> Matrix {
  Matrix { xx: change(@xx), xy: change(@xy), yx: change(@yx), yy: change(@yy) }
}

internal fn Matrix.problem(self) -> BadMap? {
  claim every quarters in 0..4 {
    if @is_turn(quarters) { result is none }
  }

  if not @is_finite() { return :not_finite }
  if @entries().any(entry => entry.abs() > F64(i32.max_value())) { return :too_steep }

  // Only the noise of floats is let through. Shears keep area exactly, so any more would grow into
  // whole cells of error far from the origin. The cap keeps out large, nearly singular matrices.
  noise = min(1e-12 * @size_of_products(), 0.01)
  determinant = @determinant()
  if (determinant.abs() - 1.0).abs() > noise { return :changes_area(determinant) }
  none
}

// The inverse of a matrix that preserves area, which takes no rounding to work out.
internal fn Matrix.inverse(self) -> Matrix {
  proved require @is_finite()

  claim result.is_finite() and result.undoes(self)
  claim every quarters in 0..4 {
    if @is_turn(quarters) { result.is_turn((4 - quarters) % 4) }
  }

  // Each entry is either copied or negated.
  proof {
    negation_is_exact(@xx)
    negation_is_exact(@xy)
    negation_is_exact(@yx)
    negation_is_exact(@yy)
  }

  is_reflection = exactly(@xx).mul(exactly(@yy)).compare(exactly(@xy).mul(exactly(@yx))) < 0
  if is_reflection {
    Matrix { xx: -@yy, xy: @xy, yx: @yx, yy: -@xx }
  } else {
    Matrix { xx: @yy, xy: -@xy, yx: -@yx, yy: @xx }
  }
}

// How far a rotation's entries may be off, since a caller's matrix may be a product of many others.
pub const rotation_noise = 1e-13

// Whether a matrix that preserves area is a rotation.
internal fn Matrix.is_rotation(self) -> Bool {
  (@xx - @yy).abs() <= rotation_noise and (@xy + @yx).abs() <= rotation_noise
}

// What's left for other steps to do if a quarter turn follows them.
internal fn Matrix.before_quarter(self) -> Matrix {
  Matrix { xx: @yx, xy: @yy, yx: -@xx, yy: -@xy }
}

internal fn Matrix.is_whole(self) -> Bool {
  claim every quarters in 0..4 {
    if @is_turn(quarters) { result }
  }

  is_whole(@xx) and is_whole(@xy) and is_whole(@yx) and is_whole(@yy)
}

fn is_whole(entry: F64) -> Bool {
  claim if entry == 0.0 or entry == 1.0 or entry == -1.0 { result }

  entry == entry.round()
}

internal fn Matrix.is_finite(self) -> Bool {
  claim result == (@xx.is_finite() and @xy.is_finite() and @yx.is_finite() and @yy.is_finite())

  @entries().all(entry => entry.is_finite())
}

fn Matrix.entries(self) -> [F64; 4] { [@xx, @xy, @yx, @yy] }

// Whether the angle comes to 0, 1, 2 or 3 quarters once its whole turns are taken away.
pub spec fn is_turn_by(degrees: F64, quarters: Int) -> Bool {
  rest = degrees.abs().floor_mod(360.0)
  match quarters {
    0 => rest == 0.0
    1 => rest == if degrees < 0.0 { 270.0 } else { 90.0 }
    2 => rest == 180.0
    3 => rest == if degrees < 0.0 { 90.0 } else { 270.0 }
    else => false
  }
}

// Whether this is exactly the rotation by 0, 1, 2 or 3 quarters.
pub spec fn Matrix.is_turn(self, quarters: Int) -> Bool {
  match quarters {
    0 => @xx == 1.0 and @xy == 0.0 and @yx == 0.0 and @yy == 1.0
    1 => @xx == 0.0 and @xy == -1.0 and @yx == 1.0 and @yy == 0.0
    2 => @xx == -1.0 and @xy == 0.0 and @yx == 0.0 and @yy == -1.0
    3 => @xx == 0.0 and @xy == 1.0 and @yx == -1.0 and @yy == 0.0
    else => false
  }
}

// Whether `to` is within this distance of where the matrix would put `from`, with nothing rounded.
pub spec fn Matrix.is_within(self, distance: F64, from: Point, to: Point) -> Bool {
  @is_within_about(origin, origin, distance, from, to)
}

// Whether `to` is within this distance of target + matrix * (from - pivot), with nothing rounded.
pub spec fn Matrix.is_within_about(
  self,
  pivot: Position,
  target: Position,
  distance: F64,
  from: Point,
  to: Point,
) -> Bool {
  x = ideal_coordinate(@xx, @xy, from, pivot, target.x) - to.x * (one() * one())
  y = ideal_coordinate(@yx, @yy, from, pivot, target.y) - to.y * (one() * one())
  x * x + y * y <= exact_value(distance) * exact_value(distance) * (one() * one())
}

// This multiplies floats, so a cell is one() * one() of its units.
pub spec fn ideal_coordinate(
  per_x: F64,
  per_y: F64,
  from: Point,
  pivot: Position,
  target: F64,
) -> Int {
  exact_value(target) * one()
    + exact_value(per_x) * (from.x * one() - exact_value(pivot.x))
    + exact_value(per_y) * (from.y * one() - exact_value(pivot.y))
}

// Whether this matrix times the other is the identity, scaled by just as much as the other scales
// areas. So it's the exact inverse if the other's determinant is exactly 1 or -1.
pub spec fn Matrix.undoes(self, other: Matrix) -> Bool {
  area = (product(other.xx, other.yy) - product(other.xy, other.yx)).abs()
  product(@xx, other.xx) + product(@xy, other.yx) == area
    and product(@xx, other.xy) + product(@xy, other.yy) == 0
    and product(@yx, other.xx) + product(@yy, other.yx) == 0
    and product(@yx, other.xy) + product(@yy, other.yy) == area
}

spec fn product(a: F64, b: F64) -> Int { exact_value(a) * exact_value(b) }
