// Positions that may lie between cells, as a pivot or a target does.

import big { Integer }
import ./exact { exact_value, exactly, known_values, one, places }
import ./steps { Point }

// Whole numbers are cells' centers, and (7.5, 7.5) is a corner where four cells meet.
pub data Position { x: F64, y: F64 }

pub const origin = Position { x: 0.0, y: 0.0 }

// A position in the units of exact.stet, so that working with it rounds nothing.
pub data Spot { x: Integer, y: Integer }

// Whether it's in the range of a Point, which it isn't if a coordinate is NaN.
internal fn Position.is_in_range(self) -> Bool {
  claim result == (-2147483648.0 <= @x <= 2147483647.0 and -2147483648.0 <= @y <= 2147483647.0)

  (least, most) = (F64(i32.min_value()), F64(i32.max_value()))
  least <= @x <= most and least <= @y <= most
}

// This leaves out -0.0, so that a plan gives back the very floats that it was given.
internal fn Position.is_origin(self) -> Bool {
  claim result == identical(self, origin)

  @x.bits() == 0 and @y.bits() == 0
}

internal fn Position.spot(self) -> Spot {
  claim result.x.value() == exact_value(@x) and result.y.value() == exact_value(@y)

  Spot { x: exactly(@x), y: exactly(@y) }
}

// Rounds a position that's in range down to a cell, and also returns the fractions that are left.
// Floats can't always hold those, as for -1e-300.
internal fn Position.split(self) -> (Point, Spot) {
  claim result.0.x * one() + result.1.x.value() == exact_value(@x)
    and 0 <= result.1.x.value() < one()
  claim result.0.y * one() + result.1.y.value() == exact_value(@y)
    and 0 <= result.1.y.value() < one()

  (x, rest_x) = split(@x)
  (y, rest_y) = split(@y)
  (Point { x, y }, Spot { x: rest_x, y: rest_y })
}

fn split(coordinate: F64) -> (i32, Integer) {
  claim result.0 * one() + result.1.value() == exact_value(coordinate)
  claim 0 <= result.1.value() < one()

  exact = exactly(coordinate)
  whole = exact.shr(places)
  (i32(whole.to_int() else panic("it's in range")), exact.sub(whole.shl(places)))
}

pub fn Spot.is_zero(self) -> Bool { @x.is_zero() and @y.is_zero() }

pub proof fn origin_has_no_parts() {
  claim origin.split().0 == Point { x: 0, y: 0 } and origin.split().1.is_zero()

  known_values(0.0)
}
