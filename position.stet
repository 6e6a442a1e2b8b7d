// Positions that may lie between cells, as a pivot or a target does.

import big { Integer }
import ./exact { exact_value, exactly, known_values, one, places }
import ./steps { Point }

// Whole numbers are cells' centers, and (7.5, 7.5) is a corner where four cells meet.
pub data Position { x: F64, y: F64 }

pub const origin = Position { x: 0.0, y: 0.0 }
pub const origin_cell = Point { x: 0, y: 0 }

// A position in the units of exact.stet, so that working with it rounds nothing.
pub data Spot { x: Integer, y: Integer }

// Whether it's in the range of a Point, which it isn't if a coordinate is NaN.
internal fn Position.is_in_range(self) -> Bool {
  claim result == (-2147483648.0 <= @x <= 2147483647.0 and -2147483648.0 <= @y <= 2147483647.0)

  (least, most) = (F64(i32.min_value()), F64(i32.max_value()))
  least <= @x <= most and least <= @y <= most
}

internal fn Position.spot(self) -> Spot {
  claim result.x.value() == exact_value(@x) and result.y.value() == exact_value(@y)

  Spot { x: exactly(@x), y: exactly(@y) }
}

// A position as the cell that it rounds down to, and the fractions that are left. Floats can't
// always hold those, as for -1e-300.
pub data Parts { cell: Point, fractions: Spot }

internal fn Position.split(self) -> Parts {
  claim @has_parts(result)

  (x, rest_x) = split(@x)
  (y, rest_y) = split(@y)
  Parts { cell: Point { x, y }, fractions: Spot { x: rest_x, y: rest_y } }
}

fn split(coordinate: F64) -> (i32, Integer) {
  claim is_split(coordinate, result.0, result.1)

  exact = exactly(coordinate)
  whole = exact.shr(places)
  (i32(whole.to_int() else panic("it's in range")), exact.sub(whole.shl(places)))
}

pub fn Spot.is_zero(self) -> Bool { @x.is_zero() and @y.is_zero() }

internal spec fn Position.is_origin(self) -> Bool { identical(self, origin) }

internal spec fn Position.has_parts(self, parts: Parts) -> Bool {
  is_split(@x, parts.cell.x, parts.fractions.x) and is_split(@y, parts.cell.y, parts.fractions.y)
}

spec fn is_split(coordinate: F64, whole: Int, rest: Integer) -> Bool {
  whole * one() + rest.value() == exact_value(coordinate) and 0 <= rest.value() < one()
}

// Whether this is exactly the other position plus a whole amount.
internal spec fn Position.is_moved(self, other: Position, x: Int, y: Int) -> Bool {
  exact_value(@x) == exact_value(other.x) + x * one()
    and exact_value(@y) == exact_value(other.y) + y * one()
}

pub proof fn origin_has_no_parts() {
  claim origin.has_parts(origin.split())
  claim origin.split().cell == Point { x: 0, y: 0 } and origin.split().fractions.is_zero()

  known_values(0.0)
}

pub proof fn has_only_fractions(position: Position, parts: Parts) {
  require position.has_parts(parts), parts.cell == origin_cell

  claim position.spot() == parts.fractions

  position.spot().x.equals_by_value(parts.fractions.x)
  position.spot().y.equals_by_value(parts.fractions.y)
}

pub proof fn keeps_fractions(
  before: Position,
  a: Parts,
  after: Position,
  b: Parts,
  x: Int,
  y: Int,
) {
  require before.has_parts(a), after.has_parts(b), after.is_moved(before, x, y)

  claim b.cell.x == a.cell.x + x and b.cell.y == a.cell.y + y and b.fractions == a.fractions

  same_rest(a.cell.x + x, a.fractions.x, b.cell.x, b.fractions.x, one())
  same_rest(a.cell.y + y, a.fractions.y, b.cell.y, b.fractions.y, one())
}

proof fn same_rest(whole: Int, rest: Integer, other_whole: Int, other_rest: Integer, unit: Int) {
  require whole * unit + rest.value() == other_whole * unit + other_rest.value()
  require 0 <= rest.value() < unit, 0 <= other_rest.value() < unit

  claim whole == other_whole and rest == other_rest

  rest.equals_by_value(other_rest)
}
