// Writes a matrix, a pivot and a target as whole numbers with nothing rounded. That's the Ideal
// that bound.stet measures steps against.

part proofs/ideal

import big { Integer, power }
import ./bound { Form, Ideal, precision }
import ./distance { covers }
import ./exact { Binary, exact_value, known_values, one, places, powers_add }
import ./matrix { Matrix, ideal_coordinate }
import ./position { Position, Spot, origin }
import ./steps { Point }

// The map about (0, 0).
pub fn ideal_of(matrix: Matrix) -> Ideal {
  claim is_exactly(result, matrix, origin.spot(), origin.spot())
  claim every quarters in 0..4 {
    if matrix.is_turn(quarters) { result.is_turn(quarters) }
  } by {
    ideal_turns_too(matrix, result, quarters)
  }

  (xx, xy, yx, yy) =
    (Binary.of(matrix.xx), Binary.of(matrix.xy), Binary.of(matrix.yx), Binary.of(matrix.yy))
  unit = Binary.of(1.0)
  shift = min(min(min(xx.shift, xy.shift), min(yx.shift, yy.shift)), unit.shift)
  proof known_values(1.0)
  Ideal { x: form(xx, xy, shift), y: form(yx, yy, shift), unit: unit.in_units(shift) }
}

fn form(per_x: Binary, per_y: Binary, shift: Size) -> Form {
  proved require shift <= per_x.shift and shift <= per_y.shift

  Form { per_x: per_x.in_units(shift), per_y: per_y.in_units(shift), offset: Integer.from_int(0) }
}

// The map about a pivot, which it takes to the target.
pub fn ideal_about(matrix: Matrix, pivot: Spot, target: Spot) -> Ideal {
  claim is_exactly(result, matrix, pivot, target)
  claim if pivot.is_zero() and target.is_zero() { result == ideal_of(matrix) }

  ideal = ideal_of(matrix)
  if pivot.is_zero() and target.is_zero() { return ideal }
  x = offset_for(ideal.x, ideal.unit, pivot, target.x)
  y = offset_for(ideal.y, ideal.unit, pivot, target.y)

  // The unit only gets as much finer as these offsets need, which keeps the arithmetic short.
  finer = max(places_in(x), places_in(y))
  about = Ideal {
    x: with_offset(ideal.x, x, finer),
    y: with_offset(ideal.y, y, finer),
    unit: ideal.unit.shl(finer),
  }

  // Each entry and the unit grew by the same factor.
  proof {
    ratio_is_kept(matrix.xx, ideal.x.per_x, ideal.unit, about.x.per_x, about.unit, power(2, finer))
    ratio_is_kept(matrix.xy, ideal.x.per_y, ideal.unit, about.x.per_y, about.unit, power(2, finer))
    ratio_is_kept(matrix.yx, ideal.y.per_x, ideal.unit, about.y.per_x, about.unit, power(2, finer))
    ratio_is_kept(matrix.yy, ideal.y.per_y, ideal.unit, about.y.per_y, about.unit, power(2, finer))
  }

  about
}

// The offset by which a form would take the pivot to the target, times one().
fn offset_for(form: Form, unit: Integer, pivot: Spot, target: Integer) -> Integer {
  claim result.value()
    == unit.value() * target.value()
      - form.per_x.value() * pivot.x.value()
      - form.per_y.value() * pivot.y.value()

  unit.mul(target).sub(form.per_x.mul(pivot.x)).sub(form.per_y.mul(pivot.y))
}

type Places = Int where 0 <= it <= places

// How many binary places it takes to write this many units of 2^-1074.
fn places_in(count: Integer) -> Places {
  zeros = count.magnitude.trailing_zeros() else return 0
  places - min(zeros, places)
}

fn with_offset(form: Form, count: Integer, finer: Places) -> Form {
  claim result.per_x.value() == form.per_x.value() * power(2, finer)
  claim result.per_y.value() == form.per_y.value() * power(2, finer)
  claim result.offset.value() * one() == count.value() * power(2, finer)

  proof powers_add(places - finer, finer)
  offset = count.shr(places - finer)
  if offset.shl(places - finer).compare(count) != 0 { panic("only zeros are dropped") }
  Form { per_x: form.per_x.shl(finer), per_y: form.per_y.shl(finer), offset }
}

// Whether each of the ideal's fractions is equal to the float that it stands for, and its offsets
// take the pivot to the target.
pub spec fn is_exactly(ideal: Ideal, matrix: Matrix, pivot: Spot, target: Spot) -> Bool {
  Ideal { x, y, unit } = ideal
  is_ratio(matrix.xx, x.per_x, unit)
    and is_ratio(matrix.xy, x.per_y, unit)
    and takes(x, pivot, target.x, unit)
    and is_ratio(matrix.yx, y.per_x, unit)
    and is_ratio(matrix.yy, y.per_y, unit)
    and takes(y, pivot, target.y, unit)
}

spec fn takes(form: Form, pivot: Spot, target: Integer, unit: Integer) -> Bool {
  form.per_x.value() * pivot.x.value()
      + form.per_y.value() * pivot.y.value()
      + form.offset.value() * one()
    == target.value() * unit.value()
}

spec fn is_ratio(entry: F64, count: Integer, unit: Integer) -> Bool {
  exact_value(entry) * unit.value() == count.value() * one()
}
