// The lemmas behind the claims in ideal.stet.

part of ideal

// A bound that was worked out in the ideal's units holds of the matrix and the stated distance.
pub proof fn bound_carries_over(
  matrix: Matrix,
  pivot: Position,
  target: Position,
  ideal: Ideal,
  squared: Int,
  distance: F64,
  from: Point,
  to: Point,
) {
  require is_exactly(ideal, matrix, pivot.spot(), target.spot()), covers(distance, squared)
  require ideal.is_near(from.stop(), to.stop(), squared)

  claim matrix.is_within_about(pivot, target, distance, from, to)

  unit = ideal.unit.value()
  x = ideal.x.at(from.stop()) - unit * to.x
  y = ideal.y.at(from.stop()) - unit * to.y
  fine = one() * one()
  exact_x = ideal_coordinate(matrix.xx, matrix.xy, from, pivot, target.x) - to.x * fine
  exact_y = ideal_coordinate(matrix.yx, matrix.yy, from, pivot, target.y) - to.y * fine

  // These are the same two gaps, in different units.
  prove exact_x * unit == x * fine
  prove exact_y * unit == y * fine
  rescaled(x, y, unit, exact_x, exact_y, fine, squared, exact_value(distance) * one())
}

proof fn rescaled(
  x: Int,
  y: Int,
  unit: Int,
  new_x: Int,
  new_y: Int,
  new_unit: Int,
  squared: Int,
  distance: Int,
) {
  require unit > 0, new_x * unit == x * new_unit, new_y * unit == y * new_unit
  require (x * x + y * y) * precision <= squared * (unit * unit)
  require squared * (new_unit * new_unit) <= distance * distance * precision

  claim new_x * new_x + new_y * new_y <= distance * distance

  mul_monotonic((x * x + y * y) * precision, squared * (unit * unit), new_unit * new_unit)
  mul_monotonic(squared * (new_unit * new_unit), distance * distance * precision, unit * unit)
  prove (new_x * new_x + new_y * new_y) * (unit * unit) <= distance * distance * (unit * unit)
}

proof fn ideal_turns_too(matrix: Matrix, ideal: Ideal, quarters: Int) {
  require is_exactly(ideal, matrix, origin.spot(), origin.spot()), matrix.is_turn(quarters)

  claim ideal.is_turn(quarters)

  whole_ratios(matrix.xx, ideal.x.per_x, ideal.unit)
  whole_ratios(matrix.xy, ideal.x.per_y, ideal.unit)
  whole_ratios(matrix.yx, ideal.y.per_x, ideal.unit)
  whole_ratios(matrix.yy, ideal.y.per_y, ideal.unit)
}

proof fn whole_ratios(entry: F64, count: Integer, unit: Integer) {
  require is_ratio(entry, count, unit)

  claim if entry == 0.0 { count.value() == 0 }
  claim if entry == 1.0 { count.value() == unit.value() }
  claim if entry == -1.0 { count.value() == -unit.value() }

  known_values(entry)
}

proof fn ratio_is_kept(
  entry: F64,
  count: Integer,
  unit: Integer,
  new_count: Integer,
  new_unit: Integer,
  times: Int,
) {
  require is_ratio(entry, count, unit)
  require new_count.value() == count.value() * times, new_unit.value() == unit.value() * times

  claim is_ratio(entry, new_count, new_unit)
}
