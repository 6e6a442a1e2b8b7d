// The lemmas behind the claims in matrix.stet.

part of matrix

// A bound that was worked out in the ideal's units holds of the matrix and the stated distance.
internal proof fn bound_carries_over(
  matrix: Matrix,
  pivot: Position,
  target: Position,
  ideal: Ideal,
  squared: Int,
  distance: F64,
  from: Point,
  to: Point,
) {
  require matrix.is_exactly(ideal, pivot.spot(), target.spot()), covers(distance, squared)
  require ideal.is_near(from.stop(), to.stop(), squared)

  claim matrix.is_within_about(pivot, target, distance, from, to)

  unit = ideal.unit.value()
  x = ideal.x.at(from.stop()) - unit * to.x
  y = ideal.y.at(from.stop()) - unit * to.y
  fine = one() * one()
  exact_x = ideal_coordinate(matrix.xx, matrix.xy, from, pivot, target.x) - to.x * fine
  exact_y = ideal_coordinate(matrix.yx, matrix.yy, from, pivot, target.y) - to.y * fine

  // These are the same two gaps, in different units.
  prove exact_x * unit == x * fine
  prove exact_y * unit == y * fine
  rescaled(x, y, unit, exact_x, exact_y, fine, squared, exact_value(distance) * one())
}

proof fn rescaled(
  x: Int,
  y: Int,
  unit: Int,
  new_x: Int,
  new_y: Int,
  new_unit: Int,
  squared: Int,
  distance: Int,
) {
  require unit > 0, new_x * unit == x * new_unit, new_y * unit == y * new_unit
  require (x * x + y * y) * precision <= squared * (unit * unit)
  require squared * (new_unit * new_unit) <= distance * distance * precision

  claim new_x * new_x + new_y * new_y <= distance * distance

  mul_monotonic((x * x + y * y) * precision, squared * (unit * unit), new_unit * new_unit)
  mul_monotonic(squared * (new_unit * new_unit), distance * distance * precision, unit * unit)
  prove (new_x * new_x + new_y * new_y) * (unit * unit) <= distance * distance * (unit * unit)
}

proof fn ideal_turns_too(matrix: Matrix, ideal: Ideal, quarters: Int) {
  require matrix.is_exactly(ideal, origin.spot(), origin.spot()), matrix.is_turn(quarters)

  claim ideal.is_turn(quarters)

  whole_ratios(matrix.xx, ideal.x.per_x, ideal.unit)
  whole_ratios(matrix.xy, ideal.x.per_y, ideal.unit)
  whole_ratios(matrix.yx, ideal.y.per_x, ideal.unit)
  whole_ratios(matrix.yy, ideal.y.per_y, ideal.unit)
}

proof fn whole_ratios(entry: F64, count: Integer, unit: Integer) {
  require is_ratio(entry, count, unit)

  claim if entry == 0.0 { count.value() == 0 }
  claim if entry == 1.0 { count.value() == unit.value() }
  claim if entry == -1.0 { count.value() == -unit.value() }

  known_values(entry)
}

// With no error, a turn takes the neighbors of (0, 0) to the matrix's columns.
internal proof fn lands_on_a_column(
  matrix: Matrix,
  quarters: Int,
  distance: F64,
  from: Point,
  to: Point,
) {
  require matrix.is_turn(quarters), distance == 0.0, matrix.is_within(distance, from, to)

  claim if from == (Point { x: 1, y: 0 }) { F64(to.x) == matrix.xx and F64(to.y) == matrix.yx }
  claim if from == (Point { x: 0, y: 1 }) { F64(to.x) == matrix.xy and F64(to.y) == matrix.yy }

  x = ideal_coordinate(matrix.xx, matrix.xy, from, origin, 0.0) - to.x * (one() * one())
  y = ideal_coordinate(matrix.yx, matrix.yy, from, origin, 0.0) - to.y * (one() * one())
  both_are_zero(x, y)
  if from == (Point { x: 1, y: 0 }) or from == (Point { x: 0, y: 1 }) {
    lands_on_an_entry(matrix.xx, matrix.xy, from, to.x)
    lands_on_an_entry(matrix.yx, matrix.yy, from, to.y)
  }
}

proof fn lands_on_an_entry(per_x: F64, per_y: F64, from: Point, to: i32) {
  require from == (Point { x: 1, y: 0 }) or from == (Point { x: 0, y: 1 })
  require per_x == 0.0 or per_x.abs() == 1.0, per_y == 0.0 or per_y.abs() == 1.0
  require ideal_coordinate(per_x, per_y, from, origin, 0.0) == to * (one() * one())

  claim F64(to) == if from.x == 1 { per_x } else { per_y }

  entry = if from.x == 1 { per_x } else { per_y }
  known_values(0.0)
  known_values(entry)
  prove exact_value(entry) == to * one()
}

proof fn both_are_zero(x: Int, y: Int) {
  require x * x + y * y <= 0

  claim x == 0 and y == 0
}

proof fn ratio_is_kept(
  entry: F64,
  count: Integer,
  unit: Integer,
  new_count: Integer,
  new_unit: Integer,
  times: Int,
) {
  require is_ratio(entry, count, unit)
  require new_count.value() == count.value() * times, new_unit.value() == unit.value() * times

  claim is_ratio(entry, new_count, new_unit)
}
