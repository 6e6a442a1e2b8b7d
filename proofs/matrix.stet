// The lemmas behind the claims in matrix.stet.

part of matrix

// A bound that was worked out in the ideal's units holds of the matrix and the stated distance.
internal proof fn bound_carries_over(
  matrix: Matrix,
  pivot: Position,
  target: Position,
  ideal: Ideal,
  squared: Int,
  distance: F64,
  from: Point,
  to: Point,
) {
  require matrix.is_exactly(ideal, pivot.spot(), target.spot()), covers(distance, squared)
  require ideal.is_near(from.stop(), to.stop(), squared)

  claim matrix.is_within_about(pivot, target, distance, from, to)

  unit = ideal.unit.value()
  x = ideal.x.at(from.stop()) - unit * to.x
  y = ideal.y.at(from.stop()) - unit * to.y
  fine = one() * one()
  exact_x = ideal_coordinate(matrix.xx, matrix.xy, from, pivot, target.x) - to.x * fine
  exact_y = ideal_coordinate(matrix.yx, matrix.yy, from, pivot, target.y) - to.y * fine

  // These are the same two gaps, in different units.
  prove exact_x * unit == x * fine
  prove exact_y * unit == y * fine
  rescaled(x, y, unit, exact_x, exact_y, fine, squared, exact_value(distance) * one())
}

proof fn rescaled(
  x: Int,
  y: Int,
  unit: Int,
  new_x: Int,
  new_y: Int,
  new_unit: Int,
  squared: Int,
  distance: Int,
) {
  require unit > 0, new_x * unit == x * new_unit, new_y * unit == y * new_unit
  require (x * x + y * y) * precision <= squared * (unit * unit)
  require squared * (new_unit * new_unit) <= distance * distance * precision

  claim new_x * new_x + new_y * new_y <= distance * distance

  mul_monotonic((x * x + y * y) * precision, squared * (unit * unit), new_unit * new_unit)
  mul_monotonic(squared * (new_unit * new_unit), distance * distance * precision, unit * unit)
  prove (new_x * new_x + new_y * new_y) * (unit * unit) <= distance * distance * (unit * unit)
}

proof fn turn_values(matrix: Matrix, quarters: Int) {
  claim if matrix.is_turn(quarters) {
    cos = if quarters == 0 { one() } else if quarters == 2 { -one() } else { 0 }
    sin = if quarters == 1 { one() } else if quarters == 3 { -one() } else { 0 }
    exact_value(matrix.xx) == cos
      and exact_value(matrix.xy) == -sin
      and exact_value(matrix.yx) == sin
      and exact_value(matrix.yy) == cos
  }

  known_values(matrix.xx)  // cos
  known_values(matrix.xy)  // -sin
  known_values(matrix.yx)  // sin
  known_values(matrix.yy)  // cos
}

proof fn ideal_turns_too(matrix: Matrix, ideal: Ideal, quarters: Int) {
  require matrix.is_exactly(ideal, origin.spot(), origin.spot()), matrix.is_turn(quarters)

  claim ideal.is_turn(quarters)

  whole_ratios(matrix.xx, ideal.x.per_x, ideal.unit)
  whole_ratios(matrix.xy, ideal.x.per_y, ideal.unit)
  whole_ratios(matrix.yx, ideal.y.per_x, ideal.unit)
  whole_ratios(matrix.yy, ideal.y.per_y, ideal.unit)
}

proof fn whole_ratios(entry: F64, count: Integer, unit: Integer) {
  require is_ratio(entry, count, unit)

  claim if entry == 0.0 { count.value() == 0 }
  claim if entry == 1.0 { count.value() == unit.value() }
  claim if entry == -1.0 { count.value() == -unit.value() }

  known_values(entry)
}

// With no error, a turn takes the neighbors of (0, 0) to the matrix's columns.
internal proof fn lands_on_a_column(
  matrix: Matrix,
  quarters: Int,
  distance: F64,
  from: Point,
  to: Point,
) {
  require matrix.is_turn(quarters), distance == 0.0, matrix.is_within(distance, from, to)

  claim if from == (Point { x: 1, y: 0 }) { F64(to.x) == matrix.xx and F64(to.y) == matrix.yx }
  claim if from == (Point { x: 0, y: 1 }) { F64(to.x) == matrix.xy and F64(to.y) == matrix.yy }

  known_values(distance)
  turn_values(matrix, quarters)
  both_are_zero(
    ideal_coordinate(matrix.xx, matrix.xy, from, origin, 0.0) - to.x * (one() * one()),
    ideal_coordinate(matrix.yx, matrix.yy, from, origin, 0.0) - to.y * (one() * one()),
  )
}

proof fn both_are_zero(x: Int, y: Int) {
  require x * x + y * y <= 0

  claim x == 0 and y == 0
}
