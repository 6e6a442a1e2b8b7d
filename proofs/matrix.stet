// The lemmas behind the claims in matrix.stet.

part of matrix

// A bound that was worked out in the ideal's units holds of the matrix and the stated distance.
internal proof fn bound_carries_over(
  matrix: Matrix,
  ideal: Ideal,
  squared: Int,
  distance: F64,
  from: Point,
  to: Point,
) {
  require matrix.is_exactly(ideal), covers(distance, squared)
  require ideal.is_near(from.stop(), to.stop(), squared)

  claim matrix.is_within(distance, from, to)

  unit = ideal.unit.value()
  x = ideal.x.per_x.value() * from.x + ideal.x.per_y.value() * from.y - unit * to.x
  y = ideal.y.per_x.value() * from.x + ideal.y.per_y.value() * from.y - unit * to.y
  exact_x = gap(matrix.xx, matrix.xy, from, to.x)
  exact_y = gap(matrix.yx, matrix.yy, from, to.y)
  prove exact_x * unit == x * one()
  prove exact_y * unit == y * one()
  rescaled(x, y, unit, exact_x, exact_y, one(), squared, exact_value(distance))
}

proof fn rescaled(
  x: Int,
  y: Int,
  unit: Int,
  new_x: Int,
  new_y: Int,
  new_unit: Int,
  squared: Int,
  distance: Int,
) {
  require unit > 0, new_x * unit == x * new_unit, new_y * unit == y * new_unit
  require (x * x + y * y) * precision <= squared * (unit * unit)
  require squared * (new_unit * new_unit) <= distance * distance * precision

  claim new_x * new_x + new_y * new_y <= distance * distance

  prove (new_x * unit) * (new_x * unit) == (x * new_unit) * (x * new_unit)
  prove (new_y * unit) * (new_y * unit) == (y * new_unit) * (y * new_unit)

  mul_monotonic((x * x + y * y) * precision, squared * (unit * unit), new_unit * new_unit)
  mul_monotonic(squared * (new_unit * new_unit), distance * distance * precision, unit * unit)
  prove (new_x * new_x + new_y * new_y) * (unit * unit) <= distance * distance * (unit * unit)
}
