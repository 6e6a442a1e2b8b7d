// The lemmas behind the claims in matrix.stet.

part of matrix

// With no error, a turn takes the neighbors of (0, 0) to the matrix's columns.
internal proof fn lands_on_a_column(
  matrix: Matrix,
  quarters: Int,
  distance: F64,
  from: Point,
  to: Point,
) {
  require matrix.is_turn(quarters), distance == 0.0, matrix.is_within(distance, from, to)

  claim if from == (Point { x: 1, y: 0 }) { F64(to.x) == matrix.xx and F64(to.y) == matrix.yx }
  claim if from == (Point { x: 0, y: 1 }) { F64(to.x) == matrix.xy and F64(to.y) == matrix.yy }

  x = ideal_coordinate(matrix.xx, matrix.xy, from, origin, 0.0) - to.x * (one() * one())
  y = ideal_coordinate(matrix.yx, matrix.yy, from, origin, 0.0) - to.y * (one() * one())
  both_are_zero(x, y)
  if from == (Point { x: 1, y: 0 }) or from == (Point { x: 0, y: 1 }) {
    lands_on_an_entry(matrix.xx, matrix.xy, from, to.x)
    lands_on_an_entry(matrix.yx, matrix.yy, from, to.y)
  }
}

proof fn lands_on_an_entry(per_x: F64, per_y: F64, from: Point, to: i32) {
  require from == (Point { x: 1, y: 0 }) or from == (Point { x: 0, y: 1 })
  require per_x == 0.0 or per_x.abs() == 1.0, per_y == 0.0 or per_y.abs() == 1.0
  require ideal_coordinate(per_x, per_y, from, origin, 0.0) == to * (one() * one())

  claim F64(to) == if from.x == 1 { per_x } else { per_y }

  entry = if from.x == 1 { per_x } else { per_y }
  known_values(0.0)
  known_values(entry)
  prove exact_value(entry) == to * one()
}

proof fn both_are_zero(x: Int, y: Int) {
  require x * x + y * y <= 0

  claim x == 0 and y == 0
}
