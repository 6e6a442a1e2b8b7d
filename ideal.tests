test "the ideal keeps every bit of a slight entry, and stays short without one" {
  expect ideal_of(Matrix { xx: 1.0, xy: 5e-324, yx: 0.0, yy: 1.0 }).x.per_y == Integer.from_int(1)
  expect ideal_of(Matrix.rotation(each(0.0, 30.0, 90.0))).unit.to_int() is not none
}
