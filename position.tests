test "a position is split into the cell below it and two fractions" {
  fractions = Position { x: 0.25, y: 0.875 }.spot()
  expect Position { x: 3.25, y: -40.125 }.split()
    == Parts { cell: Point { x: 3, y: -41 }, fractions }

  Parts { cell, fractions: rest } = Position { x: -2147483648.0, y: 2147483647.0 }.split()
  expect cell == Point { x: i32.min_value(), y: i32.max_value() } and rest.is_zero()
}

test "a fraction keeps the bits that a float would lose" {
  Parts { cell, fractions: rest } = Position { x: -5e-324, y: -0.0 }.split()
  expect cell == Point { x: -1, y: 0 }
  expect rest == Spot { x: exactly(1.0).sub_int(1), y: exactly(0.0) }
}
