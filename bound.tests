const one_half = Slope { whole: 0, fraction: scale / 2 }

// The map that takes (x, y) to (xx * x + xy * y, yx * x + yy * y) / 4.
fn in_quarters(xx: Int, xy: Int, yx: Int, yy: Int) -> Ideal {
  Ideal { x: form(xx, xy), y: form(yx, yy), unit: Integer.from_int(4) }
}

fn form(per_x: Int, per_y: Int) -> Form {
  Form {
    per_x: Integer.from_int(per_x),
    per_y: Integer.from_int(per_y),
    offset: Integer.from_int(0),
  }
}

test "turns, the mirror and whole shears have no error" {
  expect squared_error([], in_quarters(4, 0, 0, 4)).is_zero()
  expect squared_error([:turn(1)], in_quarters(0, -4, 4, 0)).is_zero()
  expect squared_error([:mirror, :turn(3)], in_quarters(0, 4, 4, 0)).is_zero()
  expect squared_error([:slide_rows(Slope { whole: 3, fraction: 0 })], in_quarters(4, 12, 0, 4))
    .is_zero()
}

test "one rounded shear is off by at most half a cell" {
  expect squared_error([:slide_rows(one_half)], in_quarters(4, 2, 0, 4)).to_int() == precision / 4
}

test "a later shear carries an earlier one's rounding along" {
  // At worst the cell is off by (1/2, 1/4) + (0, 1/2), whose square is 13/16.
  squared =
    squared_error([:slide_rows(one_half), :slide_columns(one_half)], in_quarters(4, 2, 2, 5))
  expect squared.to_int() == precision / 16 * 13
}

test "steps that make a different map are judged at the edge of the range" {
  // A quarter of 2^31 is 2^29.
  expect squared_error([], in_quarters(4, 1, 0, 4)) == Integer.from_int(precision).shl(58)
}

test "a shift is an error of its own length, unless it's taken back" {
  shift = Step.shift(Stop { x: 3, y: -4 })
  expect squared_error([shift], in_quarters(4, 0, 0, 4)) == Integer.from_int(precision).mul_int(25)
  expect squared_error([shift, :turn(1), :shift(Stop { x: -4, y: -3 })], in_quarters(0, -4, 4, 0))
    .is_zero()
}

test "an offset adds to a shear's rounding" {
  slope = Slope { ..one_half, offset: each(1, -1) * scale / 4 }
  expect squared_error([:slide_rows(slope)], in_quarters(4, 2, 0, 4)).to_int() == precision / 16 * 9
  expect squared_error([:slide_columns(slope)], in_quarters(4, 0, 2, 4)).to_int()
    == precision / 16 * 9
}
