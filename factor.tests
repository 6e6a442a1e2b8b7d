// The matrix that the steps would make if nothing were rounded.
fn product(steps: [Step]) -> Matrix {
  (xx, yx) = unrounded(steps, 1.0, 0.0)
  (xy, yy) = unrounded(steps, 0.0, 1.0)
  Matrix { xx, xy, yx, yy }
}

fn unrounded(steps: [Step], from_x: F64, from_y: F64) -> (F64, F64) {
  var x = from_x, y = from_y
  for step in steps {
    match step {
      :turn(quarters) => for _ in 0..quarters { (x, y) = (-y, x) }
      :mirror => x = -x
      :slide_rows(slope) => x += slope.float() * y
      :slide_columns(slope) => y += slope.float() * x
      :shift(_) => panic("a factoring leaves (0, 0) in place")
    }
  }

  (x, y)
}

fn are_close(a: Matrix, b: Matrix) -> Bool {
  [a.xx - b.xx, a.xy - b.xy, a.yx - b.yx, a.yy - b.yy].all(gap => gap.abs() < 1e-11)
}

test "all eight factorings of a rotation multiply out to it" {
  rotation = Matrix.rotation(each(10.0, 45.0, 100.0, -137.0))
  expect factorings(rotation).size == 8
  expect factorings(rotation).all(steps => are_close(product(steps), rotation))
}

test "a reflection begins with the mirror" {
  reflection = Matrix { xx: 0.6, xy: 0.8, yx: 0.8, yy: -0.6 }
  expect factorings(reflection).size == 8
  for steps in factorings(reflection) {
    expect steps[0] == :mirror and are_close(product(steps), reflection)
  }
}

test "a squeeze has a factoring, though its shears alone can't make it" {
  squeeze = Matrix { xx: 4.0, xy: 0.0, yx: 0.0, yy: 0.25 }
  expect factorings(squeeze).any(steps => are_close(product(steps), squeeze))
}

test "a shear or a turn can be a single step" {
  shear = Matrix { xx: 1.0, xy: -2.5, yx: 0.0, yy: 1.0 }
  expect factorings(shear).has([:slide_rows(Slope { whole: -2, fraction: -scale / 2 })])
  expect factorings(Matrix.rotation(-90.0)).has([:turn(3)])
  expect factorings(Matrix { xx: 6e-17, xy: -1.0, yx: 1.0, yy: 6e-17 }).has([:turn(1)])
}

test "a skewed matrix is also factored after whole shears" {
  skewed = Matrix { xx: 2.0, xy: 7.0, yx: 3.0, yy: 11.0 }
  whole = factorings(skewed).filter(steps => steps.all(step => step.max_rounding() == 0))
  expect whole.any(steps => product(steps) == skewed)
}
