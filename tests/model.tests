// Works out ideal positions exactly, and without the package's own arithmetic.

import big { Integer }
import ../rotations { Matrix, Plan, Point, Position }
import ./helpers { at, origin }

fn exactly(n: F64) -> Integer {
  (digits, exponent) = n.frexp()
  (Integer.from_float(digits.ldexp(53)) else panic("it's finite")).shl(exponent - 53 + 1200)
}

pub fn in_cells(gap: Integer) -> F64 {
  (gap.shr(2200).to_float() else panic("it's finite")).ldexp(-200)
}

// The place of `to`, less the ideal position of `from`. A cell is 2^2400 of these units.
pub fn exact_gaps(
  m: Matrix,
  from: Point,
  to: Point,
  pivot: Position,
  target: Position,
) -> (Integer, Integer) {
  x = exactly(F64(from.x)).sub(exactly(pivot.x))
  y = exactly(F64(from.y)).sub(exactly(pivot.y))
  ideal_x = exactly(target.x).shl(1200).add(exactly(m.xx).mul(x)).add(exactly(m.xy).mul(y))
  ideal_y = exactly(target.y).shl(1200).add(exactly(m.yx).mul(x)).add(exactly(m.yy).mul(y))
  (Integer.from_int(to.x).shl(2400).sub(ideal_x), Integer.from_int(to.y).shl(2400).sub(ideal_y))
}

pub fn miss(
  ideal: Matrix,
  from: Point,
  to: Point,
  pivot: Position = origin,
  target: Position = origin,
) -> F64 {
  (x, y) = exact_gaps(ideal, from, to, pivot, target)
  in_cells(x).hypot(in_cells(y))
}

// Checks that a plan is accurate and undone: each cell lands within the stated distance of its
// ideal position, and the inverse restores it, within a stated distance of its own.
pub fn check_rules(
  forth: Plan,
  ideal: Matrix,
  points: [Point],
  pivot: Position = origin,
  target: Position = origin,
) {
  back = forth.inverse()
  error = forth.max_error()
  expect back.inverse().matrix == forth.matrix and back.inverse().max_error() == error
  expect (forth.pivot, forth.target, back.pivot, back.target) == (pivot, target, target, pivot)
  for from in points {
    to = forth.move(from) catch _ {
      // Only a cell that might land outside the range may be refused.
      (x, y) = exact_gaps(ideal, from, at(0, 0), pivot, target)
      expect max(in_cells(x).abs(), in_cells(y).abs()) + error >= F64(1 << 31)
      continue
    }

    expect miss(ideal, from, to, pivot, target) <= error
    expect back.move(to) == from
    expect miss(back.matrix, to, from, pivot: target, target: pivot) <= back.max_error()
  }
}

pub fn textbook_rotation(degrees: F64) -> Matrix {
  radians = degrees.to_radians()
  Matrix { xx: radians.cos(), xy: -radians.sin(), yx: radians.sin(), yy: radians.cos() }
}

pub fn product(a: Matrix, b: Matrix) -> Matrix {
  Matrix {
    xx: a.xx * b.xx + a.xy * b.yx,
    xy: a.xx * b.xy + a.xy * b.yy,
    yx: a.yx * b.xx + a.yy * b.yx,
    yy: a.yx * b.xy + a.yy * b.yy,
  }
}
