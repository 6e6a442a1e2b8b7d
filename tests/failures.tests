// What's refused, and the words for it.

import ../rotations { BadGrid, BadMap, Matrix, OffCanvas, Overflow, Plan, Point, TooLarge }
import ./helpers { at, position }

test "a matrix with rounded entries gets a plan once it's normalized, unless it's flat" {
  expect Plan.of(Matrix { xx: 0.866, xy: -0.5, yx: 0.5, yy: 0.866 }.normalized()).max_error()
    == 1.0774
  expect Plan.of(Matrix { xx: 0.3, xy: 0.9, yx: 0.1, yy: 0.3 }.normalized()) fails :not_finite
}

test "a pivot or a target that's out of range is refused, and named" {
  bad = each(F64.nan(), F64.infinity(), -F64.infinity(), 2147483647.5, -2147483648.5, -2147483649.0)
  place = each(position(bad, 0.0), position(0.0, bad))
  expect Plan.rotation(30.0, pivot: place) fails :bad_pivot
  expect Plan.rotation(30.0, pivot: place, target: place) fails :bad_pivot
  expect Plan.rotation(30.0, target: place) fails :bad_target
  expect Plan.rotation(F64.nan(), pivot: place) fails :not_finite
  expect "{BadMap.bad_pivot}".starts_with("the pivot isn't finite, or is beyond the range")
  expect "{BadMap.bad_target}".starts_with("the target isn't finite, or is beyond the range")
}

test "a cell is refused for where it lands, and not for how far it is from the pivot" {
  half_turn = Plan.rotation(180.0, pivot: position(-0.5, -0.5))
  expect half_turn.move(at(-2147483648, -2147483648)) == at(2147483647, 2147483647)

  leftward = Plan.rotation(0.0, position(2147483647.0, 0.0), position(2147483646.0, 0.0))
  expect leftward.move(at(-2147483647, 0)) == at(-2147483648, 0)
  expect leftward.move(at(-2147483648, 0)) fails Overflow { .. }
  expect half_turn.max_error() == 0.0 and leftward.max_error() == 0.0
}

test "each failure says what went wrong" {
  expect "{BadMap.not_finite}" == "the angle or the matrix isn't finite"
  expect "{BadMap.changes_area(2.0)}" == "the matrix's determinant is 2, and not 1 or -1"
  expect "{BadMap.too_steep}".contains("too large for 32-bit coordinates")
  expect "{BadGrid.ragged}".contains("whole rows")
  expect "{BadGrid.out_of_range}".contains("beyond the range")

  overflow = Overflow { from: Point { x: 3, y: -4 } }
  too_large = TooLarge { width: 5, height: 7 }
  expect "{overflow}" == "the cell at (3, -4) would move out of range"
  expect "{too_large}" == "the moved grid would be 5 by 7, which exceeds max_area"

  off_canvas = OffCanvas { from: Point { x: 3, y: -4 }, to: Point { x: 5, y: 7 } }
  expect "{off_canvas}" == "the cell at (3, -4) would land outside the canvas, at (5, 7)"
}
