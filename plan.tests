import ./tests/helpers { at }

pub fn plan_of(xx: F64, xy: F64, yx: F64, yy: F64) -> Plan { Plan.of(Matrix { xx, xy, yx, yy }) }

// The plan that these steps would make, whether or not they'd be chosen.
pub fn plan_with(
  steps: [Step],
  matrix: Matrix,
  pivot: Position = origin,
  target: Position = origin,
) -> Plan {
  measured(matrix, steps, pivot, target)
}

// Quarter turns and other matrices of whole numbers.

test "a quarter turn is one step, with no error" {
  expect "{Plan.rotation(0.0)}" == "stay in place"
  expect "{Plan.rotation(-90.0)}" == "turn 270 degrees"
  plan = Plan.rotation(90.0 * F64(each(-9..10)))
  expect plan.max_error() == 0.0 and plan.inverse().max_error() == 0.0
}

test "a quarter turn moves each cell to its exact place" (x: i32, y: i32) {
  if x == i32.min_value() or y == i32.min_value() {
    expect Plan.rotation(180.0).move(at(x, y)) fails Overflow { .. }
    return
  }

  expect Plan.rotation(90.0).move(at(x, y)) == at(-y, x)
  expect Plan.rotation(180.0).move(at(x, y)) == at(-x, -y)
  expect Plan.rotation(270.0).move(at(x, y)) == at(y, -x)
}

test "a reflection across an axis or a diagonal is exact" {
  swap = plan_of(0.0, 1.0, 1.0, 0.0)
  expect swap.max_error() == 0.0 and swap.move(at(2, 7)) == at(7, 2)
  flip = plan_of(1.0, 0.0, 0.0, -1.0)
  expect flip.max_error() == 0.0 and flip.move(at(2, 7)) == at(2, -7)
}

test "a matrix of whole numbers is exact" (slopes: [i8; 4], is_mirrored: Bool) {
  var xx = if is_mirrored { -1 } else { 1 }, xy = 0, yx = 0, yy = 1
  for slope in slopes {
    (xx, xy, yx, yy) = (yx + slope * xx, yy + slope * xy, -xx, -xy)
  }

  plan = plan_of(F64(xx), F64(xy), F64(yx), F64(yy))
  expect plan.max_error() == 0.0 and plan.inverse().max_error() == 0.0
  expect plan.move(at(3, -2)) == at(i32(3 * xx - 2 * xy), i32(3 * yx - 2 * yy))
}

test "the largest Fibonacci matrix, which takes the most whole shears, is exact" {
  plan = plan_of(1836311903.0, 1134903170.0, 1134903170.0, 701408733.0)
  expect plan.max_error() == 0.0 and plan.steps.size < 30
  expect plan.move(at(1, 0)) == at(1836311903, 1134903170)
  expect plan.move(at(701408733, -1134903170)) == at(-1, 0)
}

// Rotations.

// Worked out separately, the usual shears for 30 degrees can miss by 1.0959, and those for -60
// degrees by 1.0774. So the nearest quarter turn isn't always the best one.
test "30 degrees is planned as -60 degrees and a quarter turn" {
  shears = "slide rows by 0.5774, slide columns by -0.8660, slide rows by 0.5774"
  expect "{Plan.rotation(30.0)}" == "{shears}, turn 90 degrees"
  expect "{Plan.rotation(210.0)}" == "{shears}, turn 270 degrees"
  expect Plan.rotation(30.0).max_error() == 1.0774
  expect Plan.rotation(30.0).move(at(100, 0)) == at(87, 50)
}

test "30 degrees about a pivot is three shears with offsets and a turn, between two shifts" {
  plan = Plan.rotation(30.0, pivot: Position { x: 7.5, y: 7.0 })
  expect plan.max_error() == 1.0774
  expect plan.steps.map(describe) == [
    "shift by (-7, -7)",
    "slide rows by 0.5774 with offset -0.5000",
    "slide columns by -0.8660 with offset -0.5000",
    "slide rows by 0.5774 with offset 0.2887",
    "turn 90 degrees",
    "shift by (7, 7)",
  ]
}

test "no rotation states an error of more than 1.12 cells" {
  nudge = each(0.0, 1e-13, 1e-9, 1e-6, 1e-3, 0.5)
  expect Plan.rotation(F64(each(-24..24)) * 7.5 + nudge).max_error() <= 1.12
}

// A slope that's wrongly taken for a whole number adds up to whole cells far from the origin.
test "a rotation states at most 1.12 cells however near it is to a quarter turn" {
  nudge = each(1.0, -1.0) * F64(1).ldexp(-each(0..60))
  expect Plan.rotation(each(0.0, 90.0, 180.0, 270.0) + nudge).max_error() <= 1.12
}

test "a rotation after a steep whole shear is as accurate as the rotation alone" {
  turn = Matrix.rotation(20.0)
  plan = plan_of(turn.xx, 50.0 * turn.xx + turn.xy, turn.yx, 50.0 * turn.yx + turn.yy)
  expect plan.max_error() < Plan.of(turn).max_error() + 0.001
}

// Slight angles and slopes.

test "an angle that only just misses a quarter turn isn't called exact" {
  expect Plan.rotation(each(5e-324, 1e-30, 90.00000000000001)).max_error() > 0.0
}

// The bits of the angle are cut short, so that the slightest floats come up as often as any.
type Dropped = Int where 0 <= it <= 63

test "a rotation states no error only for a multiple of 90 degrees" (bits: u64, dropped: Dropped) {
  degrees = F64.from_bits(bits >> dropped) * each(1.0, -1.0)
  if not degrees.is_finite() { return }
  expect (Plan.rotation(degrees).max_error() == 0.0) == (degrees.abs().floor_mod(90.0) == 0.0)
}

// This angle shifts the farthest cell by 0.0053, so rounded shears can only do worse.
test "an angle that's too slight to move any cell is planned as staying in place" {
  plan = Plan.rotation(1e-10)
  expect plan.max_error() == 0.0054 and "{plan}" == "stay in place"
}

test "of two slight slopes, one may be worth rounding and the other not" {
  expect plan_of(1.0, 6e-10, 1e-11, 1.0).max_error() == 0.5005
}

// Refusals.

test "a bad map is refused" {
  expect Plan.rotation(F64.nan()) fails :not_finite
  expect plan_of(2.0, 0.0, 0.0, 2.0) fails :changes_area(_)
  expect plan_of(1e10, 0.0, 0.0, 1e-10) fails :too_steep
}

test "a cell is refused just where it would leave the range" {
  shear = plan_of(1.0, 1.0, 0.0, 1.0)
  expect shear.move(at(i32.max_value() - 1, 1)) == at(i32.max_value(), 1)
  expect shear.move(at(i32.max_value(), 1)) fails Overflow { from: Point { y: 1, .. } }
  expect Plan.rotation(45.0).move(at(2_000_000_000, 2_000_000_000)) fails Overflow { .. }
}

// The words for a step.

expect describe(:shift(Stop { x: 3, y: -4 })) == "shift by (3, -4)"

expect describe(:slide_rows(Slope { whole: 1, fraction: scale / 2, offset: -scale / 4 }))
  == "slide rows by 1.5000 with offset -0.2500"
