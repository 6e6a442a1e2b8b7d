import ./tests/helpers { at }

fn plan_of(xx: F64, xy: F64, yx: F64, yy: F64) -> Plan { Plan.of(Matrix { xx, xy, yx, yy }) }

test "a quarter turn is one step, with no error" {
  expect "{Plan.rotation(0.0)}" == "stay in place"
  expect "{Plan.rotation(-90.0)}" == "turn 270 degrees"
  plan = Plan.rotation(90.0 * F64(each(-9..10)))
  expect plan.max_error() == 0.0 and plan.inverse().max_error() == 0.0
}

test "a quarter turn moves each cell to its exact place" (x: i32, y: i32) {
  if x == i32.min_value() or y == i32.min_value() {
    expect Plan.rotation(180.0).move(at(x, y)) fails Overflow { .. }
    return
  }

  expect Plan.rotation(90.0).move(at(x, y)) == at(-y, x)
  expect Plan.rotation(180.0).move(at(x, y)) == at(-x, -y)
  expect Plan.rotation(270.0).move(at(x, y)) == at(y, -x)
}

// Worked out separately, the usual shears for 30 degrees can miss by 1.0959, and those for -60
// degrees by 1.0774. So the nearest quarter turn isn't always the best one.
test "30 degrees is planned as -60 degrees and a quarter turn" {
  shears = "slide rows by 0.5774, slide columns by -0.8660, slide rows by 0.5774"
  expect "{Plan.rotation(30.0)}" == "{shears}, turn 90 degrees"
  expect "{Plan.rotation(210.0)}" == "{shears}, turn 270 degrees"
  expect Plan.rotation(30.0).max_error() == 1.0774
  expect Plan.rotation(30.0).move(at(100, 0)) == at(87, 50)
}

test "no rotation states an error of more than 1.12 cells" {
  nudge = each(0.0, 1e-13, 1e-9, 1e-6, 1e-3, 0.5)
  expect Plan.rotation(F64(each(-24..24)) * 7.5 + nudge).max_error() <= 1.12
}

// A slope that's wrongly taken for a whole number adds up to whole cells far from the origin.
test "a rotation states at most 1.12 cells however near it is to a quarter turn" {
  nudge = each(1.0, -1.0) * F64(1).ldexp(-each(0..60))
  expect Plan.rotation(each(0.0, 90.0, 180.0, 270.0) + nudge).max_error() <= 1.12
}

test "an angle that only just misses a quarter turn isn't called exact" {
  expect Plan.rotation(each(5e-324, 1e-30, 90.00000000000001)).max_error() > 0.0
}

// The bits of the angle are cut short, so that the slightest floats come up as often as any.
type Dropped = Int where 0 <= it <= 63

test "a rotation states no error only for a multiple of 90 degrees" (bits: u64, dropped: Dropped) {
  degrees = F64.from_bits(bits >> dropped) * each(1.0, -1.0)
  if not degrees.is_finite() { return }
  expect (Plan.rotation(degrees).max_error() == 0.0) == (degrees.abs().floor_mod(90.0) == 0.0)
}

// This angle shifts the farthest cell by 0.0053, so rounded shears can only do worse.
test "an angle that's too slight to move any cell is planned as staying in place" {
  plan = Plan.rotation(1e-10)
  expect plan.max_error() == 0.0054 and "{plan}" == "stay in place"
}

test "of two slight slopes, one may be worth rounding and the other not" {
  expect plan_of(1.0, 6e-10, 1e-11, 1.0).max_error() == 0.5005
}

test "the chosen factoring has the smallest stated error" {
  matrix = each(
    Matrix.rotation(50.0),
    Matrix.rotation(179.0),
    Matrix { xx: 3.0, xy: 0.0, yx: 0.0, yy: 1.0 / 3.0 },
    Matrix { xx: 0.3, xy: 2.0, yx: 0.8, yy: 2.0 },
  )

  errors = candidates(matrix).map(steps => measured(matrix, steps).max_error())
  expect Plan.of(matrix).max_error() == errors.min()
  expect errors.min() != errors.max()
}

test "for a target with fractions, the chosen route has the smallest stated error" {
  matrix = Matrix { xx: 0.95, xy: 0.025, yx: -0.1, yy: 1.05 }
  target = Position { x: 0.25, y: each(0.0, 0.25, 0.5, 0.75) }
  errors = routes(matrix, origin.spot(), target.spot())
    .map(route => measured(matrix, route.between(at(0, 0), at(0, 0)), origin, target).max_error())
  expect Plan.of(matrix, target: target).max_error() == errors.min()
  expect errors.min() != errors.max()
}

type Eighths = Int where 0 <= it < 8

test "keeping a picture whole near a quarter turn adds at most 0.01 to the distance" (
  eighths: [Eighths; 4],
  thousandths: i16,
  is_far: Bool,
) {
  hair = each(0.0001, 0.0001 * F64(2).pow(-F64(thousandths).abs() / 1000.0))
  matrix = Matrix.rotation(90.0 * F64(eighths[0] - 4) + if thousandths < 0 { -hair } else { hair })
  pivot = Position { x: F64(eighths[0]) / 8.0, y: F64(eighths[1]) / 8.0 }
  near = Position { x: F64(eighths[2]) / 8.0, y: F64(eighths[3]) / 8.0 }
  end = if is_far { at(2147483646, -2147483648) } else { at(0, 0) }
  target = Position { x: near.x + F64(end.x), y: near.y + F64(end.y) }

  best =
    least(routes(matrix, pivot.spot(), near.spot()), ideal_about(matrix, pivot.spot(), near.spot()))
  smallest = measured(matrix, best.between(at(0, 0), end), pivot, target).max_error()
  expect Plan.of(matrix, pivot, target).max_error() <= smallest + 0.01
}

// After whole shears it's (1.9, -2, 0.5, 0), which takes only two shears that round.
test "a map's best column may not be one of its shortest" {
  expect plan_of(3.7, 1.8, 1.5, 1.0).max_error() == 1.1181
}

// The first column plus twice the second is (1, 2), along which only one shear has to round.
test "a map's best column may be reached by its first slope being whole" {
  expect plan_of(0.95, 0.025, -0.1, 1.05).max_error() == 1.1181
}

// Straightening these takes a shear by 5, and the way to the best column takes one more.
test "two whole shears that slide the same way are one step" {
  (short, long, skew) = (2.0 / 3.0, 1.5, 10.0 / 3.0)
  by_rows = without_search(Matrix { xx: short, xy: skew, yx: 0.0, yy: long })
  by_columns = without_search(Matrix { xx: long, xy: 0.0, yx: skew, yy: short })
  expect "{by_rows}".starts_with("slide rows by 6.0000, slide columns")
  expect "{by_columns}".starts_with("slide columns by 6.0000, slide rows")
}

// The best plan that has only a turn after the shears that may round.
fn without_search(matrix: Matrix, target: Position = origin) -> Plan {
  (start, end) = (origin.split(), target.split())
  usual = factorings(matrix).filter_map(steps => aimed(steps, start.fractions, end.fractions))
  best = least(usual, ideal_about(matrix, start.fractions, end.fractions))
  measured(matrix, best.between(start.cell, end.cell), origin, target)
}

type Tenths = Int where -30 <= it <= 30

// Noise in the determinant adds to the distance, and more so for a distant target.
test "the search never makes a plan state more, wherever the target is" (
  slopes: [Tenths; 3],
  noise: i8,
  eighths: [Eighths; 2],
) {
  [a, b, c] = slopes.map(slope => F64(slope) / 10.0) else panic("there are three")
  xx = 1.0 + c * b
  matrix = Matrix { xx, xy: c + a * xx, yx: b, yy: (1.0 + a * b) * (1.0 + F64(noise) * 7e-15) }
  (x, y) = each((0.0, 0.0), (-2147483648.0, 2147483646.0), (2147483646.0, 1e9))
  part = each(0.0, 0.125)
  target = Position { x: x + F64(eighths[0]) * part, y: y + F64(eighths[1]) * part }
  expect Plan.of(matrix, origin, target).max_error() <= without_search(matrix, target).max_error()
}

test "the search's lone shear isn't used for fractions, which it can't absorb" {
  matrix = Matrix {
    xx: -4.8666666666668315,
    xy: 1.9999999999998344,
    yx: 1.9333333333333278,
    yy: -1.0,
  }

  (pivot, target) = (Position { x: 0.0, y: -0.5 }, Position { x: -2147483647.5, y: -2147483647.5 })
  expect Plan.of(matrix, pivot, target).max_error() == 1.1406
}

test "a plan whose pivot has fractions gains from the search" {
  matrix = Matrix { xx: 1.703, xy: 0.198, yx: -3.3045, yy: 0.203 }
  expect Plan.of(matrix, pivot: Position { x: 7.5, y: 0.25 }).max_error() == 1.8376
}

test "30 degrees about a pivot is three shears with offsets and a turn, between two shifts" {
  plan = Plan.rotation(30.0, pivot: Position { x: 7.5, y: 7.0 })
  expect plan.max_error() == 1.0774
  expect plan.steps.map(describe) == [
    "shift by (-7, -7)",
    "slide rows by 0.5774 with offset -0.5000",
    "slide columns by -0.8660 with offset -0.5000",
    "slide rows by 0.5774 with offset 0.2887",
    "turn 90 degrees",
    "shift by (7, 7)",
  ]
}

test "of factorings that tie, the one with the fewest steps wins" {
  expect "{Plan.rotation(180.0)}" == "turn 180 degrees"
  expect "{plan_of(-1.0, 0.0, 0.0, 1.0)}" == "mirror x"
  expect "{plan_of(1.0, 0.0, 2.5, 1.0)}" == "slide columns by 2.5000"
}

test "a reflection across an axis or a diagonal is exact" {
  swap = plan_of(0.0, 1.0, 1.0, 0.0)
  expect swap.max_error() == 0.0 and swap.move(at(2, 7)) == at(7, 2)
  flip = plan_of(1.0, 0.0, 0.0, -1.0)
  expect flip.max_error() == 0.0 and flip.move(at(2, 7)) == at(2, -7)
}

test "a bad map is refused" {
  expect Plan.rotation(F64.nan()) fails :not_finite
  expect plan_of(2.0, 0.0, 0.0, 2.0) fails :changes_area(_)
  expect plan_of(1e10, 0.0, 0.0, 1e-10) fails :too_steep
}

test "a cell is refused just where it would leave the range" {
  shear = plan_of(1.0, 1.0, 0.0, 1.0)
  expect shear.move(at(i32.max_value() - 1, 1)) == at(i32.max_value(), 1)
  expect shear.move(at(i32.max_value(), 1)) fails Overflow { from: Point { y: 1, .. } }
  expect Plan.rotation(45.0).move(at(2_000_000_000, 2_000_000_000)) fails Overflow { .. }
}

test "a matrix of whole numbers is exact" (slopes: [i8; 4], is_mirrored: Bool) {
  var xx = if is_mirrored { -1 } else { 1 }, xy = 0, yx = 0, yy = 1
  for slope in slopes {
    (xx, xy, yx, yy) = (yx + slope * xx, yy + slope * xy, -xx, -xy)
  }

  plan = plan_of(F64(xx), F64(xy), F64(yx), F64(yy))
  expect plan.max_error() == 0.0 and plan.inverse().max_error() == 0.0
  expect plan.move(at(3, -2)) == at(i32(3 * xx - 2 * xy), i32(3 * yx - 2 * yy))
}

test "the largest Fibonacci matrix, which takes the most whole shears, is exact" {
  plan = plan_of(1836311903.0, 1134903170.0, 1134903170.0, 701408733.0)
  expect plan.max_error() == 0.0 and plan.steps.size < 30
  expect plan.move(at(1, 0)) == at(1836311903, 1134903170)
  expect plan.move(at(701408733, -1134903170)) == at(-1, 0)
}

test "a rotation after a steep whole shear is as accurate as the rotation alone" {
  turn = Matrix.rotation(20.0)
  plan = plan_of(turn.xx, 50.0 * turn.xx + turn.xy, turn.yx, 50.0 * turn.yx + turn.yy)
  expect plan.max_error() < Plan.of(turn).max_error() + 0.001
}

expect describe(:shift(Stop { x: 3, y: -4 })) == "shift by (3, -4)"

expect describe(:slide_rows(Slope { whole: 1, fraction: scale / 2, offset: -scale / 4 }))
  == "slide rows by 1.5000 with offset -0.2500"
