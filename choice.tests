import ./plan { Plan, plan_of, plan_with }
import ./tests/helpers { at }

// The best plan that has only a turn after the shears that may round.
fn without_search(matrix: Matrix, target: Position = origin) -> Plan {
  (start, end) = (origin.split(), target.split())
  usual = factorings(matrix).filter_map(steps => aimed(steps, start.fractions, end.fractions))
  best = best_of(usual, ideal_about(matrix, start.fractions, end.fractions)).route
  plan_with(best.between(start.cell, end.cell), matrix, origin, target)
}

test "the chosen factoring has the smallest stated error" {
  matrix = each(
    Matrix.rotation(50.0),
    Matrix.rotation(179.0),
    Matrix { xx: 3.0, xy: 0.0, yx: 0.0, yy: 1.0 / 3.0 },
    Matrix { xx: 0.3, xy: 2.0, yx: 0.8, yy: 2.0 },
  )

  errors = candidates(matrix).map(steps => plan_with(steps, matrix).max_error())
  expect Plan.of(matrix).max_error() == errors.min()
  expect errors.min() != errors.max()
}

test "for a target with fractions, the chosen route has the smallest stated error" {
  matrix = Matrix { xx: 0.95, xy: 0.025, yx: -0.1, yy: 1.05 }
  target = Position { x: 0.25, y: each(0.0, 0.25, 0.5, 0.75) }
  errors = aimed_routes(matrix, origin.spot(), target.spot())
    .map(route => plan_with(route.between(at(0, 0), at(0, 0)), matrix, origin, target).max_error())
  expect Plan.of(matrix, target: target).max_error() == errors.min()
  expect errors.min() != errors.max()
}

test "of factorings that tie, the one with the fewest steps wins" {
  expect "{Plan.rotation(180.0)}" == "turn 180 degrees"
  expect "{plan_of(-1.0, 0.0, 0.0, 1.0)}" == "mirror x"
  expect "{plan_of(1.0, 0.0, 2.5, 1.0)}" == "slide columns by 2.5000"
}

type Eighths = Int where 0 <= it < 8

test "keeping a picture whole near a quarter turn adds at most 0.01 to the distance" (
  eighths: [Eighths; 4],
  thousandths: i16,
  is_far: Bool,
) {
  hair = each(0.0001, 0.0001 * F64(2).pow(-F64(thousandths).abs() / 1000.0))
  matrix = Matrix.rotation(90.0 * F64(eighths[0] - 4) + if thousandths < 0 { -hair } else { hair })
  pivot = Position { x: F64(eighths[0]) / 8.0, y: F64(eighths[1]) / 8.0 }
  near = Position { x: F64(eighths[2]) / 8.0, y: F64(eighths[3]) / 8.0 }
  end = if is_far { at(2147483646, -2147483648) } else { at(0, 0) }
  target = Position { x: near.x + F64(end.x), y: near.y + F64(end.y) }

  routes = aimed_routes(matrix, pivot.spot(), near.spot())
  best = best_of(routes, ideal_about(matrix, pivot.spot(), near.spot())).route
  smallest = plan_with(best.between(at(0, 0), end), matrix, pivot, target).max_error()
  expect Plan.of(matrix, pivot, target).max_error() <= smallest + 0.01
}

// Straightening these takes a shear by 5, and the way to the best column takes one more.
test "two whole shears that slide the same way are one step" {
  (short, long, skew) = (2.0 / 3.0, 1.5, 10.0 / 3.0)
  by_rows = without_search(Matrix { xx: short, xy: skew, yx: 0.0, yy: long })
  by_columns = without_search(Matrix { xx: long, xy: 0.0, yx: skew, yy: short })
  expect "{by_rows}".starts_with("slide rows by 6.0000, slide columns")
  expect "{by_columns}".starts_with("slide columns by 6.0000, slide rows")
}

type Tenths = Int where -30 <= it <= 30

// Noise in the determinant adds to the distance, and more so for a distant target.
test "the search never makes a plan state more, wherever the target is" (
  slopes: [Tenths; 3],
  noise: i8,
  eighths: [Eighths; 2],
) {
  [a, b, c] = slopes.map(slope => F64(slope) / 10.0) else panic("there are three")
  xx = 1.0 + c * b
  matrix = Matrix { xx, xy: c + a * xx, yx: b, yy: (1.0 + a * b) * (1.0 + F64(noise) * 7e-15) }
  (x, y) = each((0.0, 0.0), (-2147483648.0, 2147483646.0), (2147483646.0, 1e9))
  part = each(0.0, 0.125)
  target = Position { x: x + F64(eighths[0]) * part, y: y + F64(eighths[1]) * part }
  expect Plan.of(matrix, origin, target).max_error() <= without_search(matrix, target).max_error()
}

test "the search's lone shear isn't used for fractions, which it can't absorb" {
  matrix = Matrix {
    xx: -4.8666666666668315,
    xy: 1.9999999999998344,
    yx: 1.9333333333333278,
    yy: -1.0,
  }

  (pivot, target) = (Position { x: 0.0, y: -0.5 }, Position { x: -2147483647.5, y: -2147483647.5 })
  expect Plan.of(matrix, pivot, target).max_error() == 1.1406
}

test "a plan whose pivot has fractions gains from the search" {
  matrix = Matrix { xx: 1.703, xy: 0.198, yx: -3.3045, yy: 0.203 }
  expect Plan.of(matrix, pivot: Position { x: 7.5, y: 0.25 }).max_error() == 1.8376
}
