// A plan states as little as the best factoring would. Each model here comes before the tests that
// use it, and works out its bounds without the package.

import random
import ../rotations { Matrix, Plan }
import ./helpers { at, ceiling }
import ./model { check_rules, product }
import ./samples {
  Fourths, factored_map, mirror, sample_points, shear_chain, sheared, turned_squeeze,
}

// The textbook shears for an angle push their three roundings along (cos, sin), (-tan of half the
// angle, 1) and (1, 0). This is the longest that half of each can add up to.
fn textbook_bound(degrees: F64) -> F64 {
  radians = degrees.to_radians()
  var longest = 0.0
  for a in [-1.0, 1.0] {
    for b in [-1.0, 1.0] {
      x = radians.cos() - a * (radians / 2.0).tan() + b
      longest = max(longest, x.hypot(radians.sin() + a) / 2.0)
    }
  }

  longest
}

test "a rotation states the least bound that any quarter turn leaves the textbook shears" {
  degrees = F64(each(-360..360)) + 0.25
  least = [0.0, 90.0, 180.0, 270.0].map(turn => textbook_bound(degrees - turn)).min() else 0.0
  expect least <= Plan.rotation(degrees).max_error() < least + 0.0002
}

// The extremes of a shear's rounding, in half cells.
fn roundings(slope: F64) -> [F64; 2] {
  if slope == slope.round() { [0.0, 0.0] } else { [-1.0, 1.0] }
}

// The same for the three shears that make any matrix, beginning with rows.
fn three_shear_bound(m: Matrix) -> F64 {
  if m.yx == 0.0 { return F64.infinity() }
  last = (m.xx - 1.0) / m.yx
  var longest = 0.0
  for a in roundings(m.yx) {
    for b in roundings(last) {
      longest = max(longest, (m.xx + a * last + b).hypot(m.yx + a) / 2.0)
    }
  }

  longest
}

fn least_of_eight_arrangements(matrix: Matrix) -> F64 {
  swap = Matrix { xx: 0.0, xy: 1.0, yx: 1.0, yy: 0.0 }
  var least = F64.infinity(), rest = matrix
  for _ in 0..4 {
    by_columns = product(swap, product(rest, swap))
    least = min(least, min(three_shear_bound(rest), three_shear_bound(by_columns)))
    rest = product(Matrix { xx: 0.0, xy: -1.0, yx: 1.0, yy: 0.0 }, rest)
  }

  least
}

// Each stage shortens the second column by a whole multiple of the first, or else the other way.
fn least_at_any_stage(m: Matrix) -> F64 {
  overlap = m.xx * m.xy + m.yx * m.yy
  by_rows = overlap / (m.xx * m.xx + m.yx * m.yx)
  by_columns = overlap / (m.xy * m.xy + m.yy * m.yy)
  least = least_of_eight_arrangements(m)
  if by_rows.abs() <= 0.5 and by_columns.abs() <= 0.5 { return least }

  (xy, yx) = if by_rows.abs() > 0.5 { (-by_rows.round(), 0.0) } else { (0.0, -by_columns.round()) }
  min(least, least_at_any_stage(product(m, Matrix { xx: 1.0, xy, yx, yy: 1.0 })))
}

// A few shears by sixteenths multiply out exactly, so the matrix has no noise of its own.
type Sixteenths = Int where -64 <= it <= 64

test "no arrangement at any stage would give a map a smaller bound" (
  slopes: [Sixteenths; 4],
  is_mirrored: Bool,
) {
  matrix = shear_chain(slopes.map(slope => F64(slope) / 16.0))
  plan = Plan.of(product(matrix, mirror(if is_mirrored { -1.0 } else { 1.0 })))
  expect plan.max_error() < least_at_any_stage(matrix) + 0.0002
}

// Whole shears can make a column out of any whole mix of the two that has no common factor. Its
// bound is at least half its length, so this tries every mix that's short enough to beat the plan.
fn check_every_column(m: Matrix, slack: F64) {
  stated = Plan.of(m).max_error()
  length = m.xx.hypot(m.yx)
  overlap = (m.xx * m.xy + m.yx * m.yy) / (length * length)
  reach = ceiling(2.0 * stated / length) + 1
  for seconds in 0..=ceiling(2.0 * stated * length) {
    nearest = ceiling(-overlap * F64(seconds))
    for firsts in nearest - reach..=nearest + reach {
      if firsts.gcd(seconds) != 1 { continue }

      // Some of the eight arrangements look at each column, so both get the mix.
      mix = Matrix { xx: F64(firsts), xy: F64(firsts), yx: F64(seconds), yy: F64(seconds) }
      expect stated < least_of_eight_arrangements(product(m, mix)) + slack + 0.0002
    }
  }
}

test "no whole shears would give a map that stretches up to 50 times a smaller bound" (seed: u32) {
  var rng = random.new(seed)
  stretch = F64(50).pow(rng.float())
  before = each(0.0, rng.float() * 360.0)
  m = turned_squeeze(before, stretch, each(1.0, -1.0), after: rng.float() * 360.0)

  // The last bits of a skewed matrix change its area, which no steps can follow across the range.
  noise = F64.epsilon() * ((m.xx * m.yy).abs() + (m.xy * m.yx).abs())
  check_every_column(m, slack: noise.ldexp(32))
}

test "no whole shears would give a map of simple fractions a smaller bound" (slopes: [Fourths; 3]) {
  check_every_column(sheared(slopes), slack: 0.0)
}

// This needs no model. A whole shear only changes which cell is which, and has no error.
test "shearing the cells by hand first never gets a better plan" (slopes: [Fourths; 3]) {
  matrix = sheared(slopes)
  stated = Plan.of(matrix).max_error()
  for times in -2..=2 {
    by_rows = Matrix { xx: 1.0, xy: F64(times), yx: 0.0, yy: 1.0 }
    by_columns = Matrix { xx: 1.0, xy: 0.0, yx: F64(times), yy: 1.0 }
    for shear in [by_rows, by_columns] {
      expect stated < Plan.of(product(matrix, shear)).max_error() + 0.0002
    }
  }
}

// The second column that gives this one a determinant of 1.
fn partner(x: Int, y: Int) -> (Int, Int) {
  if y == 0 { return (0, x) }
  (a, b) = partner(y, x % y)
  (-(x / y) * a - b, -a)
}

// A whole matrix of determinant 1 for each first column that the map takes within this length.
fn whole_matrices(map: Matrix, length: F64) -> List<Matrix> {
  var found = List<Matrix>()
  across = ceiling(length * map.xy.hypot(map.yy))
  down = ceiling(length * map.xx.hypot(map.yx))
  for x in -across..=across {
    for y in -down..=down {
      (xx, yx) = (F64(x), F64(y))
      if (map.xx * xx + map.xy * yx).hypot(map.yx * xx + map.yy * yx) > length { continue }
      if x.gcd(y) != 1 { continue }
      (xy, yy) = partner(x, y)
      found.push(Matrix { xx, xy: F64(xy), yx, yy: F64(yy) })
    }
  }

  found
}

fn roundings_despite_noise(slope: F64) -> [F64; 2] {
  roundings(if (slope - slope.round()).abs() < 1e-11 { slope.round() } else { slope })
}

// The bound for a whole matrix, then shears of rows, columns and rows, and then `after`, if all of
// them make `m`. The first whole matrix is left out of `m`, as it has no error.
fn bound_before(after: Matrix, m: Matrix) -> F64 {
  n = product(Matrix { xx: after.yy, xy: -after.xy, yx: -after.yx, yy: after.xx }, m)
  if n.yx.abs() < 1e-11 and (n.xx - 1.0).abs() > 1e-11 { return F64.infinity() }
  last = if n.yx.abs() < 1e-11 { 0.0 } else { (n.xx - 1.0) / n.yx }
  var longest = 0.0
  for a in roundings_despite_noise(n.yx) {
    for b in roundings_despite_noise(last) {
      (x, y) = (n.xx + a * last + b, n.yx + a)
      longest = max(longest, (after.xx * x + after.xy * y).hypot(after.yx * x + after.yy * y) / 2.0)
    }
  }

  longest
}

// A bound is at least half as long as the way that the first shear pushes, and the way that the
// last does. So this tries every pair of whole matrices that could beat the plan.
fn check_every_factoring(matrix: Matrix) {
  plan = Plan.of(matrix)
  m = product(matrix, mirror(matrix.determinant().round()))
  befores = whole_matrices(m, 2.0 * plan.max_error()).map(before => product(m, before))
  for after in whole_matrices(Matrix.rotation(0.0), 2.0 * plan.max_error()) {
    if after.yx < 0.0 { continue }  // Negating both matrices changes nothing.
    for rest in befores { expect plan.max_error() <= bound_before(after, rest) + 0.001 }
  }
}

test "no factoring would give a map that stretches up to 10 times a smaller bound" (seed: u32) {
  var rng = random.new(seed)
  stretch = min(F64(12).pow(rng.float()), 10.0)
  (before, after) = (rng.float() * 360.0, rng.float() * 360.0)
  check_every_factoring(turned_squeeze(before, stretch, each(1.0, -1.0), after))
}

test "no factoring would give a map of one or two rounded shears a smaller bound" (seed: u32) {
  var rng = random.new(seed)
  for _ in 0..4 {
    check_every_factoring(factored_map(edit rng, shears: each(1, 2)))
  }
}

test "no factoring would give a rotation a smaller bound" {
  check_every_factoring(Matrix.rotation(F64(each(0..360)) / 4.0))
}

// After whole shears it's (1.9, -2, 0.5, 0), which takes only two shears that round.
test "a map's best column may not be one of its shortest" {
  expect Plan.of(Matrix { xx: 3.7, xy: 1.8, yx: 1.5, yy: 1.0 }).max_error() == 1.1181
}

// The first column plus twice the second is (1, 2), along which only one shear has to round.
test "a map's best column may be reached by its first slope being whole" {
  expect Plan.of(Matrix { xx: 0.95, xy: 0.025, yx: -0.1, yy: 1.05 }).max_error() == 1.1181
}

test "a map's best factoring may end with a whole matrix" {
  (matrix, most) = each(
    (Matrix { xx: 1.703, xy: 0.198, yx: -3.3045, yy: 0.203 }, 1.8386),
    (Matrix { xx: 1.67, xy: 0.22, yx: -3.255, yy: 0.17 }, 1.8188),
    (Matrix { xx: 0.9, xy: -0.1, yx: -2.6, yy: 1.4 }, 1.1056),
  )

  expect Plan.of(matrix).max_error() <= most
  check_rules(Plan.of(matrix), matrix, sample_points(1))
}

test "a reflection gets its best factoring, whatever the inverse plan then states" {
  plan = Plan.of(Matrix { xx: -0.9, xy: -0.1, yx: 2.6, yy: 1.4 })
  expect plan.max_error() == 1.1046 and plan.inverse().max_error() == 2.574
  expect plan.move(at(-10, 0)) == at(9, -27) and plan.move(at(0, 10)) == at(-1, 15)
  expect "{plan}"
    == "mirror x, slide columns by -1.0000, turn 180 degrees, slide rows by -1.2500, "
      + "slide columns by 2.0000, slide rows by -0.9000, slide columns by 1.0000"
}

// Its rounding pushes along (5, 7), for a bound of half that length.
test "a map's best factoring may be one shear along a slant" {
  slant = Matrix { xx: 5.0, xy: 2.0, yx: 7.0, yy: 3.0 }
  matrix = product(slant, Matrix { xx: 1.0, xy: -0.42, yx: 0.0, yy: 1.0 })
  expect Plan.of(matrix).max_error() == 4.3012
  check_rules(Plan.of(matrix), matrix, sample_points(1))
}

// How far a whole matrix's steps miss the ideal, for a cell that lands in a corner of the range.
fn drift(ideal: Matrix, whole: Matrix) -> F64 {
  Matrix { xx, xy, yx, yy } = whole
  gaps = Matrix { xx: ideal.xx - xx, xy: ideal.xy - xy, yx: ideal.yx - yx, yy: ideal.yy - yy }
  m = product(gaps, Matrix { xx: yy, xy: -xy, yx: -yx, yy: xx })
  max((m.xx + m.xy).hypot(m.yx + m.yy), (m.xx - m.xy).hypot(m.yx - m.yy)).ldexp(31)
}

// The exact plan for a whole matrix is also a factoring of any map near that one.
fn check_nearly_whole(seed: Int, handedness: F64) {
  var rng = random.new(seed)
  slopes = List.filled_by(rng.below(4), _ => F64(rng.below(7) - 3))
  whole = product(mirror(handedness), shear_chain(slopes))
  nudges = List.filled_by(3, _ => (rng.float() - 0.5).ldexp(-28 - rng.below(16)))
  nudge = Matrix { xx: 1.0 + nudges[0], xy: nudges[1], yx: nudges[2], yy: 1.0 - nudges[0] }
  nudged = product(nudge, whole)
  expect Plan.of(nudged).max_error() < drift(nudged, whole) + 0.0002
}

test "a map that's nearly whole does at least as well as the whole one's steps" (seed: u32) {
  check_nearly_whole(seed, each(1.0, -1.0))
}

// The first one's own rounding adds to its drift, and the second drifts by a whole cell.
test "two nearly whole maps that drift far do as well as the whole ones' steps" {
  check_nearly_whole(each(2251034119, 3723673624), 1.0)
}
