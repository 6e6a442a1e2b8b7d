// These try the rules through the public calls, and work out ideal positions without the package.

import big { Integer }
import random
import ./tests/helpers {
  at, ceiling, frame, grid_of, landing, origin, places_of, position, rows_of,
}
import ./tests/model { check_rules, exact_gaps, in_cells, miss, product, textbook_rotation }
import ./tests/samples {
  Fourths, Hundredths, SlopeBits, Stretch, factored_map, sample_points, sheared, some_angle,
  some_map, some_position, steep_map, turned_squeeze, whole_map, with_narrow_band,
}

test "a rotation keeps the rules" (angle: Hundredths, seed: u16) {
  degrees = F64(angle) / 100.0
  ideal = if angle % 9000 == 0 { Matrix.rotation(degrees) } else { textbook_rotation(degrees) }
  check_rules(Plan.rotation(degrees), ideal, sample_points(seed))
}

test "any map keeps the rules" (
  before: Hundredths,
  stretch: Stretch,
  after: Hundredths,
  is_mirrored: Bool,
  seed: u16,
) {
  handedness = if is_mirrored { -1.0 } else { 1.0 }
  ideal = turned_squeeze(F64(before) / 100.0, F64(stretch) / 10.0, handedness, F64(after) / 100.0)
  check_rules(Plan.of(ideal), ideal, sample_points(seed))
}

test "the steepest and the slightest maps keep the rules" {
  size = each(2147483647.0, 2147483646.5, 123456789.1, 1.0000000001, 1.0)
  slight = each(0.0, 1e-300, 1e-13, 3e-10)
  ideal = each(
    Matrix { xx: size, xy: slight, yx: 0.0, yy: 1.0 / size },
    Matrix { xx: slight, xy: -size, yx: 1.0 / size, yy: 0.0 },
    Matrix { xx: 1.0, xy: 0.0, yx: size * (1.0 - slight), yy: -1.0 },
    Matrix { xx: size, xy: size, yx: 0.0, yy: 1.0 / size },
    Matrix { xx: 1.0, xy: slight, yx: 0.0, yy: 1.0 },
  )

  check_rules(Plan.of(ideal), ideal, sample_points(1))
}

test "a map keeps the rules however steep it is, or near to an axis" (seed: u32) {
  var rng = random.new(seed)
  ideal = steep_map(edit rng, each(1.0, -1.0))

  // Rounding in those products changes the area of some of the steepest, which have no plan.
  plan = Plan.of(ideal) catch :changes_area(_) { return }
  check_rules(plan, ideal, with_narrow_band(sample_points(seed), plan))
}

test "a matrix of whole numbers is exact, up to the largest" (bits: SlopeBits, seed: u32) {
  var rng = random.new(seed)
  ideal = whole_map(edit rng, each(1, -1), bits)
  plan = Plan.of(ideal)
  expect plan.max_error() == 0.0 and plan.inverse().max_error() == 0.0
  check_rules(plan, ideal, with_narrow_band(sample_points(seed), plan))
}

test "the stated distance is nearly reached, and no two cells land together" {
  degrees = each(7.0, 30.5, 44.0, 100.0, -161.0)
  rotation = Plan.rotation(degrees)
  ideal = textbook_rotation(degrees)
  var worst = 0.0, taken = Set<Point>()
  for y in -50..50 {
    for x in -50..50 {
      from = Point { x: i32(x), y: i32(y) }
      to = rotation.move(from)
      taken.add(to)
      worst = max(worst, miss(ideal, from, to))
    }
  }

  expect taken.size == 10_000
  expect 0.85 * rotation.max_error() < worst <= rotation.max_error()
}

test "such a map keeps the rules for any pivot and target" (seed: u32) {
  var rng = random.new(seed)
  ideal = factored_map(edit rng, shears: 2 + rng.below(2))
  (pivot, target) = each((origin, origin), (some_position(edit rng), some_position(edit rng)))
  plan = Plan.of(ideal, pivot, target)
  check_rules(plan, ideal, with_narrow_band(sample_points(seed), plan), pivot, target)
}

test "a shape that's symmetric about the origin stays so" (angle: Hundredths, x: i8, y: i8) {
  rotation = Plan.rotation(F64(angle) / 100.0)
  to = rotation.move(Point { x, y })
  expect rotation.move(Point { x: -i32(x), y: -i32(y) }) == Point { x: -to.x, y: -to.y }
}

test "a matrix with rounded entries gets a plan once it's normalized, unless it's flat" {
  expect Plan.of(Matrix { xx: 0.866, xy: -0.5, yx: 0.5, yy: 0.866 }.normalized()).max_error()
    == 1.0774
  expect Plan.of(Matrix { xx: 0.3, xy: 0.9, yx: 0.1, yy: 0.3 }.normalized()) fails :not_finite
}

test "each failure says what went wrong" {
  expect "{BadMap.not_finite}" == "the angle or the matrix isn't finite"
  expect "{BadMap.changes_area(2.0)}" == "the matrix's determinant is 2, and not 1 or -1"
  expect "{BadMap.too_steep}".contains("too large for 32-bit coordinates")
  expect "{BadGrid.ragged}".contains("whole rows")
  expect "{BadGrid.out_of_range}".contains("beyond the range")

  overflow = Overflow { from: Point { x: 3, y: -4 } }
  too_large = TooLarge { width: 5, height: 7 }
  expect "{overflow}" == "the cell at (3, -4) would move out of range"
  expect "{too_large}" == "the moved grid would be 5 by 7, which exceeds max_area"

  off_canvas = OffCanvas { from: Point { x: 3, y: -4 }, to: Point { x: 5, y: 7 } }
  expect "{off_canvas}" == "the cell at (3, -4) would land outside the canvas, at (5, 7)"
}

test "a square grid is quarter-turned about its middle in place" {
  grid = Grid.of("abcdefghijklmnop".char_list(), width: 4)
  expect grid.frame.middle() == position(1.5, 1.5)
  plan = Plan.rotation(90.0, pivot: grid.frame.middle())
  turned = grid.moved_by(plan)
  expect turned.frame == grid.frame and rows_of(turned) == ["miea", "njfb", "okgc", "plhd"]
  expect plan.max_error() == 0.0 and plan.inverse().max_error() == 0.0
}

test "an oblong one misses by half a cell each way, and comes back" {
  grid = Grid.of("abcdef".char_list(), width: 3)
  expect grid.frame.middle() == position(1.0, 0.5)
  plan = Plan.rotation(90.0, pivot: grid.frame.middle())
  turned = grid.moved_by(plan)
  expect turned.frame == Frame { left: 1, top: 0, width: 2, height: 3 }
  expect rows_of(turned) == ["da", "eb", "fc"] and plan.max_error() == 0.7072
  restored = turned.moved_by(plan.inverse())
  expect restored.frame == grid.frame and rows_of(restored) == ["abc", "def"]
}

test "a half goes to the greater coordinate on both sides of zero" {
  plan = Plan.rotation(0.0, target: position(2.5, -0.25))
  (from, to) = each((-4, -1), (-3, 0), (-2, 1), (0, 3))
  expect plan.move(at(i32(from), 0)) == at(i32(to), 0) and plan.max_error() == 0.5591
}

test "a 16 by 16 grid stays symmetric about its middle at every angle" {
  grid = Grid.of(List.filled_by(256, i => i), width: 16)
  plan = Plan.rotation(F64(each(0..360)), pivot: grid.frame.middle())
  expect plan.max_error() < 1.12
  expect grid.moved_by(plan).values(background: -1).count(value => value >= 0) == 256
  for y in 0..16 {
    for x in 0..16 {
      to = plan.move(at(i32(x), i32(y)))
      expect plan.move(at(i32(15 - x), i32(15 - y))) == at(15 - to.x, 15 - to.y)
    }
  }
}

test "a sprite comes out the same a thousand cells away" {
  first = Plan.rotation(30.0, pivot: position(3.25, 12.5), target: position(100.75, -40.125))
  second = Plan.rotation(30.0, pivot: position(-996.75, 1012.5), target: position(107.75, -49.125))
  expect first.max_error() < 1.12 and second.max_error() < 1.12
  back = first.inverse()
  expect back.pivot == position(100.75, -40.125) and back.target == position(3.25, 12.5)
  for y in 0..16 {
    for x in 0..16 {
      to = first.move(at(i32(x), i32(y)))
      expect second.move(at(i32(x - 1000), i32(y + 1000))) == at(to.x + 7, to.y - 9)
      expect back.move(to) == at(i32(x), i32(y))
    }
  }
}

test "a squeeze between two centers states what it does about (0, 0)" {
  squeeze = Matrix { xx: 2.0, xy: 0.0, yx: 0.0, yy: 0.5 }
  plan = Plan.of(squeeze, pivot: position(10.0, 10.0), target: position(-5.0, 0.0))
  expect plan.move(at(20, 50)) == at(15, 20)
  expect plan.max_error() == 1.1181 and Plan.of(squeeze).max_error() == 1.1181
}

test "a cell is refused for where it lands, and not for how far it is from the pivot" {
  half_turn = Plan.rotation(180.0, pivot: position(-0.5, -0.5))
  expect half_turn.move(at(-2147483648, -2147483648)) == at(2147483647, 2147483647)

  leftward = Plan.rotation(0.0, position(2147483647.0, 0.0), position(2147483646.0, 0.0))
  expect leftward.move(at(-2147483647, 0)) == at(-2147483648, 0)
  expect leftward.move(at(-2147483648, 0)) fails Overflow { .. }
  expect half_turn.max_error() == 0.0 and leftward.max_error() == 0.0
}

test "a pivot or a target that's out of range is refused, and named" {
  bad = each(F64.nan(), F64.infinity(), -F64.infinity(), 2147483647.5, -2147483648.5, -2147483649.0)
  place = each(position(bad, 0.0), position(0.0, bad))
  expect Plan.rotation(30.0, pivot: place) fails :bad_pivot
  expect Plan.rotation(30.0, pivot: place, target: place) fails :bad_pivot
  expect Plan.rotation(30.0, target: place) fails :bad_target
  expect Plan.rotation(F64.nan(), pivot: place) fails :not_finite
  expect "{BadMap.bad_pivot}".starts_with("the pivot isn't finite, or is beyond the range")
  expect "{BadMap.bad_target}".starts_with("the target isn't finite, or is beyond the range")
}

test "a plan tells its pivot and target, and its words show any shifting" {
  expect Plan.rotation(30.0).pivot == position(0.0, 0.0)
  expect Plan.rotation(30.0).target == position(0.0, 0.0)

  middle = position(1.5, 1.5)
  plan = Plan.rotation(90.0, pivot: middle)
  expect plan.pivot == middle and plan.target == middle
  expect "{plan}" == "shift by (-1, -1), turn 90 degrees, shift by (2, 1)"
  expect "{Plan.rotation(0.0, target: position(2.5, -0.25))}" == "shift by (3, 0)"
  expect "{Plan.rotation(0.0, pivot: middle)}" == "stay in place"
}

test "a map keeps the rules for any pivot and target" (seed: u32) {
  var rng = random.new(seed)
  (ideal, pivot, target) = (some_map(edit rng), some_position(edit rng), some_position(edit rng))
  plan = Plan.of(ideal, pivot, target) catch :changes_area(_) { return }
  check_rules(plan, ideal, with_narrow_band(sample_points(seed), plan), pivot, target)
}

test "the steepest maps keep them from one end of the range to the other" {
  size = each(2147483647.0, 2147483646.5)
  ideal = each(
    Matrix { xx: size, xy: 0.0, yx: 0.0, yy: 1.0 / size },
    Matrix { xx: size, xy: size, yx: 0.0, yy: 1.0 / size },
    Matrix { xx: size, xy: 1.0 / size, yx: -size, yy: 0.0 },
    Matrix { xx: 1.0, xy: 0.0, yx: size, yy: -1.0 },
  )

  ends = [position(-2147483648.0, 2147483647.0), position(2147483646.5, -2147483647.75)]
  (pivot, target) = (ends[each(0, 1)], ends[each(0, 1)])
  plan = Plan.of(ideal, pivot, target)
  check_rules(plan, ideal, with_narrow_band(sample_points(1), plan), pivot, target)
}

test "a rotation states under 1.12 if its pivot and target are within a million" (seed: u32) {
  var rng = random.new(seed)
  for _ in 0..10 {
    (pivot, target) = (some_position(edit rng, 1_000_000), some_position(edit rng, 1_000_000))
    plan = Plan.rotation(some_angle(edit rng), pivot, target)
    expect plan.max_error() < 1.12 and plan.inverse().max_error() < 1.12
  }
}

// Shears that round absorb the fractions. With none, those add up to a half cell each way.
test "fractions add no more to a map's distance than they would to a whole one's" (
  slopes: [Fourths; 3],
  seed: u32,
) {
  var rng = random.new(seed)
  stated = Plan.of(sheared(slopes)).max_error()
  plan = Plan.of(sheared(slopes), some_position(edit rng, 10), some_position(edit rng, 10))
  expect plan.max_error() < stated.hypot(if stated == 0.0 { 0.7071 } else { 0.5 }) + 0.0002
}

// The squeeze's shear slides along (2, 1), and the other's along (1, 0).
test "one shear that rounds leaves only the miss across it" {
  squeeze = Matrix { xx: 2.0, xy: 0.0, yx: 0.0, yy: 0.5 }
  expect Plan.of(squeeze, target: position(0.5, 0.25)).max_error() == 1.1181
  shear = Matrix { xx: 1.0, xy: 0.3, yx: 0.0, yy: 1.0 }
  expect Plan.of(shear, target: position(0.4, 0.0)).max_error() == 0.5001
  expect Plan.of(shear, target: position(0.4, 0.25)).max_error() == 0.5591
}

test "a whole matrix takes every cell to the nearest place, and states the miss" (seed: u32) {
  var rng = random.new(seed)
  ideal = each(
    Matrix.rotation(90.0 * F64(rng.below(4))),
    whole_map(edit rng, rng.below(2) * 2 - 1, 1 + rng.below(31), shears: rng.below(20)),
  )

  (pivot, target) = (some_position(edit rng), some_position(edit rng))
  plan = Plan.of(ideal, pivot, target)
  half = Integer.from_int(1).shl(2399)
  for from in with_narrow_band(sample_points(seed), plan) {
    to = plan.move(from) catch _ { continue }
    (x, y) = exact_gaps(ideal, from, to, pivot, target)
    expect [x, y].all(gap => gap.compare(half.neg()) > 0 and gap.compare(half) <= 0)
    expect (plan.max_error() == 0.0) == (x.is_zero() and y.is_zero())
    expect 0.0 <= plan.max_error() - in_cells(x).hypot(in_cells(y)) <= 0.00011
  }
}

test "the last bit of a pivot decides which way a half goes" {
  half = position(0.5, 0.5)
  expect Plan.rotation(0.0, position(5e-324, -5e-324), half).move(at(0, 0)) == at(0, 1)
  expect Plan.rotation(0.0, position(5e-324, 0.0), origin).max_error() == 0.0001
}

test "the inverse restores a cell, though that takes a half to the lesser coordinate" {
  plan = Plan.rotation(0.0, target: position(0.5, 0.0))
  expect plan.move(at(0, 0)) == at(1, 0) and plan.inverse().move(at(1, 0)) == at(0, 0)
  expect plan.inverse().max_error() == 0.5001
}

fn moved_by(place: Position, by: Point) -> Position {
  position(place.x + F64(by.x), place.y + F64(by.y))
}

// A place plus a whole amount, or none if that isn't a Point.
fn plus(place: Point, by: Point) -> Point? {
  at(try i32.of(Int(place.x) + by.x), try i32.of(Int(place.y) + by.y))
}

// Lengths of up to 4 cells, in units of 2^-18, stay exact wherever they're moved to.
type Short = Int where 0 <= it < 1 << 20

test "a sprite comes out the same wherever it sits or lands" (
  lengths: [Short; 4],
  by: Point,
  seed: u32,
) {
  var rng = random.new(seed)
  matrix = some_map(edit rng)

  // They're on the other side of 0 from `by`, so that they stay in range.
  [a, b, c, d] = lengths.map(n => F64(n).ldexp(-18)) else panic("there are four")
  (x_side, y_side) = (-F64(by.x.sign()), -F64(by.y.sign()))
  (pivot, target) = (position(a * x_side, b * y_side), position(c * x_side, d * y_side))

  plan = Plan.of(matrix, pivot, target) catch :changes_area(_) { return }
  elsewhere = Plan.of(matrix, moved_by(pivot, by), target)
  farther = Plan.of(matrix, pivot, moved_by(target, by))
  for from in with_narrow_band(sample_points(seed), plan) {
    if plus(from, by) is some(there) { expect landing(elsewhere, there) == landing(plan, from) }
    if landing(plan, from) is some(to) { expect landing(farther, from) == plus(to, by) }
  }
}

test "between two centers, a map takes the steps that it does about (0, 0)" (by: Point, seed: u32) {
  var rng = random.new(seed)
  matrix = some_map(edit rng)
  plain = Plan.of(matrix) catch :changes_area(_) { return }
  plan = Plan.of(matrix, pivot: moved_by(origin, by), target: origin)
  for from in with_narrow_band(sample_points(seed), plain) {
    if plus(from, by) is some(there) { expect landing(plan, there) == landing(plain, from) }
  }
}

fn check_symmetry(degrees: F64, start: Point, end: Point, is_corner: Bool, points: [Point]) {
  extra = Int(is_corner)
  fractions = position(F64(extra) / 2.0, F64(extra) / 2.0)
  plan = Plan.rotation(degrees, moved_by(fractions, start), moved_by(fractions, end))
  for from in points {
    opposite = reflected(from, start, extra) else continue
    to = landing(plan, from) else continue
    expect landing(plan, opposite) == reflected(to, end, extra)
  }
}

// The place that's opposite about this cell's center, or about its corner if extra is 1.
fn reflected(place: Point, cell: Point, extra: Int) -> Point? {
  at(try i32.of(extra + 2 * Int(cell.x) - place.x), try i32.of(extra + 2 * Int(cell.y) - place.y))
}

test "a rotation between two centers or two corners is symmetric" (
  places: [i16; 4],
  is_corner: Bool,
  seed: u32,
) {
  var rng = random.new(seed)
  (start, end) = (at(places[0], places[1]), at(places[2], places[3]))
  check_symmetry(some_angle(edit rng), start, end, is_corner, sample_points(seed))
}

// These have slopes that are whole or halves, so some slides would be exactly half a cell.
test "so is one whose slopes are simple" {
  simple = each(30.0, 60.0, F64(0.6).asin().to_degrees(), 1e-4, 1e-6, 1e-8, 1e-10, 0.0)
  degrees = each(1.0, -1.0) * simple + each(0.0, 90.0, 180.0, 270.0)
  block = List.filled_by(256, i => at(i32(i % 16 - 12), i32(i / 16 - 5)))
  check_symmetry(degrees, at(-4, 3), at(100, -7), each(true, false), block)
}

test "a hair off a quarter turn, an oblong sprite isn't torn" {
  grid = grid_of(["abc", "def"])
  degrees = each(90.0000000001, 90.0000025, 90.00009, 89.99991)
  plan = Plan.rotation(degrees, pivot: grid.frame.middle())
  turned = grid.moved_by(plan)
  expect rows_of(turned) == ["da", "eb", "fc"] and turned.frame == frame(1, 0, 2, 3)
  expect plan.max_error() <= 0.721
  restored = turned.moved_by(plan.inverse())
  expect restored.frame == grid.frame and rows_of(restored) == ["abc", "def"]
}

test "nor is a square one that turns about the middle of an edge" {
  hinge = position(7.5, 15.0)
  (plan, exact) = (Plan.rotation(270.0000007, hinge), Plan.rotation(270.0, hinge))
  expect [at(0, 0), at(15, 0), at(0, 15), at(15, 15)].map(from => plan.move(from))
    == [at(-7, 23), at(-7, 8), at(8, 23), at(8, 8)]

  for from in places_of(frame(0, 0, 16, 16)) { expect plan.move(from) == exact.move(from) }
}

test "near the pivot it's a quarter turn, and far away it follows the angle" {
  (degrees, target) = (360.00001, position(0.5, 0.5))
  plan = Plan.rotation(degrees, origin, target)
  expect [at(0, 0), at(2048, -2048), at(-2048, 2048)].map(from => plan.move(from))
    == [at(1, 1), at(2049, -2047), at(-2047, 2049)]

  far = at(2_000_000_000, 0)
  expect plan.move(far).y is 349 | 350
  expect miss(textbook_rotation(degrees), far, plan.move(far), origin, target)
    <= plan.max_error()
    <= 0.7172
}

// Up to 0.0001 degrees either way, with the limit and the slightest as likely as any.
fn some_hair(edit rng: random.Rng) -> F64 {
  part = [1.0, rng.float(), rng.float().ldexp(-rng.below(40))][rng.below(3)]
  F64(rng.below(2) * 2 - 1) * 0.0001 * part
}

// The cells at the edges and the middle of the square that's within 2,048 of a pivot, and others.
fn cells_around(pivot: Position, edit rng: random.Rng) -> List<Point> {
  (xs, ys) = (lines_around(pivot.x, edit rng), lines_around(pivot.y, edit rng))
  xs.flat_map(x => ys.map(y => at(x, y)))
}

fn lines_around(coordinate: F64, edit rng: random.Rng) -> List<i32> {
  (above, below) = (ceiling(coordinate), -ceiling(-coordinate))
  lines = [above - 2048, below - 1, below, above + 1, below + 2048, above - 2048 + rng.below(4096)]
  lines.filter_map(line => i32.of(line))
}

test "within 0.0001 degrees of a quarter turn, cells near the pivot land as they do for it" (
  seed: u32,
) {
  var rng = random.new(seed)
  for _ in 0..10 {
    (pivot, target) = (some_position(edit rng), some_position(edit rng))
    quarter = 90.0 * F64(rng.below(17) - 8)
    (degrees, aside) = (quarter + some_hair(edit rng), rng.float() * 360.0)
    exact = Plan.rotation(quarter, pivot, target)
    cells = cells_around(pivot, edit rng)

    // A caller's own matrix may have noise in its last bits, as this product does.
    turns = product(textbook_rotation(aside), textbook_rotation(degrees - aside))
    for plan in [Plan.rotation(degrees, pivot, target), Plan.of(turns, pivot, target)] {
      for from in cells { expect landing(plan, from) == landing(exact, from) }
    }

    plan = Plan.rotation(degrees, pivot, target)
    check_rules(plan, Matrix.rotation(degrees), cells + sample_points(seed), pivot, target)
    (back, exactly_back) = (plan.inverse(), exact.inverse())
    for to in cells_around(target, edit rng) {
      expect landing(back, to) == landing(exactly_back, to)
    }
  }
}
