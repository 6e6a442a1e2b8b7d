// Under maps of every kind, each cell lands within the stated distance, and comes back.

import random
import ../rotations { Matrix, Plan, Point }
import ./helpers { origin, position }
import ./model { check_rules, miss, textbook_rotation }
import ./samples {
  Hundredths, factored_map, sample_points, some_map, some_position, steep_map, turned_squeeze,
  with_narrow_band,
}

test "a rotation lands each cell within the stated distance, and is undone" (
  angle: Hundredths,
  seed: u16,
) {
  degrees = F64(angle) / 100.0
  ideal = if angle % 9000 == 0 { Matrix.rotation(degrees) } else { textbook_rotation(degrees) }
  check_rules(Plan.rotation(degrees), ideal, sample_points(seed))
}

test "the stated distance is nearly reached, and no two cells land together" {
  degrees = each(7.0, 30.5, 44.0, 100.0, -161.0)
  rotation = Plan.rotation(degrees)
  ideal = textbook_rotation(degrees)
  var worst = 0.0, taken = Set<Point>()
  for y in -50..50 {
    for x in -50..50 {
      from = Point { x: i32(x), y: i32(y) }
      to = rotation.move(from)
      taken.add(to)
      worst = max(worst, miss(ideal, from, to))
    }
  }

  expect taken.size == 10_000
  expect 0.85 * rotation.max_error() < worst <= rotation.max_error()
}

type Stretch = Int where 1 <= it <= 1_000_000

test "any map lands each cell within the stated distance, and is undone" (
  before: Hundredths,
  stretch: Stretch,
  after: Hundredths,
  is_mirrored: Bool,
  seed: u16,
) {
  handedness = if is_mirrored { -1.0 } else { 1.0 }
  ideal = turned_squeeze(F64(before) / 100.0, F64(stretch) / 10.0, handedness, F64(after) / 100.0)
  check_rules(Plan.of(ideal), ideal, sample_points(seed))
}

test "the steepest and the slightest maps are accurate and undone" {
  size = each(2147483647.0, 2147483646.5, 123456789.1, 1.0000000001, 1.0)
  slight = each(0.0, 1e-300, 1e-13, 3e-10)
  ideal = each(
    Matrix { xx: size, xy: slight, yx: 0.0, yy: 1.0 / size },
    Matrix { xx: slight, xy: -size, yx: 1.0 / size, yy: 0.0 },
    Matrix { xx: 1.0, xy: 0.0, yx: size * (1.0 - slight), yy: -1.0 },
    Matrix { xx: size, xy: size, yx: 0.0, yy: 1.0 / size },
    Matrix { xx: 1.0, xy: slight, yx: 0.0, yy: 1.0 },
  )

  check_rules(Plan.of(ideal), ideal, sample_points(1))
}

test "a map is accurate and undone however steep it is, or near to an axis" (seed: u32) {
  var rng = random.new(seed)
  ideal = steep_map(edit rng, each(1.0, -1.0))

  // Rounding in those products changes the area of some of the steepest, which have no plan.
  plan = Plan.of(ideal) catch :changes_area(_) { return }
  check_rules(plan, ideal, with_narrow_band(sample_points(seed), plan))
}

test "a map is accurate and undone for any pivot and target" (seed: u32) {
  var rng = random.new(seed)
  (ideal, pivot, target) = (some_map(edit rng), some_position(edit rng), some_position(edit rng))
  plan = Plan.of(ideal, pivot, target) catch :changes_area(_) { return }
  check_rules(plan, ideal, with_narrow_band(sample_points(seed), plan), pivot, target)
}

test "a map of shears between whole matrices is accurate and undone for any pivot" (seed: u32) {
  var rng = random.new(seed)
  ideal = factored_map(edit rng, shears: 2 + rng.below(2))
  (pivot, target) = each((origin, origin), (some_position(edit rng), some_position(edit rng)))
  plan = Plan.of(ideal, pivot, target)
  check_rules(plan, ideal, with_narrow_band(sample_points(seed), plan), pivot, target)
}

test "the steepest maps are accurate and undone from one end of the range to the other" {
  size = each(2147483647.0, 2147483646.5)
  ideal = each(
    Matrix { xx: size, xy: 0.0, yx: 0.0, yy: 1.0 / size },
    Matrix { xx: size, xy: size, yx: 0.0, yy: 1.0 / size },
    Matrix { xx: size, xy: 1.0 / size, yx: -size, yy: 0.0 },
    Matrix { xx: 1.0, xy: 0.0, yx: size, yy: -1.0 },
  )

  ends = [position(-2147483648.0, 2147483647.0), position(2147483646.5, -2147483647.75)]
  (pivot, target) = (ends[each(0, 1)], ends[each(0, 1)])
  plan = Plan.of(ideal, pivot, target)
  check_rules(plan, ideal, with_narrow_band(sample_points(1), plan), pivot, target)
}
