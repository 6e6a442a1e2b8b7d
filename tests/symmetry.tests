// When cells that are opposite each other land opposite each other.

import random
import ../rotations { Grid, Plan, Point }
import ./helpers { at, landing, moved_by, places_of, position }
import ./samples { Hundredths, sample_points, some_angle }

test "a shape that's symmetric about the origin stays so" (angle: Hundredths, x: i8, y: i8) {
  rotation = Plan.rotation(F64(angle) / 100.0)
  to = rotation.move(Point { x, y })
  expect rotation.move(Point { x: -i32(x), y: -i32(y) }) == Point { x: -to.x, y: -to.y }
}

test "a 16 by 16 grid stays symmetric about its middle at every angle" {
  grid = Grid.of(List.filled_by(256, i => i), width: 16)
  plan = Plan.rotation(F64(each(0..360)), pivot: grid.frame.middle())
  expect plan.max_error() < 1.12
  expect grid.moved_by(plan).values(background: -1).count(value => value >= 0) == 256
  for y in 0..16 {
    for x in 0..16 {
      to = plan.move(at(i32(x), i32(y)))
      expect plan.move(at(i32(15 - x), i32(15 - y))) == at(15 - to.x, 15 - to.y)
    }
  }
}

test "a 16 by 15 grid comes out lopsided at 30 degrees, but loses no cell" {
  grid = Grid.of(List.filled_by(240, i => i), width: 16)
  expect grid.frame.middle() == position(7.5, 7.0)
  plan = Plan.rotation(30.0, pivot: grid.frame.middle())
  expect grid.moved_by(plan).values(background: -1).count(value => value >= 0) == 240

  // Each place in the first half has its opposite in the second.
  lopsided = places_of(grid.frame)[..120].count(from => {
    to = plan.move(from)
    plan.move(at(15 - from.x, 14 - from.y)) != at(15 - to.x, 14 - to.y)
  })

  expect lopsided == 15
}

// The place that's opposite about this cell's center, or about its corner if extra is 1.
fn reflected(place: Point, cell: Point, extra: Int) -> Point? {
  at(try i32.of(extra + 2 * Int(cell.x) - place.x), try i32.of(extra + 2 * Int(cell.y) - place.y))
}

fn check_symmetry(degrees: F64, start: Point, end: Point, is_corner: Bool, points: [Point]) {
  extra = Int(is_corner)
  fractions = position(F64(extra) / 2.0, F64(extra) / 2.0)
  plan = Plan.rotation(degrees, moved_by(fractions, start), moved_by(fractions, end))
  for from in points {
    opposite = reflected(from, start, extra) else continue
    to = landing(plan, from) else continue
    expect landing(plan, opposite) == reflected(to, end, extra)
  }
}

test "a rotation between two centers or two corners is symmetric" (
  places: [i16; 4],
  is_corner: Bool,
  seed: u32,
) {
  var rng = random.new(seed)
  (start, end) = (at(places[0], places[1]), at(places[2], places[3]))
  check_symmetry(some_angle(edit rng), start, end, is_corner, sample_points(seed))
}

// These have slopes that are whole or halves, so some slides would be exactly half a cell.
test "a rotation with simple slopes is symmetric between two centers or two corners" {
  simple = each(30.0, 60.0, F64(0.6).asin().to_degrees(), 1e-4, 1e-6, 1e-8, 1e-10, 0.0)
  degrees = each(1.0, -1.0) * simple + each(0.0, 90.0, 180.0, 270.0)
  block = List.filled_by(256, i => at(i32(i % 16 - 12), i32(i / 16 - 5)))
  check_symmetry(degrees, at(-4, 3), at(100, -7), each(true, false), block)
}
