// A rotation that's a hair off a quarter turn doesn't tear a sprite. The limits are written out
// here as README.md gives them, and aren't taken from the code.

import random
import ../rotations { Matrix, Plan, Point, Position }
import ./helpers { at, ceiling, frame, grid_of, landing, origin, places_of, position, rows_of }
import ./model { check_rules, miss, product, textbook_rotation }
import ./samples { sample_points, some_position }

test "a hair off a quarter turn, an oblong sprite isn't torn" {
  grid = grid_of(["abc", "def"])
  degrees = each(90.0000000001, 90.0000025, 90.00009, 89.99991)
  plan = Plan.rotation(degrees, pivot: grid.frame.middle())
  turned = grid.moved_by(plan)
  expect rows_of(turned) == ["da", "eb", "fc"] and turned.frame == frame(1, 0, 2, 3)
  expect plan.max_error() <= 0.721
  restored = turned.moved_by(plan.inverse())
  expect restored.frame == grid.frame and rows_of(restored) == ["abc", "def"]
}

test "a hair off a quarter turn, a square sprite that's hinged on an edge isn't torn" {
  hinge = position(7.5, 15.0)
  (plan, exact) = (Plan.rotation(270.0000007, hinge), Plan.rotation(270.0, hinge))
  expect [at(0, 0), at(15, 0), at(0, 15), at(15, 15)].map(from => plan.move(from))
    == [at(-7, 23), at(-7, 8), at(8, 23), at(8, 8)]

  for from in places_of(frame(0, 0, 16, 16)) { expect plan.move(from) == exact.move(from) }
}

test "a hair off a quarter turn, near cells follow the turn and far ones the angle" {
  (degrees, target) = (360.00001, position(0.5, 0.5))
  plan = Plan.rotation(degrees, origin, target)
  expect [at(0, 0), at(2048, -2048), at(-2048, 2048)].map(from => plan.move(from))
    == [at(1, 1), at(2049, -2047), at(-2047, 2049)]

  far = at(2_000_000_000, 0)
  expect plan.move(far).y is 349 | 350
  expect miss(textbook_rotation(degrees), far, plan.move(far), origin, target)
    <= plan.max_error()
    <= 0.7172
}

test "a hair off a quarter turn with no pivot, only distant cells leave the turn's places" {
  plan = Plan.rotation(90.00005)
  expect plan.max_error() == 0.7083
  expect plan.move(at(2048, -2048)) == at(2048, 2048)
  expect plan.move(at(2_000_000_000, 0)) == at(-1745, 2_000_000_000)
}

// Up to 0.0001 degrees either way, with the limit and the slightest as likely as any.
fn some_hair(edit rng: random.Rng) -> F64 {
  part = [1.0, rng.float(), rng.float().ldexp(-rng.below(40))][rng.below(3)]
  F64(rng.below(2) * 2 - 1) * 0.0001 * part
}

fn lines_around(coordinate: F64, edit rng: random.Rng) -> List<i32> {
  (above, below) = (ceiling(coordinate), -ceiling(-coordinate))
  lines = [above - 2048, below - 1, below, above + 1, below + 2048, above - 2048 + rng.below(4096)]
  lines.filter_map(line => i32.of(line))
}

// The cells at the edges and the middle of the square that's within 2,048 of a pivot, and others.
fn cells_around(pivot: Position, edit rng: random.Rng) -> List<Point> {
  (xs, ys) = (lines_around(pivot.x, edit rng), lines_around(pivot.y, edit rng))
  xs.flat_map(x => ys.map(y => at(x, y)))
}

test "within 0.0001 degrees of a quarter turn, cells near the pivot land as they do for it" (
  seed: u32,
) {
  var rng = random.new(seed)
  for _ in 0..10 {
    (pivot, target) = (some_position(edit rng), some_position(edit rng))
    quarter = 90.0 * F64(rng.below(17) - 8)
    (degrees, aside) = (quarter + some_hair(edit rng), rng.float() * 360.0)
    exact = Plan.rotation(quarter, pivot, target)
    cells = cells_around(pivot, edit rng)

    // A caller's own matrix may have noise in its last bits, as this product does.
    turns = product(textbook_rotation(aside), textbook_rotation(degrees - aside))
    for plan in [Plan.rotation(degrees, pivot, target), Plan.of(turns, pivot, target)] {
      for from in cells { expect landing(plan, from) == landing(exact, from) }
    }

    plan = Plan.rotation(degrees, pivot, target)
    check_rules(plan, Matrix.rotation(degrees), cells + sample_points(seed), pivot, target)
    (back, exactly_back) = (plan.inverse(), exact.inverse())
    for to in cells_around(target, edit rng) {
      expect landing(back, to) == landing(exactly_back, to)
    }
  }
}

test "more than a hair off a quarter turn, or for a slight shear, the smallest distance wins" {
  half = Position { x: 0.5, y: 0.5 }
  expect Plan.rotation(90.0001, target: half).max_error() == 0.7168
  expect Plan.rotation(90.000101, target: half).max_error() == 0.7119
  shear = Matrix { xx: 1.0, xy: 1e-6, yx: 0.0, yy: 1.0 }
  expect Plan.of(shear, target: Position { x: 0.5, y: 0.0 }).max_error() == 0.5001
}
