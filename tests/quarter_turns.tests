// Quarter turns and other matrices of whole numbers take every cell to the nearest place.

import big { Integer }
import random
import ../rotations { Frame, Grid, Matrix, Plan }
import ./helpers { at, frame, grid_of, origin, position, rows_of }
import ./model { check_rules, exact_gaps, in_cells }
import ./samples { SlopeBits, sample_points, some_position, whole_map, with_narrow_band }

test "a square grid is quarter-turned about its middle in place" {
  grid = Grid.of("abcdefghijklmnop".char_list(), width: 4)
  expect grid.frame.middle() == position(1.5, 1.5)
  plan = Plan.rotation(90.0, pivot: grid.frame.middle())
  turned = grid.moved_by(plan)
  expect turned.frame == grid.frame and rows_of(turned) == ["miea", "njfb", "okgc", "plhd"]
  expect plan.max_error() == 0.0 and plan.inverse().max_error() == 0.0
}

test "a quarter-turned oblong grid misses by half a cell each way, and comes back" {
  grid = Grid.of("abcdef".char_list(), width: 3)
  expect grid.frame.middle() == position(1.0, 0.5)
  plan = Plan.rotation(90.0, pivot: grid.frame.middle())
  turned = grid.moved_by(plan)
  expect turned.frame == Frame { left: 1, top: 0, width: 2, height: 3 }
  expect rows_of(turned) == ["da", "eb", "fc"] and plan.max_error() == 0.7072
  restored = turned.moved_by(plan.inverse())
  expect restored.frame == grid.frame and rows_of(restored) == ["abc", "def"]
}

test "a grid that's mirrored about its middle takes the nearest places, and comes back" {
  (matrix, area, rows, stated): (Matrix, Frame, List<Text>, F64) = each(
    (Matrix { xx: -1.0, xy: 0.0, yx: 0.0, yy: 1.0 }, frame(0, 0, 3, 2), ["cba", "fed"], 0.0),
    (Matrix { xx: 0.0, xy: 1.0, yx: 1.0, yy: 0.0 }, frame(1, 0, 2, 3), ["ad", "be", "cf"], 0.7072),
  )

  grid = grid_of(["abc", "def"])
  plan = Plan.of(matrix, pivot: grid.frame.middle())
  moved = grid.moved_by(plan)
  expect moved.frame == area and rows_of(moved) == rows and plan.max_error() == stated
  restored = moved.moved_by(plan.inverse())
  expect restored.frame == grid.frame and rows_of(restored) == ["abc", "def"]
}

test "a half goes to the greater coordinate on both sides of zero" {
  plan = Plan.rotation(0.0, target: position(2.5, -0.25))
  (from, to) = each((-4, -1), (-3, 0), (-2, 1), (0, 3))
  expect plan.move(at(i32(from), 0)) == at(i32(to), 0) and plan.max_error() == 0.5591
}

test "the last bit of a pivot decides which way a half goes" {
  half = position(0.5, 0.5)
  expect Plan.rotation(0.0, position(5e-324, -5e-324), half).move(at(0, 0)) == at(0, 1)
  expect Plan.rotation(0.0, position(5e-324, 0.0), origin).max_error() == 0.0001
}

test "the inverse restores a cell, though that takes a half to the lesser coordinate" {
  plan = Plan.rotation(0.0, target: position(0.5, 0.0))
  expect plan.move(at(0, 0)) == at(1, 0) and plan.inverse().move(at(1, 0)) == at(0, 0)
  expect plan.inverse().max_error() == 0.5001
}

test "the inverse of a skewed whole matrix may state far more, and still restores a cell" {
  plan = Plan.of(Matrix { xx: 1.0, xy: 100.0, yx: 0.0, yy: 1.0 }, origin, position(0.0, 0.5))
  expect plan.max_error() == 0.5001 and plan.move(at(0, 0)) == at(0, 1)
  expect plan.inverse().max_error() == 50.0026 and plan.inverse().move(at(0, 1)) == at(0, 0)
}

test "a matrix of whole numbers is exact, up to the largest" (bits: SlopeBits, seed: u32) {
  var rng = random.new(seed)
  ideal = whole_map(edit rng, each(1, -1), bits)
  plan = Plan.of(ideal)
  expect plan.max_error() == 0.0 and plan.inverse().max_error() == 0.0
  check_rules(plan, ideal, with_narrow_band(sample_points(seed), plan))
}

test "a whole matrix takes every cell to the nearest place, and states the miss" (seed: u32) {
  var rng = random.new(seed)
  ideal = each(
    Matrix.rotation(90.0 * F64(rng.below(4))),
    whole_map(edit rng, rng.below(2) * 2 - 1, 1 + rng.below(31), shears: rng.below(20)),
  )

  (pivot, target) = (some_position(edit rng), some_position(edit rng))
  plan = Plan.of(ideal, pivot, target)
  half = Integer.from_int(1).shl(2399)
  for from in with_narrow_band(sample_points(seed), plan) {
    to = plan.move(from) catch _ { continue }
    (x, y) = exact_gaps(ideal, from, to, pivot, target)
    expect [x, y].all(gap => gap.compare(half.neg()) > 0 and gap.compare(half) <= 0)
    expect (plan.max_error() == 0.0) == (x.is_zero() and y.is_zero())
    expect 0.0 <= plan.max_error() - in_cells(x).hypot(in_cells(y)) <= 0.00011
  }
}
