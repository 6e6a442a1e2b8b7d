// Moving sets of places, and maps from places to values.

import random
import ../rotations { Grid, Overflow, Plan, Point, TooLarge }
import ./helpers { Ticket, at, places_of }
import ./samples { Hundredths, some_angle, some_position }

test "labeled cells each get their own place, and come back" (
  angle: Hundredths,
  labels: List<(i8, i8, Text)>,
) {
  cells = Map.of(labels, ((x, y, label)) => (Point { x, y }, label))
  rotation = Plan.rotation(F64(angle) / 100.0)
  moved = rotation.move_cells(cells)
  expect moved.size == cells.size
  for from, label in cells { expect moved.get(rotation.move(from)) == label }
  expect rotation.inverse().move_cells(moved).entry_list() == cells.entry_list()
  expect rotation.move_points(Set.of(cells.keys())).keys() == moved.keys()
}

test "sets, maps and grids move about a pivot as their places do" (seed: u32) {
  var rng = random.new(seed)
  (pivot, target) = (some_position(edit rng, 1000), some_position(edit rng, 1000))
  plan = Plan.rotation(some_angle(edit rng), pivot, target)
  places = List.filled_by(30, i => at(i32(i % 6), i32(i / 6)))
  cells = plan.move_cells(Map.of(places, place => (place, place)))
  grid = Grid.of(places, width: 6).moved_by(plan)
  expect cells.size == 30 and plan.move_points(Set.of(places)).keys() == cells.keys()
  for to, from in cells { expect plan.move(from) == to and grid.get(to) == from }
  expect grid.moved_by(plan.inverse()).values(background: at(-1, -1)) == places
}

test "a long thin grid needs a huge frame once it's turned, and a set of its places doesn't" {
  row = Grid.of(List.filled(16_000, 'a'), width: 16_000)
  plan = Plan.rotation(45.0)
  expect row.moved_by(plan, max_area: 1_000_000) fails TooLarge { width: 11314, height: 11314 }
  moved = plan.move_points(Set.of(places_of(row.frame)))
  expect moved.size == 16_000 and moved.keys().last() == at(11313, 11313)
}

test "one cell that would overflow refuses a whole set or map, and is named" {
  points = [Point { x: 1, y: 1 }, Point { x: i32.max_value(), y: 2_000_000_000 }]
  rotation = Plan.rotation(45.0)
  expect rotation.move_points(Set.of(points)) fails Overflow {
    from: Point { y: 2_000_000_000, .. },
  }

  expect rotation.move_cells(Map.of(points, point => (point, 0))) fails Overflow { .. }
}

test "a map of values that can't be copied is moved" {
  var cells = Map<Point, Ticket>()
  cells[Point { x: 2, y: 0 }] = Ticket { number: 7 }
  moved = Plan.rotation(90.0).move_cells(cells)
  expect moved.get(Point { x: 0, y: 2 })?.number == 7
}

test "a map's places can be tried first, so that a refusal doesn't drop its values" {
  edge = Point { x: i32.min_value(), y: 0 }
  var cells = Map<Point, Ticket>()
  cells[edge] = Ticket { number: 7 }
  expect Plan.rotation(180.0).move_points(Set.of(cells.keys())) fails Overflow { .. }
  expect cells.get(edge)?.number == 7
}
