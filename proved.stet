// The rules in NOTES.md that span several calls, proved of the functions that users call. Users
// can't import this file. A generic function's claims are only proved for the types that something
// gives it, so these calls also get the claims on maps and grids proved for Text.

import ./grid { Frame, Grid, every_position_has_a_place, inner_frames_are_smaller }
import ./matrix { Matrix, is_turn_by }
import ./near_turn { NearTurn, is_in_reach, reach }
import ./plan { Plan, is_nearest_to_turned, keeps_apart, moves_alike, moves_all_back, moves_back }
import ./position { Position }
import ./steps { Point, Stop, point_at }

pub fn cells_never_land_together(plan: Plan, a: Point, b: Point) -> Bool {
  claim result

  to_a = plan.move(a) catch _ { return true }
  to_b = plan.move(b) catch _ { return true }
  if to_a != to_b { return true }
  proof keeps_apart(plan, a, b)
  a == b
}

// The inverse never refuses a cell that the plan has moved.
pub fn the_inverse_restores_a_cell(plan: Plan, from: Point) -> Bool {
  claim succeeds and result

  to = plan.move(from) catch _ { return true }
  back = plan.inverse()
  proof moves_back(plan, back, from, to)
  back.move(to) == from
}

// About (0, 0), every multiple of 90 degrees has a plan that states no error, and so does its
// inverse. A cell lands exactly where it should, and is refused only if that place isn't a Point.
pub fn quarter_turns_have_no_error(degrees: F64, quarters: Int, from: Point) -> Bool {
  proved require is_turn_by(degrees, quarters)

  claim succeeds and result

  (x, y) = match quarters {
    0 => (Int(from.x), Int(from.y))
    1 => (-Int(from.y), Int(from.x))
    2 => (-Int(from.x), -Int(from.y))
    else => (Int(from.y), -Int(from.x))
  }

  plan = Plan.rotation(degrees)
  prove plan.is_turn(quarters)
  prove plan.destination(from) == Stop { x, y }.point()
  if plan.max_error() != 0.0 or plan.inverse().max_error() != 0.0 { return false }
  to = plan.move(from) catch _ { return i32.of(x) is none or i32.of(y) is none }
  to.x == x and to.y == y
}

// About any pivot, such a turn takes a cell to the place that's nearest its ideal position.
pub fn quarter_turns_never_tear(
  degrees: F64,
  quarters: Int,
  pivot: Position,
  target: Position,
  from: Point,
  nearest: Stop,
) -> Bool {
  proved require is_turn_by(degrees, quarters), pivot.is_in_range(), target.is_in_range()
  proved require is_nearest_to_turned(nearest, from, quarters, pivot, target)

  claim succeeds and result

  landing(Plan.rotation(degrees, pivot, target), from) == nearest.point()
}

// The code and its claims share the reach, so this holds both to the number that's promised.
claim reach == 2048

// A rotation that's a hair off such a turn takes a cell near the pivot to the same place.
pub fn a_hair_off_a_turn_changes_nothing(
  matrix: Matrix,
  degrees: F64,
  pivot: Position,
  target: Position,
  from: Point,
  nearest: Stop,
) -> Bool {
  proved require NearTurn.of(matrix) is some(near)
    and is_turn_by(degrees, near.quarters)
    and is_nearest_to_turned(nearest, from, near.quarters, pivot, target)
  proved require is_in_reach(from, pivot)

  claim succeeds and result

  plan = Plan.of(matrix, pivot, target) catch _ { return true }
  landing(plan, from) == landing(Plan.rotation(degrees, pivot, target), from)
}

// If a cell and the pivot move by the same whole amount, it lands where it did, or is still
// refused.
pub fn a_sprite_may_sit_anywhere(
  matrix: Matrix,
  pivot: Position,
  target: Position,
  from: Point,
  other_pivot: Position,
  there: Point,
) -> Bool {
  proved require other_pivot.is_moved(pivot, there.x - from.x, there.y - from.y)

  claim result

  plan = Plan.of(matrix, pivot, target) catch _ { return true }
  other = Plan.of(matrix, other_pivot, target) catch _ { return true }
  proof moves_alike(plan, other, from, there, 0, 0)
  proof moves_alike(other, plan, there, from, 0, 0)
  landing(other, there) == landing(plan, from)
}

// If the target moves by a whole amount, so does each destination, unless it's then out of range.
pub fn a_sprite_may_land_anywhere(
  matrix: Matrix,
  pivot: Position,
  target: Position,
  from: Point,
  other_target: Position,
  by: Stop,
) -> Bool {
  proved require other_target.is_moved(target, by.x, by.y)

  claim result

  plan = Plan.of(matrix, pivot, target) catch _ { return true }
  other = Plan.of(matrix, pivot, other_target) catch _ { return true }
  to = landing(plan, from) else return true
  proof moves_alike(plan, other, from, from, by.x, by.y)
  (x, y) = (i128(to.x) + by.x, i128(to.y) + by.y)
  moved = landing(other, from) else return i32.of(x) is none or i32.of(y) is none
  moved.x == x and moved.y == y
}

fn landing(plan: Plan, from: Point) -> Point? {
  claim result == plan.destination(from)

  plan.move(from) catch _ { none }
}

// The prover can't follow floor_mod for every angle, so this has it work out the usual ones.
pub proof fn the_usual_angles_are_quarter_turns() {
  claim is_turn_by(0.0, 0) and is_turn_by(360.0, 0) and is_turn_by(-360.0, 0)
  claim is_turn_by(90.0, 1) and is_turn_by(-270.0, 1)
  claim is_turn_by(180.0, 2) and is_turn_by(-180.0, 2)
  claim is_turn_by(270.0, 3) and is_turn_by(-90.0, 3)
}

pub fn the_inverse_restores_a_set(plan: Plan, points: Set<Point>) -> Bool {
  claim succeeds and result

  moved = plan.move_points(points) catch _ { return true }
  back = plan.inverse()
  proof moves_all_back(plan, back)
  back.move_points(moved).keys() == points.keys()
}

// Comparing the entries as lists also compares their order.
pub fn the_inverse_restores_a_map(plan: Plan, cells: Map<Point, Text>) -> Bool {
  claim succeeds and result

  moved = plan.move_cells(cells) catch _ { return true }
  back = plan.inverse()
  proof moves_all_back(plan, back)
  back.move_cells(moved).entry_list() == cells.entry_list()
}

// The way back never needs more places than the grid had to begin with.
pub fn the_inverse_restores_a_grid(
  plan: Plan,
  grid: Grid<Text>,
  max_area: Size,
  place: Point,
) -> Bool {
  claim succeeds and result

  moved = grid.moved_by(plan, max_area) catch _ { return true }
  back = plan.inverse()
  proof moves_all_back(plan, back)
  prove moved.fits(grid.frame, back)  // So the way back needs a frame inside the first one.
  proof inner_frames_are_smaller(grid.frame)
  restored = moved.moved_by(back, max_area: grid.frame.width * grid.frame.height)
  restored.get(place) == grid.get(place)
}

// A picture has no holes, so its frame comes back too, and none of the background shows.
pub fn the_inverse_restores_a_picture(
  plan: Plan,
  pixels: [u32],
  width: Size,
  corner: Point,
  background: u32,
) -> Bool {
  require pixels.size > 0

  claim succeeds and result

  picture = Grid.of(copy pixels, width, corner) catch _ { return true }
  moved = picture.moved_by(plan) catch _ { return true }
  back = plan.inverse()
  proof moves_all_back(plan, back)
  prove moved.fits(picture.frame, back)
  proof inner_frames_are_smaller(picture.frame)
  restored = moved.moved_by(back, max_area: pixels.size)
  prove every place: Point { restored.get(place) == picture.get(place) }
  spec last = Point {
    x: i32(corner.x + picture.frame.width - 1),
    y: i32(corner.y + picture.frame.height - 1),
  }

  prove restored.get(corner) is not none and restored.get(last) is not none
  proof every_position_has_a_place(picture.frame)
  restored.frame == picture.frame and restored.values(background) == pixels
}

// Each place holds what it would without the canvas, even a place outside it.
pub fn a_canvas_changes_no_cell(
  plan: Plan,
  grid: Grid<Text>,
  canvas: Frame,
  max_area: Size,
  place: Point,
) -> Bool {
  claim succeeds and result

  framed = grid.moved_onto(plan, canvas, max_area) catch _ { return true }
  proof inner_frames_are_smaller(canvas)
  grid.moved_by(plan, max_area).get(place) == framed.get(place)
}

// With its first frame as the canvas, a grid comes back whole, with any holes and empty border.
pub fn the_inverse_restores_a_frame(
  plan: Plan,
  grid: Grid<u32>,
  canvas: Frame?,
  max_area: Size,
  place: Point,
) -> Bool {
  claim succeeds and result

  moved = match canvas {
    some(frame) => grid.moved_onto(plan, frame, max_area) catch _ { return true }
    none => grid.moved_by(plan, max_area) catch _ { return true }
  }

  back = plan.inverse()
  proof moves_all_back(plan, back)
  restored = moved.moved_onto(back, grid.frame, max_area: grid.frame.width * grid.frame.height)
  restored.frame == grid.frame and restored.get(place) == grid.get(place)
}

pub fn a_grid_gives_back_its_values(
  values: [Text],
  width: Size,
  corner: Point,
  background: Text,
) -> Bool {
  claim result

  grid = Grid.of(copy values, width, corner) catch _ { return true }
  grid.values(background) == values
}

pub unique type Ticket { number: Int }

pub fn a_grid_gives_back_what_cannot_be_copied(
  take slots: List<Ticket?>,
  width: Size,
  corner: Point,
) -> List<Ticket?> {
  claim if succeeds { identical(result, old slots) }

  Grid.with_holes(slots, width, corner).into_slots()
}
