// The rules in NOTES.md that span several calls, proved of the functions that users call. Users
// can't import this file.

import ./grid { Grid }
import ./plan { Plan, keeps_apart, moves_back }
import ./steps { Point }

pub fn cells_never_land_together(plan: Plan, a: Point, b: Point) -> Bool {
  claim result

  to_a = plan.move(a) catch _ { return true }
  to_b = plan.move(b) catch _ { return true }
  if to_a != to_b { return true }
  proof keeps_apart(plan, a, b)
  a == b
}

// The inverse never refuses a cell that the plan has moved.
pub fn the_inverse_restores_a_cell(plan: Plan, from: Point) -> Bool {
  claim succeeds and result

  to = plan.move(from) catch _ { return true }
  back = plan.inverse()
  proof moves_back(plan, back, from, to)
  back.move(to) == from
}

// A generic function's claims are only proved for the types that something gives it.
pub fn move_labels(plan: Plan, take cells: Map<Point, Text>) -> Map<Point, Text> {
  plan.move_cells(cells)
}

pub fn move_labeled_grid(plan: Plan, take grid: Grid<Text>, max_area: Size) -> Grid<Text> {
  grid.moved_by(plan, max_area)
}

pub fn a_grid_gives_back_its_values(
  values: [Text],
  width: Size,
  corner: Point,
  background: Text,
) -> Bool {
  claim result

  grid = Grid.of(copy values, width, corner) catch _ { return true }
  grid.values(background) == values
}
