# rotations
Rotates pixel art and labeled grids without losing a cell. Rounding each rotated coordinate drops
some cells and doubles others. This package makes a rotation, or any other linear map that preserves
area, out of quarter turns and shears that slide whole rows or columns by whole steps. So every cell
gets a place of its own, and can move back.

Add it to a Stet program with `stet add DIR local/rotations`, where DIR is this folder.

```stet
import local/rotations { Grid, Matrix, Plan, Point }

fn main() {
  plan = Plan.rotation(45.0)
  Console.print("{plan.max_error()}")  // 1.0708

  // Plans rotate about (0, 0), so `corner` puts the middle of this grid there.
  letters = Grid.of("abcdefghi".char_list(), width: 3, corner: Point { x: -1, y: -1 })
  turned = letters.moved_by(plan)
  for row in turned.values(background: '.').chunks(turned.frame.width) {
    Console.print(row.map(letter => "{letter}").join(""))  // .a. db. gec .hf .i.
  }

  restored = turned.moved_by(plan.inverse())
  Console.print("{restored.values('.') == letters.values('.')}")  // true

  // Scattered cells go in a Map, and any matrix whose determinant is 1 or -1 has a plan.
  squeeze = Plan.of(Matrix { xx: 2.0, xy: 0.0, yx: 0.0, yy: 0.5 })
  towns = Map<Point, Text>.of_pairs([(Point { x: 10, y: 40 }, "Ely")])
  for place, name in squeeze.move_cells(towns) {
    Console.print("{name} is at {place.x}, {place.y}")  // Ely is at 20, 20
  }
}
```

| Call | What it does |
|-|-|
| `Plan.rotation(degrees)` | Plans a rotation. A positive angle turns x toward y, which is clockwise if y grows downward. |
| `Plan.of(matrix)` | Plans the map from (x, y) to (xx·x + xy·y, yx·x + yy·y). If its entries were rounded, as in 0.866, pass `matrix.normalized()`. |
| `plan.max_error()` | The farthest that any cell can land from its ideal position. It's under 1.12 cells for a rotation, and 0 for a quarter turn or a matrix of whole numbers. |
| `plan.inverse()` | The plan that puts every cell back. Planning the opposite angle afresh may not. |
| `"{plan}"`, `plan.matrix` | Its steps in words, and the map that it follows. |
| `plan.move(point)` | Moves one place. |
| `plan.move_points(set)`, `plan.move_cells(map)` | Moves a Set of places, or a Map from places to values of any type. |
| `Grid.of(values, width, corner)` | Makes a grid from its rows. `Grid.with_holes` takes optional values. |
| `grid.moved_by(plan)` | Moves a grid into the smallest frame that holds its cells. |
| `grid.frame`, `grid.get(point)`, `grid.values(background)` | Reads a grid. |

Coordinates are `i32`s, and a move that would overflow one fails with `Overflow`. A bad angle or
matrix fails with `BadMap`, and a bad grid with `BadGrid`. `moved_by` fails with `TooLarge` if the new
frame would have more than 2^30 places, which its `max_area` parameter changes.

## Demo and speed
    stet build demo/main.stet -o tmp/demo && tmp/demo 20
    stet build bench/main.stet -o tmp/bench && tmp/bench 4096

The demo draws a sprite that's rotated by a plan, beside one that's rotated by plain rounding. On one
core, planning a rotation takes about 0.1 ms, and moving a grid about 30 ns a cell, or half a second
for 4096 by 4096. While it's moved, a grid needs 12 bytes of scratch space for each place.

## What's proved
- No two cells land together, under any plan.
- The inverse plan accepts every cell that the plan has moved, and puts it back exactly.
- Every cell lands within the plan's error bound of where the plan's matrix would put it, anywhere
  in the range of coordinates. That's proved in exact integers. Converting the matrix to those
  integers, and the bound to the float that `max_error` returns, is only tested.
- A cell is refused exactly when its destination doesn't fit in an `i32`, or a place on its way
  doesn't fit in 64 bits. A set, a map or a grid fails with `Overflow` exactly when one of its cells
  is refused.
- A moved set, map or grid has each cell where `move` sends it, with its value, and has no others.
  For maps and grids, the proof is checked with Text values.

## What's only tested
- The sines and cosines of angles, and which matrices are accepted.
- That the chosen factoring has the smallest bound, and how small that is: under 1.12 for rotations,
  and 0 for quarter turns and whole matrices.
- Making a grid, reading its `values`, that a moved grid's frame is the smallest, and `TooLarge`.
