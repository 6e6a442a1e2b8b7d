# rotations
Rotates pixel art and labeled grids without losing a cell. Rounding each rotated coordinate drops
some cells and doubles others. This package makes a rotation, or any other linear map that preserves
area, out of quarter turns and shears that slide whole rows or columns by whole steps. So every cell
gets a place of its own, and can move back.

Add it to a Stet program with `stet add DIR local/rotations`, where DIR is this folder.

```stet
import local/rotations { Grid, Matrix, Plan, Point }

fn main() {
  plan = Plan.rotation(45.0)
  Console.print("{plan.max_error()}")  // 1.0708

  // Plans rotate about (0, 0), so `corner` puts the middle of this grid there.
  letters = Grid.of("abcdefghi".char_list(), width: 3, corner: Point { x: -1, y: -1 })
  turned = letters.moved_by(plan)
  for row in turned.values(background: '.').chunks(turned.frame.width) {
    Console.print(row.map(letter => "{letter}").join(""))  // .a. db. gec .hf .i.
  }

  restored = turned.moved_by(plan.inverse())
  Console.print("{restored.values('.') == letters.values('.')}")  // true

  // Scattered cells go in a Map, and any matrix whose determinant is 1 or -1 has a plan.
  squeeze = Plan.of(Matrix { xx: 2.0, xy: 0.0, yx: 0.0, yy: 0.5 })
  towns = Map<Point, Text>.of_pairs([(Point { x: 10, y: 40 }, "Ely")])
  for place, name in squeeze.move_cells(towns) {
    Console.print("{name} is at {place.x}, {place.y}")  // Ely is at 20, 20
  }
}
```

| Call | What it does |
|-|-|
| `Plan.rotation(degrees)` | Plans a rotation. A positive angle turns x toward y, which is clockwise if y grows downward. |
| `Plan.of(matrix)` | Plans the map from (x, y) to (xx·x + xy·y, yx·x + yy·y). If its entries were rounded, as in 0.866, pass `matrix.normalized()`. |
| `plan.max_error()` | The farthest that any cell can land from its ideal position. It's under 1.12 cells for a rotation, and 0 for a quarter turn or a matrix of whole numbers. |
| `plan.inverse()` | The plan that puts every cell back. Planning the opposite angle afresh may not. |
| `"{plan}"`, `plan.matrix` | Its steps in words, and the map that it follows. |
| `plan.move(point)` | Moves one place. |
| `plan.move_points(set)`, `plan.move_cells(map)` | Moves a Set of places, or a Map from places to values of any type. |
| `Grid.of(values, width, corner)` | Makes a grid from its rows. `Grid.with_holes` takes optional values. |
| `grid.moved_by(plan)` | Moves a grid into the smallest frame that holds its cells. |
| `grid.frame`, `grid.get(point)`, `grid.values(background)` | Reads a grid. |

Coordinates are `i32`s, and a move that would overflow one fails with `Overflow`. A bad angle or
matrix fails with `BadMap`, and a bad grid with `BadGrid`. `moved_by` fails with `TooLarge` if the new
frame would have more than 2^30 places, which its `max_area` parameter changes.

A move that fails drops the values that it was given, which matters if they can't be copied. To be
sure of keeping those, try the move first on their places alone, or on a grid of stand-ins.

## Demo and speed
    stet build demo/main.stet -o tmp/demo && tmp/demo 20
    stet build bench/main.stet -o tmp/bench && tmp/bench 4096

The demo draws a sprite that's rotated by a plan, beside one that's rotated by plain rounding. On one
core, planning a rotation takes about 0.1 ms, and moving a grid about 30 ns a cell, or half a second
for 4096 by 4096. While it's moved, a grid needs 12 bytes of scratch space for each place.

## What's proved
These hold for every call that returns. proved.stet has the rules that span several calls.

- **No two cells land together,** under any plan. A moved set, map or grid has each cell where
  `move` sends it, with its value, and has no others. A set or a map keeps its order.
- **The inverse restores everything.** It accepts every cell, set, map or grid that the plan has
  moved, and puts it back exactly. A grid needs no more `max_area` on the way back than it had to
  begin with. A picture with at least one pixel, and no holes, gets back its frame and its `values`.
- **Quarter turns have no error.** The plan and its inverse both state 0. Each cell lands exactly
  where it should, and is refused only if that's out of range. The proof covers the four matrices,
  and each angle that std's `floor_mod` reduces to 0, 90, 180 or 270. That it does so is proved for
  the multiples of 90 from -360 to 360, and only tested beyond them.
- **Every cell lands within `plan.max_error()` of where `plan.matrix` would put it,** anywhere in
  the range of coordinates. The claim uses the exact values of those floats. Its last link is
  checked at run time, as the next section says.
- **An inverse plan's matrix is the inverse of the plan's,** exactly so if the determinant is exactly
  1 or -1. Otherwise it's the true inverse times the size of the determinant.
- **The smallest bound wins.** Of the factorings that are tried, none would state a smaller
  distance, or the same one in fewer steps. Which ones are tried is only tested.
- **Overflow is refused.** A cell is refused exactly when its destination doesn't fit in an `i32`, or
  a place on its way doesn't fit in 64 bits. A set, a map or a grid fails with `Overflow` exactly
  when one of its cells is refused, and names such a cell.
- **A moved grid gets the smallest frame that holds its cells.** If no cell is refused, it fails with
  `TooLarge` exactly when that frame has more than `max_area` places, and reports that frame's size.
- **A grid holds what it was given.** `Grid.of` and `Grid.with_holes` put the values in rows from the
  corner, and fail exactly when the rows are ragged or out of range. `get` and `values` read them
  back, with the background in the holes.

The claims on maps and grids are generic, and are proved for the types of value that this package
gives them, which include Text for both and `u32` for grids.

## What's checked at run time
The error bound is proved in exact integers, and then floats take its square root and round it up.
Whenever a plan is made, that float is checked against the bound in exact arithmetic, and planning
would panic if it fell short. That it never does is only tested.

## What's only tested
- That an angle's matrix has the right sine and cosine, apart from quarter turns. `max_error` has a
  margin for their last bits.
- Which other matrices are accepted, `determinant` and `normalized`, and that planning always ends
  without a panic.
- That the best of the factorings in NOTES.md is among those tried, and that its bound isn't loose.
  For that, the stated distance is compared with a model that tries all the whole shears that could
  win, for maps that stretch up to 50 times.
- How small the stated distance is: under 1.12 for rotations, and 0 for whole matrices other than
  quarter turns.
- That a cell is only refused if its ideal position is out of range, or within `max_error` of that.
- The default `max_area`, and the words for plans and failures.
