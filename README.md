# rotations
Rotates pixel art and labeled grids without losing a cell. Rounding each rotated coordinate drops
some cells and doubles others. This package makes a rotation, or any other linear map that preserves
area, out of quarter turns and shears that slide whole rows or columns by whole steps. So every cell
gets a place of its own, and can move back.

Add it to a Stet program with `stet add DIR local/rotations`, where DIR is this folder.

```stet
import local/rotations { Frame, Grid, Matrix, Plan, Point, Position }

fn main() {
  // This sprite is 4 by 4, so its middle is (1.5, 1.5), which lies between cells.
  sprite = Grid.of("abcdefghijklmnop".char_list(), width: 4)
  plan = Plan.rotation(45.0, pivot: sprite.frame.middle())
  Console.print("{plan.max_error()}")  // 1.0708

  turned = sprite.moved_by(plan)
  for row in turned.rows(background: '.') {
    Console.print(row.map(letter => "{letter}").join(""))  // ..eab. mifgc. .njkhd .opl..
  }

  restored = turned.moved_by(plan.inverse())
  Console.print("{restored.values('.') == sprite.values('.')}")  // true

  // On a canvas, it has the frame that you choose at every angle, with holes around it.
  framed = sprite.moved_onto(plan, canvas: Frame { left: -2, top: -1, width: 8, height: 6 })
  for row in framed.rows(background: '.') {
    // ........ ...eab.. .mifgc.. ..njkhd. ..opl... ........
    Console.print(row.map(letter => "{letter}").join(""))
  }

  // With its first frame as the canvas, it fits its old slot, even if it had an empty border.
  put_back = framed.moved_onto(plan.inverse(), canvas: sprite.frame)
  Console.print("{put_back.frame == sprite.frame}")  // true
  Console.print("{put_back.values('.') == sprite.values('.')}")  // true

  // This turns it about a hinge on its left edge, and puts the hinge somewhere else.
  hinge = Position { x: -0.5, y: 1.5 }
  swing = Plan.rotation(90.0, pivot: hinge, target: Position { x: 100.0, y: 40.25 })
  Console.print("{swing}")  // shift by (1, -1), turn 90 degrees, shift by (101, 40)

  // Scattered cells go in a Map, and any matrix whose determinant is 1 or -1 has a plan.
  squeeze = Plan.of(Matrix { xx: 2.0, xy: 0.0, yx: 0.0, yy: 0.5 })
  towns = Map<Point, Text>.of_pairs([(Point { x: 10, y: 40 }, "Ely")])
  for place, name in squeeze.move_cells(towns) {
    Console.print("{name} is at {place.x}, {place.y}")  // Ely is at 20, 20
  }
}
```

A plan turns about its **pivot**, which lands on its **target**. So a cell's ideal position is
target + matrix × (cell − pivot). Each is a `Position`, whose whole numbers are cells' centers. The
pivot defaults to (0, 0), and the target to the pivot.

| Call | What it does |
|-|-|
| `Plan.rotation(degrees, pivot, target)` | Plans a rotation. A positive angle turns x toward y, which is clockwise if y grows downward. |
| `Plan.of(matrix, pivot, target)` | Plans the map from (x, y) to (xx·x + xy·y, yx·x + yy·y). If its entries were rounded, as in 0.866, pass `matrix.normalized()`. |
| `plan.max_error()` | The farthest that any cell can land from its ideal position. It's under 1.12 cells for a rotation whose pivot and target are within a million of (0, 0) on each axis. For a quarter turn or a matrix of whole numbers, it's how far every cell misses, which is 0 if the ideal positions are whole. |
| `plan.inverse()` | The plan that puts every cell back, with the pivot and target swapped. Planning the opposite angle afresh may not. |
| `"{plan}"`, `plan.matrix`, `plan.pivot`, `plan.target` | Its steps in words, and the map that it follows. |
| `plan.move(point)` | Moves one place. |
| `plan.move_points(set)`, `plan.move_cells(map)` | Moves a Set of places, or a Map from places to values of any type. |
| `Grid.of(values, width, corner)` | Makes a grid from its rows. `Grid.with_holes` takes optional values. |
| `grid.moved_by(plan)` | Moves a grid into the smallest frame that holds its cells. |
| `grid.moved_onto(plan, canvas)` | Moves a grid into exactly that `Frame`, which is in the coordinates where the cells land. A place that no cell reaches is a hole. |
| `grid.frame`, `grid.get(point)`, `grid.values(background)` | Reads a grid. |
| `grid.rows(background)` | Its values with a list for each row, to print or draw. A frame with no places, such as a moved blank sprite's, has no rows. |
| `grid.into_slots()` | Takes a grid apart into its frame's places, row by row, each with its value or as `none`. This gives back values that can't be copied. |
| `grid.frame.middle()` | The pivot about which a grid turns in place. |

A rotation within 0.0001 degrees of a multiple of 90, as a right angle in 32-bit radians is, doesn't
tear a sprite. Each cell that's within 2,048 of the pivot on each axis lands just where that multiple
puts it, whether you give an angle or a matrix. The ideal positions still follow the angle that you
gave, and the plan may state up to 0.01 more than it otherwise would.

If a map stretches up to 10 times, and its pivot and target are (0, 0), its plan states no more than
0.001 over the best factoring into any whole matrix, up to three shears that may round, and any whole
matrix. Elsewhere a better factoring may exist, as for a greater stretch, or a fraction in the pivot
or target. No factoring changes area, so a determinant that misses 1 or -1 by more than the floats'
last bits adds to the distance.

**Another version of this package may plan the same map differently.** So only the plan that made a
move is sure to undo it, by its `inverse()`.

Coordinates are `i32`s, and a move that would overflow one fails with `Overflow`. A bad angle,
matrix, pivot or target fails with `BadMap`, and a bad grid with `BadGrid`. `moved_by` and
`moved_onto` fail with `TooLarge` if the new frame would have more than 2^30 places, which their
`max_area` parameter changes.

A matrix that flattens the plane can't be normalized, and planning the result fails with `not_finite`.
`normalized` takes a determinant for 0 if it's no more than 1e-15 of |xx·yy| + |xy·yx|, unless the
matrix is accepted as it stands.

A canvas never crops. If a cell would land outside it, `moved_onto` fails with `OffCanvas`, which
says which cell and where. Like any `Frame`, a canvas has to lie within the range of coordinates, and
making one that reaches past it panics.

A move that fails drops the values that it was given, which matters if they can't be copied. To be
sure of keeping those, try the move first on their places alone, or on a grid of stand-ins.

## Demo and speed
    stet build demo/main.stet -o tmp/demo && tmp/demo 20
    stet build bench/main.stet -o tmp/bench && tmp/bench 4096

The demo turns a sprite of odd size and one of even size about their middles, by a plan and by plain
rounding. On one core, planning a rotation takes about 0.1 ms, or 0.16 ms if the pivot or target has
a fraction. Most other maps take under 1 ms, and the slowest that we've found takes under 20 ms.
Moving a grid takes about 30 ns a cell, or half a second for 4096 by 4096, with or without a canvas.
While it's moved, a grid needs 12 bytes of scratch space for each place.

## What's proved
These hold for every call that returns. proved.stet has the rules that span several calls. The rules
on maps and grids are proved for Text values, and those on grids for `u32` too. Other types run the
same code, but have no proof of their own.

Of every plan, including an inverse:

- **No two cells land together.** A moved set, map or grid has each cell where `move` sends it, with
  its value, and has no others. A set or a map keeps its order.
- **The inverse restores everything.** It accepts every cell, set, map or grid that the plan has
  moved, and puts each cell back exactly. For a grid, a `max_area` as large as its first frame is
  always enough. With that frame as the canvas, it gets back its holes and its border too. A picture
  with at least one pixel and no holes gets its frame back even without a canvas.
- **Every cell lands within `plan.max_error()` of its ideal position,** anywhere in the range of
  coordinates. That position is worked out, with no rounding, from the plan's matrix, pivot and
  target, which are the ones that you gave. This relies on the two checks in the next section.
- **An inverse plan has the inverse matrix,** and the pivot and target swapped. If the determinant
  isn't exactly 1 or -1, that matrix is the true inverse times the size of the determinant.
- **Overflow is refused.** A cell is refused exactly when its destination doesn't fit in an `i32`, or
  a place on its way doesn't fit in 64 bits. A set, a map or a grid fails with `Overflow` exactly
  when one of its cells is refused, and names such a cell. But if a canvas is too large as well, the
  failure is `TooLarge`.

Of a plan from `Plan.of` or `Plan.rotation`:

- **A sprite comes out the same wherever it sits.** If a cell and the pivot move by exactly the same
  whole amount, and the target stays put, the cell lands where it did, or is still refused. If the
  target moves by exactly a whole amount, so does each destination, unless that takes it out of
  range. A target that you leave out moves with the pivot.
- **Quarter turns never tear a picture.** About any pivot and target, each cell goes to the place
  nearest its ideal position, with halves going to the greater coordinate, and is refused only if
  that's out of range. With no pivot or target, the plan and its inverse both state 0. This is proved
  for the four matrices and the multiples of 90 from -360 to 360, and only tested for larger angles.
- **Nor does a rotation that's taken to be a hair off one.** About any pivot and target, each cell
  within 2,048 of the pivot on each axis lands where that quarter turn puts it, or is refused by
  both. Telling which angles and matrices are within 0.0001 degrees, and of which turn, is only
  tested.
- **Of the factorings that are tried, the smallest bound wins,** and then the fewest steps. They're
  compared with the whole parts of the pivot and target left out, and for a matrix of whole numbers,
  about (0, 0). Which ones are tried, and how well each is fitted to the pivot and target, is only
  tested. One that isn't tried may do better.

Those four don't cover an inverse plan, which just retraces the steps. It may take a half to the
lesser coordinate, and for a skewed matrix its `max_error` can be far larger than the plan's.

Of grids:

- **A grid holds what it was given.** `Grid.of` and `Grid.with_holes` put the values in rows from the
  corner, and fail exactly when the rows are ragged or out of range. `get` and `values` read them
  back, and `values` puts the background in the holes.
- **Taking a grid apart gives each value once, in its place.** `into_slots` has one item for each
  place in the frame, which is what `get` finds there. This one is proved for a type that can't be
  copied.
- **Without a canvas, a moved grid gets the smallest frame that holds its cells.** If no cell is
  refused, it fails with `TooLarge` exactly when that frame has more than `max_area` places, and
  reports that frame's size.
- **A grid that's moved onto a canvas has that frame, and the same cells as it would without one.**
  The move succeeds exactly when the canvas has at most `max_area` places and every cell lands on it.
  It fails with `TooLarge` exactly when the canvas has more, and reports the canvas's size. An
  `OffCanvas` names a cell that would land outside it, and where.

## What's checked at run time
The error bound is proved in exact integers, and then floats take its square root and round it up.
Whenever a plan is made, that float is checked against the bound in exact arithmetic, and planning
would panic if it fell short. Planning about a pivot also drops trailing zeros from its exact
numbers, and would panic if it dropped anything else. Planning a hair off a quarter turn checks that
its slopes are slight, and would panic if they weren't. That none of these happens is only tested.

## What's only tested
- That an angle's matrix has the right sine and cosine, apart from quarter turns. `max_error` has a
  margin for their last bits.
- Which other matrices are accepted, `determinant` and `normalized`, and that planning always ends
  without a panic.
- That the best of the factorings in NOTES.md is among those tried, and that its bound isn't loose.
  For that, the stated distance is compared with two models. One tries any whole matrix before and
  after the shears, for maps that stretch up to 10 times. The other only tries one before them, for
  maps that stretch up to 50 times.
- How small the stated distance is: under 1.12 for rotations, and just the cells' common miss for
  whole matrices, including quarter turns that have a pivot or a target. Also that keeping a sprite
  whole near a quarter turn adds at most 0.01.
- That whole matrices other than quarter turns take each cell to the nearest place.
- That a rotation between two centers or two corners is symmetric.
- A grid's `rows`, a frame's middle, and which reason a bad pivot or target is refused with.
- That a cell is only refused if its ideal position is out of range, or within `max_error` of that.
- The default `max_area`, and the words for plans and failures.
