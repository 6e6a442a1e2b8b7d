# rotations
This package rotates pixel art and labeled grids without losing a cell. If you rotate a picture by
rounding each coordinate, some cells vanish and others are doubled. This package instead uses
quarter turns and shears, which slide whole rows or columns by whole steps. So every cell gets a
place of its own, and can move back exactly.

## Turn a sprite and put it back
Add the package to a Stet program with `stet add DIR local/rotations`, where DIR is this folder.

```stet
import local/rotations { Grid, Plan }

fn main() {
  sprite = Grid.of("abcdefghijklmnop".char_list(), width: 4)
  plan = Plan.rotation(45.0, pivot: sprite.frame.middle())

  turned = sprite.moved_by(plan)
  for row in turned.rows(background: '.') {
    Console.print(row.map(letter => "{letter}").join(""))
  }

  restored = turned.moved_by(plan.inverse())
  Console.print("{restored.values('.') == sprite.values('.')}")
}
```

It prints this:

```text
..eab.
mifgc.
.njkhd
.opl..
true
```

A **grid** holds values of any type in a rectangle, which is called its **frame**. A place with no
cell, such as each dot above, is a **hole**.

A **plan** is the list of steps that makes one rotation, and you can use it on any number of grids.
To put a sprite back, move it by the plan's `inverse()`. Planning the opposite angle afresh may not
restore it.

A cell's **ideal position** is where an exact rotation would put it, which is usually between
places. Each plan states the farthest that any cell can land from there. That's `plan.max_error()`,
and for this plan it's 1.0708 cells.

## Keep the same frame with a canvas
`moved_by` gives a grid the smallest frame that holds its cells, so the frame changes with the
angle, and any empty border is dropped. To choose the frame yourself, move the grid onto a
**canvas**. With its first frame as the canvas, a sprite goes back into its old slot, border and
all.

```stet
import local/rotations { Frame, Grid, Plan }

fn main() {
  sprite = Grid.of("abcdefghijklmnop".char_list(), width: 4)
  plan = Plan.rotation(45.0, pivot: sprite.frame.middle())

  framed = sprite.moved_onto(plan, canvas: Frame { left: -2, top: -1, width: 8, height: 6 })
  Console.print("{framed.frame.width} by {framed.frame.height}")  // 8 by 6

  put_back = framed.moved_onto(plan.inverse(), canvas: sprite.frame)
  Console.print("{put_back.frame == sprite.frame}")  // true
  Console.print("{put_back.values('.') == sprite.values('.')}")  // true
}
```

## Turn about a hinge
A plan turns about its **pivot**, which lands on its **target**. The pivot defaults to (0, 0), and
the target to the pivot. Each is a `Position`, whose whole numbers are the centers of cells. So the
middle of a 4 by 4 sprite is (1.5, 1.5), which is a corner where four cells meet.

```stet
import local/rotations { Plan, Position }

fn main() {
  // This turns a 4 by 4 sprite about the middle of its left edge, and puts that somewhere else.
  hinge = Position { x: -0.5, y: 1.5 }
  swing = Plan.rotation(90.0, pivot: hinge, target: Position { x: 100.0, y: 40.25 })
  Console.print("{swing}")  // shift by (1, -1), turn 90 degrees, shift by (101, 40)
}
```

## Use a matrix, or move scattered cells
Any matrix that preserves area has a plan. That means that its determinant is 1 or -1, as it is for
a shear, a squeeze or a reflection. A cell's ideal position is then target + matrix × (cell −
pivot). The package tries many **factorings**, which are ways to make the matrix out of steps, and
takes the one that states the smallest distance.

Cells that don't fill a rectangle can go in a Set of places, or in a Map from places to values.

```stet
import local/rotations { Matrix, Plan, Point }

fn main() {
  squeeze = Plan.of(Matrix { xx: 2.0, xy: 0.0, yx: 0.0, yy: 0.5 })
  towns = Map<Point, Text>.of_pairs([(Point { x: 10, y: 40 }, "Ely")])
  for place, name in squeeze.move_cells(towns) {
    Console.print("{name} is at {place.x}, {place.y}")  // Ely is at 20, 20
  }
}
```

## The calls
| Call | What it does |
|-|-|
| `Plan.rotation(degrees, pivot, target)` | Plans a rotation. A positive angle turns x toward y, which is clockwise if y grows downward. |
| `Plan.of(matrix, pivot, target)` | Plans the map from (x, y) to (xx·x + xy·y, yx·x + yy·y). If its entries were rounded, as in 0.866, pass `matrix.normalized()`. |
| `plan.max_error()` | Gives the farthest that any cell can land from its ideal position. |
| `plan.inverse()` | Gives the plan that puts every cell back, with the pivot and target swapped. |
| `"{plan}"`, `plan.matrix`, `plan.pivot`, `plan.target` | Give its steps in words, and the map that it follows. |
| `plan.move(point)` | Moves one place. |
| `plan.move_points(set)`, `plan.move_cells(map)` | Move a Set of places, or a Map from places to values of any type. |
| `Grid.of(values, width, corner)` | Makes a grid from its rows. `Grid.with_holes` takes optional values. |
| `grid.moved_by(plan)` | Moves a grid into the smallest frame that holds its cells. |
| `grid.moved_onto(plan, canvas)` | Moves a grid into exactly that `Frame`, which is in the coordinates where the cells land. A place that no cell reaches is a hole. |
| `grid.frame`, `grid.get(point)`, `grid.values(background)` | Read a grid. |
| `grid.rows(background)` | Gives its values with a list for each row, to print or draw. A frame with no places, such as a moved blank sprite's, has no rows. |
| `grid.into_slots()` | Takes a grid apart into its frame's places, row by row, each with its value or as `none`. This gives back values that can't be copied. |
| `grid.frame.middle()` | Gives the pivot about which a grid turns in place. |

## Limits
### How far a cell can miss
- A rotation states under 1.12 cells, if its pivot and target are within a million of (0, 0) on each
  axis.
- For a quarter turn or a matrix of whole numbers, every cell misses by the same distance, and the
  plan states that. It's 0 if the ideal positions are whole.
- If a map stretches up to 10 times, and its pivot and target are (0, 0), its plan states no more
  than 0.001 over the best factoring into any whole matrix, up to three shears that may round, and
  any whole matrix. Elsewhere a better factoring may exist, as for a greater stretch, or a fraction
  in the pivot or target.
- No factoring changes area. So a determinant that misses 1 or -1 by more than the floats' last bits
  adds to the distance.

### A sprite's shape
- A rotation within 0.0001 degrees of a multiple of 90, as a right angle in 32-bit radians is,
  doesn't tear a sprite. Each cell that's within 2,048 of the pivot on each axis lands just where
  that multiple puts it, whether you give an angle or a matrix. The ideal positions still follow the
  angle that you gave, and the plan may state up to 0.01 more than it otherwise would.
- A sprite with one odd and one even side may come out lopsided when it's turned about its middle.
  For a 16 by 15 sprite at 30 degrees, 15 of the 120 pairs of opposite cells don't land opposite
  each other. A rotation is only sure to be symmetric if its pivot and target are both centers, or
  both corners.
- Pivots in decimals, such as 0.1 and 100.1, don't differ by exactly a whole amount, so a cell may
  land one place off when a sprite moves between them. Floats hold halves, quarters and eighths
  exactly, so pivots such as 0.125 and 100.125 agree.

### Undoing a move
- **Another version of this package may plan the same map differently.** So only the plan that made
  a move is sure to undo it, by its `inverse()`.
- An inverse plan just retraces the steps. It may take a half to the lesser coordinate, and for a
  skewed matrix its `max_error` can be far larger than the plan's.

### Memory
- A moved grid's frame may have up to 2^30 places. To change that, give `moved_by` or `moved_onto` a
  `max_area`.
- A long thin grid can take gigabytes within the default `max_area`, since holes take memory too.
  One row of 16,000 short Texts, turned 45 degrees, gets a frame of 11,314 by 11,314 and takes 3 GB.
  A set or a map of its cells doesn't, so use `move_points` or `move_cells` for such a shape.

## Failures
### Making a plan or a grid
- A bad angle, matrix, pivot or target fails with `BadMap`, and a bad grid with `BadGrid`.
- A matrix that flattens the plane can't be normalized, and planning the result fails with
  `not_finite`. `normalized` takes a determinant for 0 if it's no more than 1e-15 of
  |xx·yy| + |xy·yx|, unless the matrix is accepted as it stands.
- A canvas, like any `Frame`, has to lie within the range of coordinates. Making one that reaches
  past it panics.

### Moving cells
- Coordinates are `i32`s, and a move that would overflow one fails with `Overflow`.
- `moved_by` and `moved_onto` fail with `TooLarge` if the new frame would have more than `max_area`
  places.
- A canvas never crops. If a cell would land outside it, `moved_onto` fails with `OffCanvas`, which
  says which cell and where.
- A move that fails drops the values that it was given, which matters if they can't be copied. To be
  sure of keeping those, try the move first on their places alone, or on a grid of stand-ins.

## Demo and speed
    stet build demo/main.stet -o tmp/demo && tmp/demo 20
    stet build bench/main.stet -o tmp/bench && tmp/bench 4096

The demo turns a sprite of odd size and one of even size about their middles, by a plan and by plain
rounding. On one core, planning a rotation takes about 0.1 ms, or 0.16 ms if the pivot or target has
a fraction. Most other maps take under 1 ms, and the slowest that we've found takes under 20 ms.
Moving a grid takes about 30 ns a cell, or half a second for 4096 by 4096, with or without a canvas.
While it's moved, a grid needs 12 bytes of scratch space for each place.

## What's proved
A test tries some inputs, but a proof covers all of those that it names. In short, these rules are
proved:

- No two cells land together, and none is lost or made up.
- The inverse plan puts every cell back exactly.
- Every cell lands within the distance that its plan states.
- A quarter turn takes each cell to the nearest place.
- A coordinate that would overflow is refused.

The rest of this section says exactly what each proof covers. Two things apply to them all. A proof
covers the calls that return, so it doesn't rule out a panic. And the rules on Maps and grids are
proved for Text values, and those on grids for `u32` too. Other types run the same code, but have no
proof of their own.

Each rule is written as a claim beside its function, or in proved.stet if it spans several calls.

### Of every plan, including an inverse
**No two cells land together.** A moved set, Map or grid has each cell where `move` sends it, with
its value, and has no other cells. A set or a Map keeps its order.

**The inverse restores everything.** It accepts every cell, set, Map or grid that the plan has
moved, and puts each cell back exactly.
- On the way back, a grid never needs a `max_area` that's larger than its first frame.
- With that frame as the canvas, it gets back its holes and its border too.
- A picture with at least one pixel and no holes gets its frame back even without a canvas.

**Every cell lands within `plan.max_error()` of its ideal position.** This holds anywhere in the
range of coordinates. The ideal position is worked out with no rounding from the plan's matrix,
pivot and target, which are the ones that you gave. The proof relies on the first two checks under
"What's checked at run time".

**An inverse plan has the inverse matrix,** and the pivot and target swapped. If the determinant
isn't exactly 1 or -1, that matrix is the true inverse times the size of the determinant.

**Overflow is refused.**
- A cell is refused exactly when its destination doesn't fit in an `i32`, or a place on its way
  doesn't fit in 64 bits.
- A set, a Map or a grid fails with `Overflow` exactly when one of its cells is refused, and the
  failure names such a cell. But if a canvas is too large as well, the failure is `TooLarge`.

### Of a plan from `Plan.of` or `Plan.rotation`
These four rules don't cover an inverse plan.

**A sprite comes out the same wherever it sits.**
- Suppose that a cell and the pivot move by exactly the same whole amount, and the target stays put.
  Then the cell lands where it did, or is still refused.
- If the target moves by exactly a whole amount, so does each destination, unless that takes it out
  of range. A target that you leave out moves with the pivot.

**Quarter turns never tear a picture.** This is proved for their four matrices, and for the
multiples of 90 from -360 to 360. Larger angles are only tested.
- About any pivot and target, each cell goes to the place that's nearest its ideal position, and a
  half goes to the greater coordinate. A cell is refused only if that place is out of range.
- With no pivot or target, the plan and its inverse both state 0.

**A rotation that's taken to be a hair off a quarter turn acts as that turn near the pivot.** About
any pivot and target, each cell within 2,048 of the pivot on each axis lands where the quarter turn
puts it, or is refused by both. Telling which angles and matrices are within 0.0001 degrees, and of
which turn, is only tested.

**Of the factorings that are tried, the smallest stated distance wins,** and then the fewest steps.
- They're compared with the whole parts of the pivot and target left out. For a matrix of whole
  numbers, they're compared about (0, 0).
- Which ones are tried, and how well each is fitted to the pivot and target, is only tested. One
  that isn't tried may do better.

### Of grids
**A grid holds what it was given.** `Grid.of` and `Grid.with_holes` put the values in rows from the
corner. They fail exactly when the rows are ragged or out of range. `get` and `values` read the
values back, and `values` puts the background in the holes.

**Taking a grid apart gives each value once, in its place.** `into_slots` has one item for each
place in the frame, which is what `get` finds there. This one is proved for a type that can't be
copied.

**Without a canvas, a moved grid gets the smallest frame that holds its cells.** If no cell is
refused, the move fails with `TooLarge` exactly when that frame has more than `max_area` places. The
failure gives that frame's size.

**A grid that's moved onto a canvas has that frame, and the same cells as it would without one.**
- The move succeeds exactly when the canvas has at most `max_area` places and every cell lands on
  it.
- It fails with `TooLarge` exactly when the canvas has more, and gives the canvas's size.
- An `OffCanvas` names a cell that would land outside the canvas, and says where.

## What's checked at run time
In three places, planning checks its own work, and would panic if the check failed. That this never
happens is only tested.

1. The bound on a plan's error is proved in exact integers, but floats then take its square root and
   round it up. Whenever a plan is made, that float is checked against the bound in exact
   arithmetic.
2. Planning about a pivot shortens its exact numbers by dropping trailing zeros. It checks that
   nothing else was dropped.
3. Planning a hair off a quarter turn checks that its slopes are slight.

## What's only tested
These have tests, but no proof.

### Making a plan
- An angle's matrix has the right sine and cosine. That's only proved for quarter turns, and
  `max_error` has a margin for the last bits of the others.
- The right matrices are accepted, beyond the four quarter turns, and `determinant` and `normalized`
  give the right answers.
- Planning always ends without a panic, and a bad pivot or target is refused with the right reason.

### How good a plan is
- The best of the factorings that NOTES.md lists is among those tried, and its bound isn't loose. To
  test that, the stated distance is compared with two models. One tries any whole matrix before and
  after the shears, for maps that stretch up to 10 times. The other only tries one before them, for
  maps that stretch up to 50 times.
- A rotation states under 1.12, and keeping a sprite whole near a quarter turn adds at most 0.01.
- A whole matrix states just the distance that all its cells miss by. That includes a quarter turn
  that has a pivot or a target.
- Whole matrices other than quarter turns take each cell to the nearest place.
- A rotation between two centers or two corners is symmetric.
- A cell is only refused if its ideal position is out of range, or within `max_error` of being so.

### The rest
- A grid's `rows` and a frame's `middle` are right.
- The default `max_area` is 2^30.
- Plans and failures have the right words.
