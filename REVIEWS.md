# Reviews

## 2027-01-09, at 301b36e
I found one small bug, in how good a plan is. I saw no lost cell, no broken bound and no panic inside
the package. Matrices below are (xx, xy, yx, yy).

### What I tried
All of it was from another project that added the package.
- 200,000 random requests for a plan, checked with exact fractions for the stated distance, needless
  refusals, nearest places, symmetry and the limit of 1.12. They had angles from 1e-323 to 1e308,
  whole, nearly whole, steep, mirrored and normalized matrices, and pivots and targets on halves, a
  hair off them and at the ends of the range. The slowest plan took 13 ms.
- Slight angles on either side of each quarter turn, for symmetry about a corner, and slight angles
  about any pivot, for cells that move when none should.
- The same map after turns, mirrors and whole shears. About (0, 0) it stated the same distance. With
  fractions in the pivot or target, it differed by at most 2%.
- 41,000 maps built from known shears, against a model that also tries whole shears at the end.
- 15,000 grids with holes, of ten types of value, moved with and without a canvas and back, against a
  Map of their cells. Also canvases with no places or 2^64 of them, and README.md's example.
- Times for 2 million places in lines and strides, and for 16 million in a square, a row and a column.
  None stood out, and a canvas cost nothing extra.

### Bugs
1. **A plan can miss a factoring that's 29% better, where NOTES.md says at most 17%.** This is a gap
   that NOTES.md names, but it's larger than the owner was told. The stated distance still holds.
   - Input: `Plan.of(Matrix { xx: 1.703, xy: 0.198, yx: -3.3045, yy: 0.203 })`.
   - Right answer: SPEC.md asks for the smallest bound. Sliding columns by -1.5, then rows by -0.401,
     and then applying the whole matrix (2, 1, -3, -1) is the same map, with a bound of 1.8376. So by
     NOTES.md, the plan should state no more than 2.22.
   - What it did: it states 2.5844. On the cells from -150 to 149 each way, its worst miss is 2.55.
     Those three steps, run as three of the package's own plans, miss by at most 1.84.
   - (1.67, 0.22, -3.255, 0.17) is like it, with 2.502 for 1.8178. 140 of the 41,000 maps passed 17%.

### For the owner to decide
These are named gaps or look deliberate, but could hurt a user.
- **The default limit lets a small grid take all the memory.** One row of 16,000 short Texts, turned
  45 degrees, gets a frame of 11314 by 11314 and takes 3 GB. A row of 46,000 is still under 2^30
  places, and at that rate would take 25 GB. I didn't run that one.
- **Values that can't be copied are easy to lose.** A refused move drops them, now also if one cell
  misses the canvas. And once they're in a grid, nothing takes them out, since `get` only lends one
  and `values` doesn't compile for them.
- **A canvas that reaches past the range panics** in the caller, as with a left of 2147483647 and a
  width of 2. `Grid.of` refuses the same frame with `BadGrid`.
- **An inverse plan can be far off, if it's used as a map of its own.** (1, 100, 0, 1) with the target
  (0, 0.5) states 0.5001, but its inverse states 50.0026, and misses by that much. A shear of rows by
  1000 and then a turn of 30 degrees states 1.0774, and its inverse 933.6822. Round trips are exact.
- **A skewed matrix may change area by up to 1% and be accepted.** (100000, 99999, 100001,
  100000.00000009) has a determinant of 1.009. Its plan states 19 million, and a cell within 8 of
  (0, 0) on each axis misses by 14,272. Only `max_error` warns of it.
- **A rotation far from (0, 0) can state more than 1.12.** 0.00094 degrees states 1.1159 about (0, 0),
  and 1.5246 about (2147483647, 2147483647).

## 2027-01-09, at f3eeb45
A second review of the same code, which looks where the first didn't. I found two more small bugs in
how good a plan is, each worth under 2% of the stated distance. I saw no lost cell, no broken bound
and no panic inside the package. Matrices below are (xx, xy, yx, yy).

### What I tried
Apart from the tests and the demo, all of it was from another project that added the package.
- Other builds. The tests pass optimized, as Wasm and as JavaScript. 1,380 plans, with 91 cells each,
  gave the same output in all of those and in a development build.
- 20,000 maps built from known shears, that stretch up to 400 times. Also 3,000 maps of simple
  fractions with a fraction in the target, each after 41 different mixes of whole shears.
- Matrices as callers compute them: long products, a matrix times its inverse, sines of 32 bits,
  angles that were added up in steps, and singular ones passed through `normalized`.
- Sprites with one odd and one even side, at every degree and a hair off a quarter turn. Also 20,000
  rotations between centers or corners up to a million out. All of those were symmetric, and both
  they and their inverses stated under 1.12.
- A plan as a constant, one plan and grid used by 64 tasks, grids of grids, of empty records and of
  only holes, writing to read-only fields, and saving to JSON.
- The time and memory for 16384 by 16384, and the demo at every degree and with bad arguments.

### Bugs
In both, the stated distance still holds, and round trips aren't affected.

1. **With a fraction in the target, a plan can miss the best of the factorings that NOTES.md lists.**
   This map stretches only 2.3 times, and needs no whole shear after a rounded one, so neither of the
   gaps in NOTES.md covers it.
   - Input: `Plan.of` for (0.5, -2, 0.25, 1), with the pivot (0, 0) and the target (0.5, 0.5).
   - Right answer: 1.1181 or less, since SPEC.md asks for the smallest bound. Sliding columns by -1,
     which is exact, and then running the package's own plan for (-1.5, -2, 1.25, 1) with that target
     is the same map. That plan states 1.1181, and is whole shears and then three shears.
   - What it did: it states 1.1402. Only the bound is worse: on the cells from -100 to 99 each way,
     it misses by at most 1.04, and the other by 1.12.
   - 58 of the 3,000 maps missed by over 0.1% after some mix of whole shears, and none by over 2%.
2. **Cutting the search short can cost 1.3%, where NOTES.md says up to 0.4%.** This is a gap that
   NOTES.md names, but it's three times what the owner was told.
   - Input: `Plan.of(Matrix { xx: 72.9012, xy: -0.006749, yx: 86.816, yy: 0.00568 })`, which
     stretches 113 times.
   - Right answer: sliding columns by 1200, and then running the package's own plan for
     (81, -0.006749, 80, 0.00568), is the same map and states 56.9233. So by NOTES.md, the plan should
     state no more than 57.16.
   - What it did: it states 57.6481. On the cells from -100 to 99 each way, it misses by 57.40, and
     the other by 56.92.
   - 1,721 of the 20,000 maps passed 0.4%, and the worst was 1.36%. None that stretches up to 50 times
     missed at all.

### For the owner to decide
These are named gaps or look deliberate, but could hurt a user.
- **A hair off a quarter turn, a sprite with one odd and one even side is torn.** The rows abc, def
  turned 90 degrees about their middle give `da`, `eb`, `fc`. At 90.0000000001 degrees they give
  `.d.`, `.ea`, `fb.`, `.c.`, and both plans state 0.7072. A 16 by 15 sprite is torn too by a right
  angle that came from 32-bit radians (90.0000025), or by 0.1 added up 8,100 times.
- **Such a sprite also loses its symmetry.** A full 16 by 15 grid turned 30 degrees about its middle
  comes out lopsided: 15 pairs of opposite cells don't land opposite each other. Some pair doesn't at
  135 of the 360 whole degrees. Rule 10 only covers centers and corners.
- **README.md's way to print a grid panics on a blank sprite.** A grid of only holes moves to a width
  of 0, and `values(...).chunks(turned.frame.width)` then stops the caller. Sheets often have blanks.
- **A hinge written in decimals can land a cell apart when the sprite moves.** At 90 degrees about
  (0.1, 0.6), the cell (0, 0) goes to (1, 0). About (100.1, 100.6), the cell (100, 100) goes to
  (101, 101), and not (101, 100). The two pivots' floats don't differ by exactly 100.
- **`normalized` can make a singular matrix acceptable.** (0.3, 0.9, 0.1, 0.3) flattens the plane, but
  once it's normalized it gets a plan that states 30 million, and takes (1, 0) to (67108864, 0).
  (0.1, 0.2, 0.3, 0.6) is refused.
- **A plan can't be saved as JSON, and plans and grids can't be compared with `==`.** To undo a move
  in a later run, a caller has to plan it again, and nothing promises that a later version will choose
  the same steps. Mending any of the three bugs in this file would change some plans.
