# Reviews

## 2027-01-09, at 301b36e
I found one small bug, in how good a plan is. I saw no lost cell, no broken bound and no panic inside
the package. Matrices below are (xx, xy, yx, yy).

### What I tried
All of it was from another project that added the package.
- 200,000 random requests for a plan, checked with exact fractions for the stated distance, needless
  refusals, nearest places, symmetry and the limit of 1.12. They had angles from 1e-323 to 1e308,
  whole, nearly whole, steep, mirrored and normalized matrices, and pivots and targets on halves, a
  hair off them and at the ends of the range. The slowest plan took 13 ms.
- Slight angles on either side of each quarter turn, for symmetry about a corner, and slight angles
  about any pivot, for cells that move when none should.
- The same map after turns, mirrors and whole shears. About (0, 0) it stated the same distance. With
  fractions in the pivot or target, it differed by at most 2%.
- 41,000 maps built from known shears, against a model that also tries whole shears at the end.
- 15,000 grids with holes, of ten types of value, moved with and without a canvas and back, against a
  Map of their cells. Also canvases with no places or 2^64 of them, and README.md's example.
- Times for 2 million places in lines and strides, and for 16 million in a square, a row and a column.
  None stood out, and a canvas cost nothing extra.

### Bugs
1. **A plan can miss a factoring that's 29% better, where NOTES.md says at most 17%.** This is a gap
   that NOTES.md names, but it's larger than the owner was told. The stated distance still holds.
   - Input: `Plan.of(Matrix { xx: 1.703, xy: 0.198, yx: -3.3045, yy: 0.203 })`.
   - Right answer: SPEC.md asks for the smallest bound. Sliding columns by -1.5, then rows by -0.401,
     and then applying the whole matrix (2, 1, -3, -1) is the same map, with a bound of 1.8376. So by
     NOTES.md, the plan should state no more than 2.22.
   - What it did: it states 2.5844. On the cells from -150 to 149 each way, its worst miss is 2.55.
     Those three steps, run as three of the package's own plans, miss by at most 1.84.
   - (1.67, 0.22, -3.255, 0.17) is like it, with 2.502 for 1.8178. 140 of the 41,000 maps passed 17%.

### For the owner to decide
These are named gaps or look deliberate, but could hurt a user.
- **The default limit lets a small grid take all the memory.** One row of 16,000 short Texts, turned
  45 degrees, gets a frame of 11314 by 11314 and takes 3 GB. A row of 46,000 is still under 2^30
  places, and at that rate would take 25 GB. I didn't run that one.
- **Values that can't be copied are easy to lose.** A refused move drops them, now also if one cell
  misses the canvas. And once they're in a grid, nothing takes them out, since `get` only lends one
  and `values` doesn't compile for them.
- **A canvas that reaches past the range panics** in the caller, as with a left of 2147483647 and a
  width of 2. `Grid.of` refuses the same frame with `BadGrid`.
- **An inverse plan can be far off, if it's used as a map of its own.** (1, 100, 0, 1) with the target
  (0, 0.5) states 0.5001, but its inverse states 50.0026, and misses by that much. A shear of rows by
  1000 and then a turn of 30 degrees states 1.0774, and its inverse 933.6822. Round trips are exact.
- **A skewed matrix may change area by up to 1% and be accepted.** (100000, 99999, 100001,
  100000.00000009) has a determinant of 1.009. Its plan states 19 million, and a cell within 8 of
  (0, 0) on each axis misses by 14,272. Only `max_error` warns of it.
- **A rotation far from (0, 0) can state more than 1.12.** 0.00094 degrees states 1.1159 about (0, 0),
  and 1.5246 about (2147483647, 2147483647).
