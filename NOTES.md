# Notes

## Open questions about the spec
- **May an inverse plan state more than it used to?** The ticket on five faults says that no plan
  should, but also asks for the best factoring, and that settles what the inverse states. We took it
  to mean the plans from `Plan.of` and `Plan.rotation`. So (0.9, -0.1, -2.6, 1.4) went from 1.2909
  to 1.1046, and its inverse from 2.5341 to 2.574.

## Rules that must always hold
1. No two of my cells ever land on the same place, and none is lost or made up.
2. The inverse plan, which has the pivot and target swapped, puts every cell back exactly.
3. A quarter turn, or any other matrix of whole numbers, never tears my picture. Every cell goes to
   the place nearest its ideal position, and a half goes to the greater coordinate. The plan states
   how far they all miss, which is 0 exactly when the ideal positions are whole. For an inverse
   plan, rule 2 comes first.
4. Every cell lands within the plan's stated distance of its ideal position, which is
   target + matrix × (cell − pivot), by the exact values of those floats.
5. A cell whose coordinates would overflow is refused, and never wraps around.
6. Of the factorings that are tried, I get the one with the smallest stated distance. Only the
   fractions of the pivot and target play a part in that choice. Where rule 13 applies, only those
   that keep it are tried.
7. A grid gives back the values that I put in, each in its place. Taking it apart gives me each of
   them once, whatever their type.
8. Without a canvas, a moved grid gets the smallest frame, and is too large only if that frame is.
9. My sprite comes out the same wherever it sits. Moving its cells and the pivot by the same whole
   amount changes no destination. Moving the target by a whole amount moves every destination by
   just that, unless it would overflow.
10. If a rotation's pivot and target are both centers, or both corners, cells that are opposite each
    other about the pivot land opposite each other about the target.
11. A grid that I've moved onto a canvas has that canvas as its frame, and each cell in it is where
    the plan sends it. A place that no cell reaches is a hole.
12. A canvas changes no cell's place or value. It doesn't shift, center or scale anything.
13. Within 0.0001 degrees of a quarter turn, my cells within 2,048 of the pivot on each axis land
    just where that quarter turn puts them.
14. A canvas never crops. A move with a cell that would land outside it is refused.

## Other rules that a user would notice
- Coordinates have 32 bits. An angle or a matrix in 64-bit floats can't place a wider one to within
  a cell. A cell's distance from the pivot may need more bits, and it isn't refused for that.
- A pivot's or a target's coordinates have to be finite, and from -2147483648 to 2147483647. If
  several things are wrong, the angle or matrix is reported first, then the pivot, then the target.
- A reflection counts as preserving area. Turns and shears can't make one, so its plan has an exact
  mirror step before them.
- For rule 13, a matrix is a rotation if xx is within 1e-13 of yy, and xy of -yx. Its angle may pass
  the limit by 1e-13 radians, so that 90.0001 counts. A slight shear or squeeze isn't a rotation.
- The factorings that are always tried are whole shears, then up to three shears that may round, and
  then a quarter turn. The best one that ends with any whole matrix is tried too, if whole shears
  can bring the map down to a stretch of about 10, and if it states less than those for any target.
  It isn't tried if it has only one shear that rounds and the pivot or target has a fraction.
- A refused move drops the values that it was given, so those that can't be copied are lost.
- A matrix's determinant may differ from 1 or -1 only by the noise of floats: 1e-12 of the size of
  its two products, and never more than 0.01.
- A matrix with an entry beyond 2^31 - 1 on either side of 0 is refused, since it would take a
  neighbor of (0, 0) out of range.
- The stated distance is a straight-line one, and is rounded up to four decimal places with a little
  to spare, so a single shear states 0.5001. Of factorings that tie, the one with fewest steps wins.
- A slope that's within about 1e-9 of a whole number is taken for it if that states a smaller
  distance, so the plan for a slight enough angle is to stay in place.
- The stated distance covers the whole range of coordinates. For a very skewed matrix, noise in its
  floats can make that much larger than any error near the pivot. That part of it can double as the
  target nears the edge of the range, so a rotation is only sure to state under 1.12 if its pivot's
  and target's coordinates are within a million of 0.
- An inverse plan states its own distance, which for a skewed matrix may be larger than the plan's.
  It plays no part in choosing the factoring, and is measured from the inverse plan's own matrix.
  That's the true inverse only if the determinant is exactly 1 or -1, so a far cell can miss the
  true inverse by more than is stated (0.0039 for 0.0029, with a determinant that's off by 1e-12).
- To restore every cell, the inverse of a whole matrix may take a half to the lesser coordinate. If
  the matrix skews, its inverse may not take a cell to the nearest place at all.
- If the pivot and target are centers, a shear rounds halves away from zero, so under any matrix a
  shape that's symmetric about the pivot comes out symmetric about the target.
- Without a canvas, a moved grid's frame drops any empty border, so a round trip restores the cells
  but not such a border, and a grid with no cells moves to a frame of 0 by 0 at (0, 0).
- The limit on a moved grid's places applies to its canvas, however few cells there are. If several
  things are wrong, a canvas that's too large is reported first, then a cell that would overflow,
  then a cell that would land outside the canvas. Holes may land anywhere.
- A kind of failure may gain reasons, even though a program that lists them all then has to list the
  new ones.
