# Notes

## Rules that must always hold
1. No two of my cells ever land on the same place, and none is lost or made up.
2. The inverse plan, which has the pivot and target swapped, puts every cell back exactly.
3. A quarter turn, or any other matrix of whole numbers, never tears my picture. Every cell goes to
   the place nearest its ideal position, and a half goes to the greater coordinate. The plan states
   how far they all miss, which is 0 exactly when the ideal positions are whole. For an inverse
   plan, rule 2 comes first.
4. Every cell lands within the plan's stated distance of its ideal position, which is
   target + matrix × (cell − pivot), by the exact values of those floats.
5. A cell whose coordinates would overflow is refused, and never wraps around.
6. Of the factorings that are tried, I get the one with the smallest stated distance. Only the
   fractions of the pivot and target play a part in that choice, and the inverse plan's distance
   plays none. Where rule 12 applies, only those that keep it are tried.
7. A grid gives back the values that I put in, each in its place. Taking it apart gives me each of
   them once, whatever their type.
8. Without a canvas, a moved grid gets the smallest frame, and is too large only if that frame is.
9. My sprite comes out the same wherever it sits. Moving its cells and the pivot by the same whole
   amount changes no destination. Moving the target by a whole amount moves every destination by
   just that, unless it would overflow.
10. If a rotation's pivot and target are both centers, or both corners, cells that are opposite each
    other about the pivot land opposite each other about the target.
11. A grid that I've moved onto a canvas has that canvas as its frame. Each cell keeps its value and
    is where the plan sends it, and every other place is a hole. A canvas never shifts, centers,
    scales or crops, so a move with a cell that would land outside it is refused.
12. Within 0.0001 degrees of a quarter turn, my cells within 2,048 of the pivot on each axis land
    just where that quarter turn puts them.

## Other rules that a user would notice
- A pivot's or a target's coordinates have to be finite, and from -2147483648 to 2147483647. A cell
  isn't refused just because its distance from the pivot needs more than 32 bits.
- A matrix's determinant may differ from 1 or -1 only by the noise of floats: 1e-12 of the size of
  its two products, and never more than 0.01. A matrix with an entry beyond 2^31 - 1 on either side
  of 0 is refused, since it would take a neighbor of (0, 0) out of range.
- If several things are wrong with a map, the angle or matrix is reported first, then the pivot,
  then the target. For a move, a canvas that's too large is reported first, then a cell that would
  overflow, then a cell that would land outside the canvas. Holes may land anywhere.
- A kind of failure may gain reasons, even though a program that lists them all then has to list the
  new ones.
- Turns and shears can't make a reflection, so its plan has an exact mirror step before them.
- The factorings that are always tried are whole shears, then up to three shears that may round, and
  then a quarter turn. The best one that ends with any whole matrix is tried too, if whole shears
  can bring the map down to a stretch of about 10, and if it states less than those for any target.
  It isn't tried if it has only one shear that rounds and the pivot or target has a fraction.
- A slope that's within about 1e-9 of a whole number is taken for it if that states a smaller
  distance, so the plan for a slight enough angle is to stay in place.
- For rule 12, a matrix is a rotation if xx is within 1e-13 of yy, and xy of -yx. Its angle may pass
  the limit by 1e-13 radians, so that 90.0001 counts. A slight shear or squeeze isn't a rotation.
- The stated distance is a straight-line one, and is rounded up to four decimal places with a little
  to spare, so a single shear states 0.5001. For a very skewed matrix, noise in its floats can make
  it much larger than any error near the pivot. The part that comes from noise can double as the
  target nears the edge of the range.
- An inverse plan's distance is measured from its own matrix. So unless the determinant is exactly 1
  or -1, a far cell can miss the true inverse by more than is stated (0.0039 for 0.0029, with a
  determinant that's off by 1e-12).
- The inverse of a whole matrix that skews may not take a cell to the nearest place at all.
- If the pivot and target are centers, a shear rounds halves away from zero, so under any matrix a
  shape that's symmetric about the pivot comes out symmetric about the target.
- Without a canvas, a grid with no cells moves to a frame of 0 by 0 at (0, 0).
