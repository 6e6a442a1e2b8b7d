# Notes

## Open questions about the spec
- **Which factorings compete for "the smallest error bound"?** There are infinitely many. We look
  among those that are whole shears, then up to three shears that may round, and then a quarter turn.
  Two kinds can still do better, and would make planning slower and its code longer. Are they wanted?
  - Whole shears between or after the rounded ones aren't searched for. In a model, they did better
    for a quarter of the maps that stretch up to 3 times, by as much as 17%. For example, the matrix
    (0.5, 0.05, -0.1, 1.99) states 1.5444, and could state 1.2904.
  - If a map stretches more than 50 times, the search for whole shears is cut short. The worst miss
    that we found was 0.4% (150.06 for 150.67).
- **Should a refused move give back values that can't be copied?** `move_cells` and `moved_by` take
  their cells, so a failure drops those of a `unique` type. A caller keeps any other values by using
  them again. The alternative is calls that edit in place, and change nothing when they fail.
- **What is an inverse plan's ideal position?** We measure from its own matrix, which is the true
  inverse only if the determinant is exactly 1 or -1. If that's off by 1e-12, a cell at the edge of
  the range can miss the true inverse by more than is stated (0.0039 for 0.0029, in one case).
- **How wide is a coordinate?** We chose 32 bits. An angle or a matrix in 64-bit floats can't place
  a 64-bit coordinate to within a cell, so a wider range would leave no useful distance to state.
- **Is a reflection an area-preserving map?** We say yes. Turns and shears can't make one, so its
  plan begins with an exact mirror step.

## Rules that must always hold
1. No two of my cells ever land on the same place, and none is lost or made up.
2. The inverse plan puts every cell back exactly where it was.
3. A quarter turn has no error, and its plan says so.
4. Every cell lands within the plan's stated distance of its ideal position.
5. A cell whose coordinates would overflow is refused, and never wraps around.
6. Of the factorings that are tried, I get the one with the smallest stated distance.
7. A grid gives back the values that I put in, each in its place.
8. A moved grid gets the smallest frame, and is too large only if that frame is.

## Other rules that a user would notice
- A matrix's determinant may differ from 1 or -1 only by the noise of floats: 1e-12 of the size of
  its two products, and never more than 0.01.
- A matrix with an entry beyond 2^31 - 1 on either side of 0 is refused, since it would take a
  neighbor of (0, 0) out of range.
- The stated distance is a straight-line one, and is rounded up to four decimal places with a little
  to spare, so a single shear states 0.5001. Of factorings that tie, the one with fewest steps wins.
- A slope that's within about 1e-9 of a whole number is taken for it if that states a smaller
  distance, so the plan for a slight enough angle is to stay in place.
- The stated distance covers the whole range of coordinates. For a very skewed matrix, noise in its
  floats can make that much larger than any error near the origin.
- An inverse plan states its own distance, which for a skewed matrix may be larger than the plan's.
  It's measured from the inverse plan's own matrix, and plays no part in choosing the factoring.
- A shear rounds halves away from zero, so a shape that's symmetric about (0, 0) stays so.
- A moved grid's frame drops any empty border, so a round trip restores the cells but not such a
  border. A grid with no cells moves to a frame of 0 by 0 at (0, 0).
