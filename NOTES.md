# Notes

## Open questions about the spec
- **Which factorings compete for "the smallest error bound"?** There are infinitely many. We try
  three rounded shears and a quarter turn in each of their eight arrangements, and also after each
  stage of straightening a skewed matrix with whole shears. Longer chains of rounded shears aren't
  tried.
- **How wide is a coordinate?** We chose 32 bits. An angle or a matrix in 64-bit floats can't place
  a 64-bit coordinate to within a cell, so with those no one useful distance could hold everywhere.
- **Is a reflection an area-preserving map?** We say yes. Turns and shears can't make one, so its
  plan begins with an exact mirror step.

## Rules that must always hold
1. No two of my cells ever land on the same place, and none is lost or made up.
2. The inverse plan puts every cell back exactly where it was.
3. A quarter turn has no error, and its plan says so.
4. Every cell lands within the plan's stated distance of its ideal position.
5. A cell whose coordinates would overflow is refused, and never wraps around.
6. Of the factorings that are tried, I get the one with the smallest stated distance.
