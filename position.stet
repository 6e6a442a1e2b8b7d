// Positions that may lie between cells, as a pivot or a target does.

// Whole numbers are cells' centers, and a pair such as (7.5, 7.5) is a corner where four cells
// meet.
pub data Position { x: F64, y: F64 }
