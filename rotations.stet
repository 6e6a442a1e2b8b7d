// Rotates cells on the integer grid, so that each moves to its own place and can move back.

pub module

import ./grid
import ./matrix
import ./plan
import ./position
import ./steps

pub type Point = steps.Point
pub type Position = position.Position
pub type Matrix = matrix.Matrix
pub type Plan = plan.Plan
pub type Grid<T: Owned> = grid.Grid<T>
pub type Frame = grid.Frame

pub type BadMap = matrix.BadMap
pub type BadGrid = grid.BadGrid
pub type Overflow = plan.Overflow
pub type TooLarge = grid.TooLarge
pub type OffCanvas = grid.OffCanvas
