// Rotates cells on the integer grid, so that each moves to its own place and can move back.

pub module

import ./matrix
import ./steps

pub type Point = steps.Point
pub type Matrix = matrix.Matrix
pub type BadMap = matrix.BadMap
