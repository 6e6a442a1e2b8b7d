// Rotates cells on the integer grid, so that each moves to its own place and can move back.

pub module

import ./steps

pub type Point = steps.Point
