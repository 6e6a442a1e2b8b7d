// Rotates cells on the integer grid, so that each moves to its own place and can move back.

pub module

import ./matrix
import ./plan
import ./steps

pub type Point = steps.Point
pub type Matrix = matrix.Matrix
pub type Plan = plan.Plan

pub type BadMap = matrix.BadMap
pub type Overflow = plan.Overflow
