// Proposes ways to make a matrix out of steps. This uses floats, and nothing has to trust it: any
// steps can be undone, and bound.stet measures what they really do.

import ./matrix { Matrix }
import ./steps { Fraction, Slope, Step, Wide, has_no_shift, is_lone_turn, scale }

// A slope this close to a whole number is taken for it, since a whole slope never rounds. Across
// the range of a Point, the difference adds up to about 0.002 of a cell.
const slope_noise = 1e-12

// A difference this large adds up to half a cell, which is what it costs to round one shear.
pub const break_even = 0.5 / F64(1 << 31)

// The most times that a detour takes one column from the other. That's as far as it could need to
// go if the matrix stretches nothing by more than 50 times. Beyond that there are too many to try.
const max_detour = 1024

const level = Slope { whole: 0, fraction: 0 }

// Returns at least one factoring, if the matrix has no problem. Its steps are in the order that a
// cell takes them.
pub fn factorings(matrix: Matrix) -> List<List<Step>> {
  claim every steps in result { has_no_shift(steps) }
  claim every quarters in 0..4 {
    if matrix.is_turn(quarters) { has_lone_turn(result, quarters) }
  }

  var (start, rest) = unmirrored(matrix)

  // Each stage competes, because straightening also magnifies the noise in the matrix's floats.
  var found = List<List<Step>>()
  loop {
    invariant has_no_shift(start) and every steps in found { has_no_shift(steps) }
    invariant every quarters in 0..4 {
      if matrix.is_turn(quarters) {
        has_lone_turn(found, quarters) or (start.is_empty() and rest.is_turn(quarters))
      }
    }

    for ending in endings(rest) { found.push(start + ending) }
    (shear, straighter) = straightened(rest) else break
    start.push(shear)
    rest = straighter
  }

  if detour(rest) is some((shear, aside)) {
    for ending in endings(aside) { found.push(followed_by(start, shear) + ending) }
  }

  found
}

// Splits off the mirror, if the matrix is a reflection.
pub fn unmirrored(matrix: Matrix) -> (List<Step>, Matrix) {
  if matrix.determinant() < 0.0 {
    ([:mirror], Matrix { ..matrix, xx: -matrix.xx, yx: -matrix.yx })
  } else {
    ([], matrix)
  }
}

// Splits off a whole shear that leaves the matrix's columns shorter, or returns none if there isn't
// one. Rounding errors are stretched along those columns, and a whole shear adds none of its own.
//
// This is Lagrange's lattice reduction. Like Euclid's algorithm it ends within a few dozen stages,
// and it takes a matrix of whole numbers all the way down to a turn.
pub fn straightened(matrix: Matrix) -> (Step, Matrix)? {
  if shortened(matrix) is some((slope, rest)) { return (:slide_rows(slope), rest) }
  (slope, rest) = try shortened(with_axes_swapped(matrix))
  (:slide_columns(slope), with_axes_swapped(rest))
}

// Takes from the second column the multiple of the first that leaves it shortest.
fn shortened(matrix: Matrix) -> (Slope, Matrix)? {
  Matrix { xx, xy, yx, yy } = matrix
  times = ((xx * xy + yx * yy) / (xx * xx + yx * yx)).round()
  rest = after_rows(matrix, times)
  if rest.xy.hypot(rest.yy) < xy.hypot(yy) { (try slope_of(times), rest) } else { none }
}

// What's left of a matrix once rows have slid by this slope.
fn after_rows(matrix: Matrix, slope: F64) -> Matrix {
  Matrix { xx, xy, yx, yy } = matrix
  Matrix { xx, xy: xx.mul_add(-slope, xy), yx, yy: yx.mul_add(-slope, yy) }
}

// The shortest columns aren't always the best, since a longer one may have gentler slopes, or whole
// ones. Given a straightened matrix, this splits off the whole shear that leads to a better column,
// or returns none if there isn't one.
fn detour(matrix: Matrix) -> (Step, Matrix)? {
  if matrix.xx.hypot(matrix.yx) <= matrix.xy.hypot(matrix.yy) {
    (slope, rest) = try least_spread(matrix)
    (:slide_rows(slope), rest)
  } else {
    (slope, rest) = try least_spread(with_axes_swapped(matrix))
    (:slide_columns(slope), with_axes_swapped(rest))
  }
}

// Takes from the second column the multiple of the first that leaves it with the least spread.
fn least_spread(matrix: Matrix) -> (Slope, Matrix)? {
  var best: (Slope, Matrix)? = none, least = spread(matrix.xy, matrix.yy)
  for direction in [1, -1] {
    for count in 1..=max_detour {
      slope = Slope { whole: direction * count, fraction: 0 }
      rest = after_rows(matrix, slope.float())

      // A column's spread is at least half its length, and they only get longer from here.
      if rest.xy.hypot(rest.yy) >= 2.0 * least { break }
      estimate = spread(rest.xy, rest.yy)
      if estimate < least { (best, least) = ((slope, rest), estimate) }
    }
  }

  best
}

// Estimates how far three shears' rounding can push a cell, after the best turn, if the first of
// them slides along this column. They push it along (xx, yx), (last, 1) and (1, 0).
fn spread(x: F64, y: F64) -> F64 {
  var least = F64.infinity()
  for (xx, yx) in [(x, y), (-y, x), (-x, -y), (y, -x)] {
    if yx.abs() < break_even { continue }  // Three shears can't make that.
    last = (xx - 1.0) / yx
    var longest = 0.0
    for side in [max_half_cells(yx), -max_half_cells(yx)] {
      longest = max(longest, ((xx + side * last).abs() + max_half_cells(last)).hypot(yx + side))
    }

    least = min(least, longest / 2.0)
  }

  least
}

// The most that a shear by this slope can round: one half cell, or none if the slope is whole.
fn max_half_cells(slope: F64) -> F64 {
  if (slope - slope.round()).abs() < break_even { 0.0 } else { 1.0 }
}

// Adds a whole shear to some others. If it slides the same way as the last, they become one step.
pub fn followed_by(steps: [Step], shear: Step) -> List<Step> {
  merged: Step = match (steps.last(), shear) {
    (some(:slide_rows(a)), :slide_rows(b)) => :slide_rows(Slope { ..a, whole: a.whole + b.whole })
    (some(:slide_columns(a)), :slide_columns(b)) =>
      :slide_columns(Slope { ..a, whole: a.whole + b.whole })
    else => return steps + [shear]
  }

  steps[..steps.size - 1] + moving([merged])
}

// The ways to make a matrix without straightening it any further.
fn endings(matrix: Matrix) -> List<List<Step>> {
  claim every steps in result { has_no_shift(steps) }
  claim every quarters in 0..4 {
    if matrix.is_turn(quarters) { has_lone_turn(result, quarters) }
  }

  // More than noise may be worth dropping from a slope, up to what it costs to round all three.
  // A skewed matrix magnifies what's dropped, though, so each choice competes.
  var found = shears_and_turn(matrix, slope_noise)
  for noise in [break_even, 4.0 * break_even] {
    for steps in shears_and_turn(matrix, noise) { found.push_unique(steps) }
  }

  found
}

// Three shears, beginning with either rows or columns, and then each of the four turns. A slope
// that's within `noise` of a whole number is taken for it.
fn shears_and_turn(matrix: Matrix, noise: F64) -> List<List<Step>> {
  claim every steps in result { has_no_shift(steps) }
  claim every quarters in 0..4 {
    if matrix.is_turn(quarters) { has_lone_turn(result, quarters) }
  }

  var found = List<List<Step>>(), rest = matrix
  for quarters in 0..4 {
    invariant every all in 0..4 {
      if matrix.is_turn(all) {
        if all < quarters { has_lone_turn(found, all) } else { rest.is_turn(all - quarters) }
      }
    }

    turn: List<Step> = if quarters == 0 { [] } else { [:turn(quarters)] }
    if three_slopes(rest, noise) is some((first, middle, last)) {
      found.push(moving([:slide_rows(first), :slide_columns(middle), :slide_rows(last)]) + turn)
    }

    if three_slopes(with_axes_swapped(rest), noise) is some((first, middle, last)) {
      found.push(moving([:slide_columns(first), :slide_rows(middle), :slide_columns(last)]) + turn)
    }

    rest = rest.before_quarter()
  }

  found
}

// The slopes by which to slide rows, columns and rows again. Multiplying those shears out gives
//
//     xx = 1 + last * middle     xy = last + first * xx
//     yx = middle                yy = 1 + first * middle
//
// If middle is 0 and xx isn't 1 there's no answer, and what this returns loses on its error bound.
fn three_slopes(matrix: Matrix, noise: F64) -> (Slope, Slope, Slope)? {
  claim if matrix.is_turn(0) { result == (level, level, level) }

  middle = without_noise(matrix.yx, noise)
  last = if middle == 0.0 { 0.0 } else { without_noise((matrix.xx - 1.0) / middle, noise) }

  // Two equations give first, and the one with the larger divisor is the more accurate.
  first = if matrix.xx.abs() > middle.abs() {
    (matrix.xy - last) / matrix.xx
  } else {
    (matrix.yy - 1.0) / middle
  }

  (try slope_of(without_noise(first, noise)), try slope_of(middle), try slope_of(last))
}

fn with_axes_swapped(matrix: Matrix) -> Matrix {
  Matrix { xx: matrix.yy, xy: matrix.yx, yx: matrix.xy, yy: matrix.xx }
}

fn without_noise(slope: F64, noise: F64) -> F64 {
  claim if slope == 0.0 { result == 0.0 }

  if (slope - slope.round()).abs() < noise { slope.round() } else { slope }
}

// Returns none if the slope is too steep to hold, or isn't a number.
pub fn slope_of(slope: F64) -> Slope? {
  claim if slope == 0.0 { result == level }

  whole = try slope.to_int()
  fraction = try ((slope - slope.trunc()) * F64(scale)).to_int()
  Slope { whole: try Wide.of(whole), fraction: try Fraction.of(fraction) }
}

// Leaves out the shears that slide nothing.
pub fn moving(shears: [Step]) -> List<Step> {
  shears.filter(shear => shear != :slide_rows(level) and shear != :slide_columns(level))
}

pub spec fn has_lone_turn(factorings: [List<Step>], quarters: Int) -> Bool {
  any steps in factorings { is_lone_turn(steps, quarters) }
}
