// Works out how far some steps can leave a cell from its ideal position, in exact arithmetic.
//
// The ideal position is a linear function of where the cell is now. Each step changes where that
// is, so we rewrite the function to match, once for each extreme of the step's rounding. After the
// last step, the distance from the cell to its ideal position is greatest at a corner of the range
// of Points. Distance is convex, so nothing between these extremes can do worse than they do.

part proofs/bound

import big { Integer }
import ./steps { Fraction, Point, Slope, Step, Stop, is_lone_turn, last_stop, scale }

// Squared distances are counted in units of 1 / precision.
pub const precision = 1 << 60

// The range of a Point's coordinates.
const least: Int = i32.min_value()
const most: Int = i32.max_value()

// One coordinate of the ideal position of the cell at (x, y): x * per_x + y * per_y + offset.
pub data Form { per_x: Integer, per_y: Integer, offset: Integer }

// Where each cell would ideally go, in units of 1 / unit.
pub data Ideal { x: Form, y: Form, unit: Integer } where unit.sign() > 0

// Returns a bound on the squared distance from any cell's destination to its ideal position.
// It takes twice as long for each step that rounds.
pub fn squared_error(steps: [Step], ideal: Ideal) -> Integer {
  claim is_bound(result.value(), steps, ideal)
  claim every quarters in 0..4 {
    if is_lone_turn(steps, quarters) and ideal.is_turn(quarters) { result.value() == 0 }
  }

  decreases steps.size

  step = steps.first() else return ideal.worst_corner()
  rounding = step.max_rounding()
  high = ideal.after(step, rounding)

  // allow(deep-input): a plan has a few dozen steps at most.
  if_high = squared_error(steps[1..], high)
  if rounding == 0 {
    proof bound_before_step(steps, ideal, rounding, high, if_high.value(), high, if_high.value())
    return if_high
  }

  low = ideal.after(step, -rounding)
  if_low = squared_error(steps[1..], low)
  proof bound_before_step(steps, ideal, rounding, high, if_high.value(), low, if_low.value())
  larger(if_high, if_low)
}

// The same ideal positions in terms of where the cells are after a step, supposing that the step
// rounded by this much. The unit gets finer, so that nothing has to be divided.
fn Ideal.after(self, step: Step, rounding: Fraction) -> Ideal {
  claim result.follows(self, step, rounding)
  claim if step is :turn(quarters) and @is_turn(quarters) { result.is_turn(0) }

  Ideal { x: @x.after(step, rounding), y: @y.after(step, rounding), unit: @unit.mul_int(scale) }
}

fn Form.after(self, step: Step, rounding: Fraction) -> Form {
  claim result.follows(self, step, rounding)

  per_x = @per_x.mul_int(scale)
  per_y = @per_y.mul_int(scale)
  offset = @offset.mul_int(scale)
  match step {
    :turn(1) => Form { per_x: per_y.neg(), per_y: per_x, offset }
    :turn(2) => Form { per_x: per_x.neg(), per_y: per_y.neg(), offset }
    :turn(_) => Form { per_x: per_y, per_y: per_x.neg(), offset }
    :mirror => Form { per_x: per_x.neg(), per_y, offset }
    :slide_rows(slope) => Form {
      per_x,
      per_y: per_y.sub(@per_x.mul(exact(slope))),
      offset: offset.sub(@per_x.mul_int(slope.offset + rounding)),
    }
    :slide_columns(slope) => Form {
      per_x: per_x.sub(@per_y.mul(exact(slope))),
      per_y,
      offset: offset.sub(@per_y.mul_int(slope.offset + rounding)),
    }
    :shift(by) => Form {
      per_x,
      per_y,
      offset: offset.sub(per_x.mul_int(by.x)).sub(per_y.mul_int(by.y)),
    }
  }
}

fn exact(slope: Slope) -> Integer {
  claim result.value() == slope.scaled()

  Integer.from_i128(i128(slope.whole) * scale + slope.fraction)
}

// The greatest squared distance from any Point to its own ideal position, rounded up.
fn Ideal.worst_corner(self) -> Integer {
  claim every stop: Stop {
    if stop.point() is not none { @is_near(stop, stop, result.value()) }
  }

  claim if @is_turn(0) { result.value() == 0 }

  worst = larger(
    larger(@squared_gap(Stop { x: least, y: least }), @squared_gap(Stop { x: most, y: least })),
    larger(@squared_gap(Stop { x: least, y: most }), @squared_gap(Stop { x: most, y: most })),
  )

  prove every stop: Stop {
    if stop.point() is not none { @squared_miss(stop, stop) <= worst.value() }
  } by {
    if stop.point() is not none { corners_are_worst(self, stop, worst.value()) }
  }

  worst.mul_int(precision).div_rounded(@unit.mul(@unit), :ceiling) else panic("the unit isn't 0")
}

fn Ideal.squared_gap(self, stop: Stop) -> Integer {
  claim result.value() == @squared_miss(stop, stop)

  x = @x.evaluate(stop).sub(@unit.mul_int(stop.x))
  y = @y.evaluate(stop).sub(@unit.mul_int(stop.y))
  x.mul(x).add(y.mul(y))
}

fn Form.evaluate(self, stop: Stop) -> Integer {
  claim result.value() == @at(stop)

  @per_x.mul_int(stop.x).add(@per_y.mul_int(stop.y)).add(@offset)
}

fn larger(a: Integer, b: Integer) -> Integer {
  claim result.value() == max(a.value(), b.value())

  if a.compare(b) >= 0 { a } else { b }
}

// Whether the steps leave every cell that they accept within this squared distance of its ideal.
pub spec fn is_bound(squared: Int, steps: [Step], ideal: Ideal) -> Bool {
  every from: Stop {
    if last_stop(steps, from) is some(to) and to.point() is not none {
      ideal.is_near(from, to, squared)
    }
  }
}

// Whether `to` is within this squared distance of the ideal position of `from`.
pub spec fn Ideal.is_near(self, from: Stop, to: Stop, squared: Int) -> Bool {
  @squared_miss(from, to) * precision <= squared * (@unit.value() * @unit.value())
}

// Whether this is exactly the rotation by 0, 1, 2 or 3 quarters.
pub spec fn Ideal.is_turn(self, quarters: Int) -> Bool {
  unit = @unit.value()
  cos = if quarters == 0 { unit } else if quarters == 2 { -unit } else { 0 }
  sin = if quarters == 1 { unit } else if quarters == 3 { -unit } else { 0 }
  @x.per_x.value() == cos
    and @x.per_y.value() == -sin
    and @x.offset.value() == 0
    and @y.per_x.value() == sin
    and @y.per_y.value() == cos
    and @y.offset.value() == 0
}

spec fn Ideal.squared_miss(self, from: Stop, to: Stop) -> Int {
  squared_length(@x.at(from) - @unit.value() * to.x, @y.at(from) - @unit.value() * to.y)
}

pub spec fn Form.at(self, stop: Stop) -> Int {
  @per_x.value() * stop.x + @per_y.value() * stop.y + @offset.value()
}

spec fn squared_length(x: Int, y: Int) -> Int { x * x + y * y }
