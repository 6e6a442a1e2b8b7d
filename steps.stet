// The steps that plans are made of. Each one rearranges the whole grid, and can be undone exactly.

part proofs/steps

// The place of a cell.
pub data Point { x: i32, y: i32 }

// A cell's place between two steps, where it may be far outside the range of a Point.
pub data Stop { x: Wide, y: Wide }

// Any Int that can be negated.
pub type Wide = Int where it > Int.min_value()

// A slope's fraction is counted in units of 1 / scale.
pub const scale = 1 << 62

// How far a shear slides each row or column past the one before: whole + fraction / scale cells.
// If it has to round, they may all slide by offset / scale more.
pub data Slope { whole: Wide, fraction: Fraction, offset: Fraction = 0 }
  where fraction != 0 or offset == 0

pub type Fraction = Int where -scale < it < scale

pub type Step =
  | turn(Quarters)        // Each quarter takes the x axis to the y axis.
  | mirror                // Negates x.
  | slide_rows(Slope)     // Adds slope * y + offset to x, rounded.
  | slide_columns(Slope)  // Adds slope * x + offset to y, rounded.
  | shift(Stop)           // Adds this to every place.

pub type Quarters = Int where 1 <= it <= 3

pub fn Slope.negated(self) -> Slope {
  Slope { whole: -@whole, fraction: -@fraction, offset: -@offset }
}

pub fn Slope.float(self) -> F64 { F64(@whole) + F64(@fraction) / F64(scale) }

// How many cells the row or column with this number slides. A half rounds the way that the
// fraction slides it, so that the opposite slope slides it back by exactly as much. With no offset,
// that's away from zero.
pub fn Slope.slide(self, line: Wide) -> i128 {
  // Taking the sign from the factors is faster than waiting for their product.
  bias: Int = @offset + scale / 2 - Int((@fraction ^ line) < 0)
  i128(@whole) * line + ((i128(@fraction) * line + bias) >> 62)
}

// Returns none if the cell would leave the range of a Stop.
pub fn Step.move(self, from: Stop) -> Stop? {
  claim (result is none) == match self {
    :turn(_) | :mirror => false
    :slide_rows(slope) => not fits_wide(from.x + slope.slide(from.y))
    :slide_columns(slope) => not fits_wide(from.y + slope.slide(from.x))
    :shift(by) => not (fits_wide(from.x + by.x) and fits_wide(from.y + by.y))
  }

  Stop { x, y } = from
  match self {
    :turn(1) => Stop { x: -y, y: x }
    :turn(2) => Stop { x: -x, y: -y }
    :turn(_) => Stop { x: y, y: -x }
    :mirror => Stop { x: -x, y }
    :slide_rows(slope) => Stop { x: try Wide.of(x + slope.slide(y)), y }
    :slide_columns(slope) => Stop { x, y: try Wide.of(y + slope.slide(x)) }
    :shift(by) => Stop { x: try Wide.of(i128(x) + by.x), y: try Wide.of(i128(y) + by.y) }
  }
}

pub fn Step.inverse(self) -> Step {
  match self {
    :turn(quarters) => :turn(4 - quarters)
    :mirror => :mirror
    :slide_rows(slope) => :slide_rows(slope.negated())
    :slide_columns(slope) => :slide_columns(slope.negated())
    :shift(by) => :shift(Stop { x: -by.x, y: -by.y })
  }
}

// The most that rounding can move a cell in this step, in units of 1 / scale.
pub fn Step.max_rounding(self) -> Int {
  claim every from: Stop { -result <= @rounding(from) <= result }

  match self {
    :turn(_) | :mirror | :shift(_) => 0
    :slide_rows(slope) | :slide_columns(slope) => if slope.fraction == 0 { 0 } else { scale / 2 }
  }
}

pub fn Step.rounds(self) -> Bool { @max_rounding() > 0 }

// Takes a cell through all the steps. Returns none if its coordinates would overflow.
pub fn move(steps: [Step], from: Point) -> Point? {
  claim result == destination(steps, from)

  var stop = from.stop()
  for done, step in steps {
    invariant last_stop(steps[done..], stop) == last_stop(steps, from.stop())

    stop = try step.move(stop)
  }

  stop.point()
}

pub fn inverse(steps: [Step]) -> List<Step> {
  claim are_inverses(steps, result)

  steps.reversed().map(step => step.inverse())
}

internal fn Point.stop(self) -> Stop {
  claim result.x == @x and result.y == @y

  Stop { x: @x, y: @y }
}

pub fn Stop.point(self) -> Point? {
  claim (result is not none) == (-(1 << 31) <= @x < 1 << 31 and -(1 << 31) <= @y < 1 << 31)
  claim if result is some(point) { point.x == @x and point.y == @y }

  Point { x: try i32.of(@x), y: try i32.of(@y) }
}

// The Point with these coordinates, or none if they're out of range.
pub spec fn point_at(x: Int, y: Int) -> Point? { Point { x: try i32.of(x), y: try i32.of(y) } }

spec fn fits_wide(n: Int) -> Bool { -(1 << 63) < n < 1 << 63 }

pub spec fn Slope.scaled(self) -> Int { @whole * scale + @fraction }

// How much further this step slides a cell than an unrounded shear would, in units of 1 / scale.
pub spec fn Step.rounding(self, from: Stop) -> Int {
  match self {
    :turn(_) | :mirror | :shift(_) => 0
    :slide_rows(slope) => slope.slide(from.y) * scale - slope.scaled() * from.y - slope.offset
    :slide_columns(slope) => slope.slide(from.x) * scale - slope.scaled() * from.x - slope.offset
  }
}

pub spec fn last_stop(steps: [Step], from: Stop) -> Stop? {
  if steps.size == 0 { return from }
  last_stop(steps[1..], try steps[0].move(from))
}

pub spec fn destination(steps: [Step], from: Point) -> Point? {
  (try last_stop(steps, from.stop())).point()
}

// Where 0, 1, 2 or 3 quarter turns about (0, 0) take a pair of coordinates.
pub spec fn turned(x: Int, y: Int, quarters: Int) -> (Int, Int) {
  match quarters {
    0 => (x, y)
    1 => (-y, x)
    2 => (-x, -y)
    else => (y, -x)
  }
}

// Whether the steps are one turn by this many quarters, or nothing at all for 0.
pub spec fn is_lone_turn(steps: [Step], quarters: Int) -> Bool {
  if quarters == 0 {
    steps.size == 0
  } else {
    steps.size == 1 and steps[0] is :turn(n) and n == quarters
  }
}

pub spec fn has_no_shift(steps: [Step]) -> Bool {
  every step in steps { step is not :shift(_) }
}

pub spec fn are_inverses(forth: [Step], back: [Step]) -> Bool {
  back.size == forth.size
    and every i in 0..forth.size { back[forth.size - 1 - i] == forth[i].inverse() }
}
