// Finds the best factoring that has any whole matrix, three shears and any whole matrix. Nothing
// has to trust this, as with factor.stet.
//
// A shear's rounding pushes a cell along some line, which the later steps carry with them. Say that
// the three pushes end up as `first`, `middle` and `last`. The whole matrices can make `last` any
// step between two cells that has no other cell on it, and `first` the map's image of any such
// step. Those two settle the rest, since first = last + slope * middle, where the middle shear's
// slope is cross(last, first). No push can be longer than twice the bound, so there are few pairs
// to try.
//
// Two shears have the same bound as three whose middle slope is 1 or -1, and one shear the same as
// three whose middle slope is 0. So it's only the middle one that we try making whole.

import ./factor { followed_by, moving, slope_of, straightened, unmirrored }
import ./matrix { Matrix }
import ./steps { Point, Slope, Step, inverse, move }

// The pairs grow as the fourth power of a straightened matrix's longer column. That's within 10 if
// the map stretches up to 10 times, and this leaves room for noise.
const max_column = 10.01

// How far from (0, 0) a Point can be, roughly.
const range = F64(3 << 30)

const identity = Matrix { xx: 1.0, xy: 0.0, yx: 0.0, yy: 1.0 }

data Vector { x: F64, y: F64 }

// Where a matrix takes the step from (0, 0) to a cell.
data Push { cell: Point, way: Vector }

data Choice { first: Push, last: Push, slope: F64 }

// Returns none if the map stretches too far to search.
pub fn searched(matrix: Matrix) -> List<Step>? {
  var (start, rest) = unmirrored(matrix)
  while straightened(rest) is some((shear, straighter)) {
    start.push(shear)
    rest = straighter
  }

  longer = max(rest.xx.hypot(rest.yx), rest.xy.hypot(rest.yy))
  if longer > max_column { return none }

  // Three shears along the shorter column always do better than this.
  choice = try best_choice(rest, limit: longer + 1.0)
  before = onto_x_axis(choice.first.cell)
  after = inverse(onto_x_axis(choice.last.cell))
  for step in before { start = followed_by(start, step) }
  between = try shears(choice, second_column(rest, inverse(before)), second_column(identity, after))
  start + between + after
}

fn best_choice(matrix: Matrix, limit: F64) -> Choice? {
  var best: Choice? = none, least = limit
  firsts = pushes(matrix, 2.0 * limit)
  for last in pushes(identity, 2.0 * limit) {
    if last.way.length() > 2.0 * least { break }
    for first in firsts {
      if first.way.length() > 2.0 * least { break }
      exact = last.way.cross(first.way)
      for slope in [exact.round(), exact] {
        choice = Choice { first, last, slope }
        estimate = choice.estimate()
        if estimate < least { (best, least) = (choice, estimate) }
      }
    }
  }

  best
}

// All that are within this length, shortest first. The matrix has to have a determinant of 1.
fn pushes(matrix: Matrix, length: F64) -> List<Push> {
  across = (length * matrix.xy.hypot(matrix.yy)).to_int() else panic("the columns are short")
  down = (length * matrix.xx.hypot(matrix.yx)).to_int() else panic("the columns are short")
  var found = List<Push>()
  for y in reverse -down..=down {
    for x in reverse -across..=across {
      cell = Point { x: i32(x), y: i32(y) }
      way = image(matrix, cell)
      if way.length() <= length and x.gcd(y) == 1 { found.push(Push { cell, way }) }
    }
  }

  found.sorted_by(push => push.way.length())
}

// The bound that its steps would have. A slope that's taken for a whole number saves a rounding,
// but leaves the steps a little off the map, which adds up across the range.
fn Choice.estimate(self) -> F64 {
  (first, last) = (@first.way, @last.way)
  drift = @made_first().plus(-1.0, first).length() / first.length() * range
  if @slope == 0.0 { return last.length() / 2.0 + drift }
  middle = if @slope == @slope.round() { Vector { x: 0.0, y: 0.0 } } else { @middle() }
  var longest = 0.0
  for side in [1.0, -1.0] {
    ends = first.plus(side, last)
    longest = max(longest, max(ends.plus(1.0, middle).length(), ends.plus(-1.0, middle).length()))
  }

  longest / 2.0 + drift
}

// The nearest that the steps can come to the first push, with the slope that was chosen.
fn Choice.made_first(self) -> Vector {
  (first, last) = (@first.way, @last.way)
  if @slope == 0.0 { return last }
  first.plus((@slope - last.cross(first)) / last.dot(last), Vector { x: -last.y, y: last.x })
}

fn Choice.middle(self) -> Vector {
  gap = @made_first().plus(-1.0, @last.way)
  Vector { x: gap.x / @slope, y: gap.y / @slope }
}

// The shears, given the second columns of the two matrices whose first columns are the choice's
// pushes. Each of the outer shears makes up the difference between two leans.
fn shears(choice: Choice, beside_first: Vector, beside_last: Vector) -> List<Step>? {
  (first, last) = (choice.first.way, choice.last.way)
  middle = if choice.slope == 0.0 { beside_last } else { choice.middle() }
  moving([
    :slide_rows(try slope_of(first.lean(beside_first) - choice.made_first().lean(middle))),
    :slide_columns(try slope_of(choice.slope)),
    :slide_rows(try slope_of(last.lean(middle) - last.lean(beside_last))),
  ])
}

// Whole shears and a turn that take this cell to (1, 0), by Euclid's algorithm.
fn onto_x_axis(cell: Point) -> List<Step> {
  var steps = List<Step>(), x = Int(cell.x), y = Int(cell.y)
  while x != 0 and y != 0 {
    if x.abs() <= y.abs() {
      steps.push(:slide_columns(Slope { whole: -(y / x), fraction: 0 }))
      y %= x
    } else {
      steps.push(:slide_rows(Slope { whole: -(x / y), fraction: 0 }))
      x %= y
    }
  }

  // The cell is now next to (0, 0). From (0, -1), (-1, 0) or (0, 1), it takes one, two or three
  // quarters to reach (1, 0).
  if x != 1 { steps.push(:turn(2 + y)) }
  steps
}

// Where some whole steps and then a matrix take (0, 1).
fn second_column(matrix: Matrix, steps: [Step]) -> Vector {
  image(matrix, move(steps, Point { x: 0, y: 1 }) else panic("the steps are slight"))
}

fn image(matrix: Matrix, cell: Point) -> Vector {
  (x, y) = (F64(cell.x), F64(cell.y))
  Vector { x: matrix.xx * x + matrix.xy * y, y: matrix.yx * x + matrix.yy * y }
}

fn Vector.plus(self, times: F64, other: Vector) -> Vector {
  Vector { x: @x + times * other.x, y: @y + times * other.y }
}

fn Vector.dot(self, other: Vector) -> F64 { @x * other.x + @y * other.y }

fn Vector.cross(self, other: Vector) -> F64 { @x * other.y - @y * other.x }

fn Vector.length(self) -> F64 { @dot(self).sqrt() }

// How many times this vector has to be taken from the other to leave them at right angles.
fn Vector.lean(self, other: Vector) -> F64 { @dot(other) / @dot(self) }
