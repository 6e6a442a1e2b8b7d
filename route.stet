// Fits a factoring to a pivot and a target. Any route can be undone, and bound.stet measures what
// it really does. But other rules do rest on this file: the shift takes a whole matrix's cells to
// the nearest places, and the offsets keep a rotation symmetric, which only tests check.
//
// A shear that rounds can slide by any offset at no cost in accuracy. So each one shears about the
// pivot, and also nudges it toward the target. Two such shears can take it all the way there. With
// fewer, a last shift by whole cells leaves it as near as it can be.

import big { Integer }
import ./exact { is_nearest, places }
import ./position { Spot }
import ./steps {
  Fraction, Point, Slope, Step, Stop, Wide, destination, is_lone_turn, last_stop, one_after_another,
  point_at, scale, turned,
}

// Some steps, and the shift that follows them.
pub data Route { steps: List<Step>, shift: Stop }

// Given the fractions of a pivot and a target, returns none if the shift is too long to hold.
pub fn aimed(factoring: [Step], pivot: Spot, target: Spot) -> Route? {
  claim every quarters in 0..4 {
    if is_lone_turn(factoring, quarters) and result is some(route) {
      route.is_turn(quarters, pivot, target)
    }
  }

  var steps = List<Step>(), center = pivot
  for done, step in factoring {
    invariant every quarters in 0..4 {
      if is_lone_turn(factoring, quarters) {
        steps == factoring[..done]
          and (center.x.value(), center.y.value())
            == turned(pivot.x.value(), pivot.y.value(), done * quarters)
      }
    }

    fitted: Step = match step {
      :slide_rows(slope) if step.rounds() =>
        :slide_rows(try about(slope, center.y, nudge(factoring[done..], center, target)))
      :slide_columns(slope) if step.rounds() =>
        :slide_columns(try about(slope, center.x, nudge(factoring[done..], center, target)))
      else => step
    }

    steps.push(fitted)
    center = after(center, fitted)
  }

  x = try Wide.of(try nearest(target.x.sub(center.x)).to_int())
  y = try Wide.of(try nearest(target.y.sub(center.y)).to_int())
  Route { steps, shift: Stop { x, y } }
}

// All the steps for a pivot and a target that have the route's fractions and these whole parts.
pub fn Route.between(self, start: Point, end: Point) -> List<Step> {
  claim every from: Point { destination(result, from) == @destination(start, end, from) }

  (x, y) = (@shift.x + end.x, @shift.y + end.y)
  if @steps.is_empty() { return shift_by(x - start.x, y - start.y) }
  (before, behind) = (shift_by(-Int(start.x), -Int(start.y)), shift_by(x, y))
  prove every from: Point {
    destination(before + @steps + behind, from) == @destination(start, end, from)
  } by {
    one_after_another(before, @steps, from.stop())
    one_after_another(before + @steps, behind, from.stop())
  }

  before + @steps + behind
}

fn shift_by(x: Wide, y: Wide) -> List<Step> {
  claim every from: Stop {
    last_stop(result, from) == Step.shift(Stop { x, y }).move(from)
  }

  if x == 0 and y == 0 { [] } else { [:shift(Stop { x, y })] }
}

// How far the first step, a shear that rounds, should slide the center that it shears about.
fn nudge(steps: [Step], center: Spot, target: Spot) -> Integer {
  end = carried(center, steps)
  gap = Spot { x: target.x.sub(end.x), y: target.y.sub(end.y) }
  along = carried(axis(steps[0]), steps)

  // If a later shear rounds too, leave just the part of the gap that it can close.
  if steps[1..].find_where(step => step.rounds()) is some(skipped) {
    later = carried(axis(steps[1 + skipped]), steps[1 + skipped..])
    if cross(gap, later).div_rounded(cross(along, later), :floor) is some(share) { return share }
  }

  // Otherwise shifts can only take the center from one line that runs along this shear to another.
  // Head for the nearest point of the nearest line.
  across = carried(after(axis(steps[0]), :turn(1)), steps)
  lines = nearest(cross(along, gap)).shl(places)
  dot(gap, along).sub(lines.mul(dot(across, along))).div_rounded(dot(along, along), :floor)
    else panic("steps never shrink an axis to nothing")
}

// Gives a slope the offset by which it slides this line by the nudge, give or take whole cells.
fn about(slope: Slope, line: Integer, nudge: Integer) -> Slope? {
  // An even fraction can be halved exactly, so a shear about a corner is exactly symmetric.
  even = Slope { ..slope, fraction: try Fraction.of(slope.fraction + slope.fraction % 2) }
  rest = nudge.sub(slide(even, line))
  offset = rest.sub(nearest(rest).shl(places)).mul_int(scale).shr(places)
  Slope { ..even, offset: offset.to_int() else panic("it's at most half a cell") }
}

// Where the steps take a center, if those that round shear about it and don't nudge it.
fn carried(center: Spot, steps: [Step]) -> Spot {
  var spot = center
  for step in steps {
    if not step.rounds() { spot = after(spot, step) }
  }

  spot
}

// Where a step takes a spot, without rounding it to a cell.
pub fn after(take spot: Spot, step: Step) -> Spot {
  Spot { x, y } = take spot
  match step {
    :turn(1) => Spot { x: y.neg(), y: x }
    :turn(2) => Spot { x: x.neg(), y: y.neg() }
    :turn(_) => Spot { x: y, y: x.neg() }
    :mirror => Spot { x: x.neg(), y }
    :slide_rows(slope) => Spot { x: x.add(slide(slope, y)), y }
    :slide_columns(slope) => Spot { x, y: y.add(slide(slope, x)) }
    :shift(_) => panic("a factoring has no shifts")
  }
}

// How far a shear slides the line at this coordinate, without rounding it to a cell.
pub fn slide(slope: Slope, line: Integer) -> Integer {
  offset = scaled(Integer.from_int(1).shl(places), slope.offset)
  line.mul_int(slope.whole).add(scaled(line, slope.fraction)).add(offset)
}

fn scaled(length: Integer, fraction: Fraction) -> Integer {
  length.mul_int(fraction).div_rounded(Integer.from_int(scale), :floor) else panic("scale isn't 0")
}

// The whole number of cells that's nearest. A half goes to the greater one.
fn nearest(length: Integer) -> Integer {
  claim is_nearest(result.value(), length.value())

  length.shr(places - 1).add_int(1).shr(1)
}

// The direction in which a shear slides, as a vector of length 1 in any unit.
fn axis(shear: Step) -> Spot {
  (x, y) = if shear is :slide_rows(_) { (1, 0) } else { (0, 1) }
  Spot { x: Integer.from_int(x), y: Integer.from_int(y) }
}

fn cross(a: Spot, b: Spot) -> Integer { a.x.mul(b.y).sub(a.y.mul(b.x)) }

fn dot(a: Spot, b: Spot) -> Integer { a.x.mul(b.x).add(a.y.mul(b.y)) }

// Where `between` takes a cell. The steps see only how far it is from the start.
pub spec fn Route.destination(self, start: Point, end: Point, from: Point) -> Point? {
  stop = try last_stop(@steps, Stop { x: from.x - start.x, y: from.y - start.y })
  point_at(stop.x + @shift.x + end.x, stop.y + @shift.y + end.y)
}

// Whether it's just a turn, and the shift for that turn.
pub spec fn Route.is_turn(self, quarters: Int, pivot: Spot, target: Spot) -> Bool {
  is_lone_turn(@steps, quarters) and @has_shift_for(quarters, pivot, target)
}

// Whether its shift is the one that leaves the pivot nearest to the target after this turn.
pub spec fn Route.has_shift_for(self, quarters: Int, pivot: Spot, target: Spot) -> Bool {
  (x, y) = turned(pivot.x.value(), pivot.y.value(), quarters)
  is_nearest(@shift.x, target.x.value() - x) and is_nearest(@shift.y, target.y.value() - y)
}
