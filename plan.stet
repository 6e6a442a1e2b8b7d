// Makes the plan for a map, from the route that choice.stet picks, and says how well it follows the
// map.

part moves, words, proofs/plan

import big { Integer }
import ./bound { Ideal, is_bound, squared_error }
import ./choice { choose, distance_for, is_sound }
import ./distance { covers, stated_distance }
import ./exact { exact_value, is_nearest, known_values, one }
import ./ideal { bound_carries_over, ideal_about, is_exactly }
import ./matrix { BadMap, Matrix, is_turn_by }
import ./near_turn { NearTurn, acts_as_turn, is_in_reach, reach }
import ./position {
  Parts, Position, has_only_fractions, keeps_fractions, origin, origin_cell, origin_has_no_parts,
}
import ./route { Route }
import ./steps {
  Point, Slope, Step, Stop, are_inverses, destination, inverse, inverse_restores, is_lone_turn,
  last_stop, move, never_collide, point_at, scale, turned,
}

// A way to move every cell of the grid to a place of its own, near its ideal position, which is
// target + matrix * (cell - pivot).
pub type Plan {
  pub readonly matrix: Matrix,
  pub readonly pivot: Position,
  pub readonly target: Position,
  steps: List<Step>,
  distance: F64,
}
  claim @matrix.is_finite() and @distance.is_finite() and @distance >= 0.0
  claim stays_within(@distance, @steps, @matrix, @pivot, @target)

// Plans a rotation about the pivot, which lands on the target, or else stays where it is. A
// positive angle turns the x axis toward the y axis, which is clockwise if y grows downward.
pub fn Plan.rotation(degrees: F64, pivot: Position = origin, target: Position? = none) -> Plan
    fails BadMap {
  claim fails == (problem(Matrix.rotation(degrees), pivot, target else pivot) is not none)
  claim if succeeds {
    result.is_for(Matrix.rotation(degrees), pivot, target else pivot)
  }

  claim if succeeds { result.is_best() }
  claim every quarters in 0..4 {
    if is_turn_by(degrees, quarters) and pivot.is_origin() and (target else pivot).is_origin() {
      succeeds and result.is_turn(quarters)
    }
  }

  claim every quarters in 0..4 {
    if is_turn_by(degrees, quarters) and succeeds { result.turns_to_nearest(quarters) }
  }

  claim if succeeds and NearTurn.of(Matrix.rotation(degrees)) is some(near) {
    result.turns_to_nearest_near_pivot(near.quarters)
  }

  Plan.of(Matrix.rotation(degrees), pivot, target)
}

// Plans a linear map whose determinant is 1 or -1. A cell's ideal position is
// target + matrix * (cell - pivot), and the target defaults to the pivot.
//
// Of the factorings that are tried, it takes the one with the smallest max_error, leaving out the
// whole parts of the pivot and target. But keeping a sprite whole comes first. A matrix of whole
// numbers keeps its exact steps, and a rotation within 0.0001 degrees of a quarter turn acts as
// that turn near the pivot, even if another factoring would state less.
pub fn Plan.of(matrix: Matrix, pivot: Position = origin, target: Position? = none) -> Plan
    fails BadMap {
  claim fails == (problem(matrix, pivot, target else pivot) is not none)
  claim if succeeds { result.is_for(matrix, pivot, target else pivot) }
  claim if succeeds { result.is_best() }
  claim every quarters in 0..4 {
    if matrix.is_turn(quarters) and pivot.is_origin() and (target else pivot).is_origin() {
      succeeds and result.is_turn(quarters)
    }
  }

  claim every quarters in 0..4 {
    if matrix.is_turn(quarters) and succeeds { result.turns_to_nearest(quarters) }
  }

  claim if succeeds and NearTurn.of(matrix) is some(near) {
    result.turns_to_nearest_near_pivot(near.quarters)
  }

  landing = target else pivot
  if problem(matrix, pivot, landing) is some(reason) { fail reason }

  // The whole parts only add shifts, so a sprite comes out the same wherever it sits.
  (start, end) = (pivot.split(), landing.split())
  choice = choose(matrix, start.fractions, end.fractions)
  steps = choice.route.between(start.cell, end.cell)

  // Measuring is most of the work, and with no whole parts, ranking has already done it.
  known = if start.cell == origin_cell and end.cell == origin_cell { choice.distance } else { none }

  // Then the pivot and the target are their own fractions, so it was measured from the same ideal.
  proof {
    if known is not none {
      has_only_fractions(pivot, start)
      has_only_fractions(landing, end)
    }
  }

  plan = measured(matrix, steps, pivot, landing, known)
  proof origin_has_no_parts()
  spec trip = Trip { start, route: choice.route, end }
  proof turns_land_nearest(plan, trip)
  plan
}

fn problem(matrix: Matrix, pivot: Position, target: Position) -> BadMap? {
  if matrix.problem() is some(reason) { return reason }
  if not pivot.is_in_range() { return :bad_pivot }
  if not target.is_in_range() { return :bad_target }
  none
}

// The plan that has these steps. Their distance is worked out, unless it's `known`.
fn measured(
  matrix: Matrix,
  take steps: List<Step>,
  pivot: Position,
  target: Position,
  known: F64? = none,
) -> Plan {
  require matrix.is_finite()
  proved require if known is some(distance) {
    is_sound(distance, steps, ideal_about(matrix, pivot.spot(), target.spot()))
  }

  claim result.is_for(matrix, pivot, target) and result.steps == old steps
  claim if known is some(distance) {
    result.distance == distance
  } else {
    result.distance
      == stated_distance(squared_error(old steps, ideal_about(matrix, pivot.spot(), target.spot())))
  }

  claim every quarters in 0..4 {
    if matrix.is_turn(quarters)
        and is_lone_turn(old steps, quarters)
        and pivot.is_origin()
        and target.is_origin() {
      result.distance == 0.0
    }
  }

  ideal = ideal_about(matrix, pivot.spot(), target.spot())
  distance = known else distance_for(steps, ideal)
  proof stated_bound_holds(matrix, pivot, target, ideal, steps, distance)
  proof known_values(0.0)
  Plan { matrix, pivot, target, steps, distance }
}

// The plan that puts every cell back exactly, with the pivot and target swapped. Planning the
// inverse matrix afresh may not.
pub fn Plan.inverse(self) -> Plan {
  claim result.undoes(self)
  claim result.matrix.undoes(@matrix)
  claim identical(result.pivot, @target) and identical(result.target, @pivot)
  claim every quarters in 0..4 {
    if @is_turn(quarters) { result.is_turn((4 - quarters) % 4) }
  }

  measured(@matrix.inverse(), inverse(@steps), pivot: @target, target: @pivot)
}

// No cell lands farther than this, in a straight line, from its ideal position. It's
// rounded up to four decimal places, and is 0 only if the plan is exact.
pub fn Plan.max_error(self) -> F64 {
  claim result == @distance and result.is_finite() and result >= 0.0

  @distance
}

// Where a cell goes, or none if it's refused.
pub spec fn Plan.destination(self, from: Point) -> Point? { destination(@steps, from) }

// Whether this is the inverse of the other plan.
pub spec fn Plan.undoes(self, other: Plan) -> Bool { are_inverses(other.steps, @steps) }

// Whether the plan is just a turn by 0, 1, 2 or 3 quarters about (0, 0), and states no error.
pub spec fn Plan.is_turn(self, quarters: Int) -> Bool {
  @matrix.is_turn(quarters)
    and is_lone_turn(@steps, quarters)
    and @distance == 0.0
    and @pivot.is_origin()
    and @target.is_origin()
}

// Whether each cell goes to the place nearest to where this turn about the pivot would put it, and
// is refused only if that place isn't a Point.
pub spec fn Plan.turns_to_nearest(self, quarters: Int) -> Bool {
  every from: Point {
    every to: Stop {
      if is_nearest_to_turned(to, from, quarters, @pivot, @target) {
        @destination(from) == to.point()
      }
    }
  }
}

// The same, for just the cells that are near the pivot.
pub spec fn Plan.turns_to_nearest_near_pivot(self, quarters: Int) -> Bool {
  every from: Point {
    every to: Stop {
      if is_in_reach(from, @pivot) and is_nearest_to_turned(to, from, quarters, @pivot, @target) {
        @destination(from) == to.point()
      }
    }
  }
}

pub spec fn is_nearest_to_turned(
  to: Stop,
  from: Point,
  quarters: Int,
  pivot: Position,
  target: Position,
) -> Bool {
  (x, y) =
    turned(from.x * one() - exact_value(pivot.x), from.y * one() - exact_value(pivot.y), quarters)
  is_nearest(to.x, exact_value(target.x) + x) and is_nearest(to.y, exact_value(target.y) + y)
}

spec fn Plan.is_for(self, matrix: Matrix, pivot: Position, target: Position) -> Bool {
  identical(@matrix, matrix) and identical(@pivot, pivot) and identical(@target, target)
}

// Whether its steps are the best route for the fractions of its pivot and target, between shifts
// for their whole parts, and it states what those steps are measured at.
internal spec fn Plan.is_best(self) -> Bool {
  (any trip: Trip { @follows(trip) })
    and @distance
      == stated_distance(squared_error(@steps, ideal_about(@matrix, @pivot.spot(), @target.spot())))
}

data Trip { start: Parts, route: Route, end: Parts }

spec fn Plan.follows(self, trip: Trip) -> Bool {
  Trip { start, route, end } = trip
  identical(route, choose(@matrix, start.fractions, end.fractions).route)
    and @pivot.has_parts(start)
    and @target.has_parts(end)
    and @steps == route.between(start.cell, end.cell)
    and every from: Point {
      @destination(from) == route.destination(start.cell, end.cell, from)
    }
}

spec fn stays_within(
  distance: F64,
  steps: [Step],
  matrix: Matrix,
  pivot: Position,
  target: Position,
) -> Bool {
  every from: Point {
    if destination(steps, from) is some(to) {
      matrix.is_within_about(pivot, target, distance, from, to)
    }
  }
}
