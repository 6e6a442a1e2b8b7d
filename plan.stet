// Chooses the steps for a map, and says how well they follow it.

part moves, words, proofs/plan

import ./bound { Ideal, is_bound, squared_error }
import ./distance { covers, stated_distance }
import ./exact { exact_value, is_nearest, one }
import ./factor { factorings, has_lone_turn }
import ./ideal { bound_carries_over, ideal_about, ideal_of, is_exactly }
import ./matrix { BadMap, Matrix, is_turn_by, lands_on_a_column }
import ./near_turn { NearTurn, acts_as_turn, is_in_reach, reach }
import ./position { Parts, Position, Spot, keeps_fractions, origin, origin_has_no_parts }
import ./route { Route, aimed }
import ./search { searched }
import ./steps {
  Point, Slope, Step, Stop, are_inverses, destination, has_no_shift, inverse, inverse_restores,
  is_lone_turn, last_stop, move, never_collide, point_at, scale, turned,
}

// A way to move every cell of the grid to a place of its own, near its ideal position, which is
// target + matrix * (cell - pivot).
pub type Plan {
  pub readonly matrix: Matrix,
  pub readonly pivot: Position,
  pub readonly target: Position,
  steps: List<Step>,
  distance: F64,
}
  claim @matrix.is_finite() and @distance.is_finite() and @distance >= 0.0
  claim stays_within(@distance, @steps, @matrix, @pivot, @target)

// Plans a rotation about the pivot, which lands on the target, or else stays where it is. A
// positive angle turns the x axis toward the y axis, which is clockwise if y grows downward.
pub fn Plan.rotation(degrees: F64, pivot: Position = origin, target: Position? = none) -> Plan
    fails BadMap {
  claim fails == (problem(Matrix.rotation(degrees), pivot, target else pivot) is not none)
  claim if succeeds {
    result.is_for(Matrix.rotation(degrees), pivot, target else pivot)
  }

  claim if succeeds { result.is_best() }
  claim every quarters in 0..4 {
    if is_turn_by(degrees, quarters) and pivot.is_origin() and (target else pivot).is_origin() {
      succeeds and result.is_turn(quarters)
    }
  }

  claim every quarters in 0..4 {
    if is_turn_by(degrees, quarters) and succeeds { result.turns_to_nearest(quarters) }
  }

  claim if succeeds and NearTurn.of(Matrix.rotation(degrees)) is some(near) {
    result.turns_to_nearest_near_pivot(near.quarters)
  }

  Plan.of(Matrix.rotation(degrees), pivot, target)
}

// Plans a linear map whose determinant is 1 or -1. A cell's ideal position is
// target + matrix * (cell - pivot), and the target defaults to the pivot.
//
// Of the factorings that are tried, it takes the one with the smallest max_error, leaving out the
// whole parts of the pivot and target. But keeping a sprite whole comes first. A matrix of whole
// numbers keeps its exact steps, and a rotation within 0.0001 degrees of a quarter turn acts as
// that turn near the pivot, even if another factoring would state less.
pub fn Plan.of(matrix: Matrix, pivot: Position = origin, target: Position? = none) -> Plan
    fails BadMap {
  claim fails == (problem(matrix, pivot, target else pivot) is not none)
  claim if succeeds { result.is_for(matrix, pivot, target else pivot) }
  claim if succeeds { result.is_best() }
  claim every quarters in 0..4 {
    if matrix.is_turn(quarters) and pivot.is_origin() and (target else pivot).is_origin() {
      succeeds and result.is_turn(quarters)
    }
  }

  claim every quarters in 0..4 {
    if matrix.is_turn(quarters) and succeeds { result.turns_to_nearest(quarters) }
  }

  claim if succeeds and NearTurn.of(matrix) is some(near) {
    result.turns_to_nearest_near_pivot(near.quarters)
  }

  landing = target else pivot
  if problem(matrix, pivot, landing) is some(reason) { fail reason }
  if pivot.is_origin() and landing.is_origin() and NearTurn.of(matrix) is none {
    plan = about_origin(matrix)
    proof origin_has_no_parts()
    spec route = Route { steps: plan.steps, shift: Stop { x: 0, y: 0 } }
    spec trip = Trip { start: origin.split(), route, end: origin.split() }
    prove plan.follows(trip)
    proof turns_land_nearest(plan, trip)
    return plan
  }

  // The whole parts only add shifts, so a sprite comes out the same wherever it sits.
  (start, end) = (pivot.split(), landing.split())
  route = best_route(matrix, start.fractions, end.fractions)
  plan = measured(matrix, route.between(start.cell, end.cell), pivot, landing)
  spec trip = Trip { start, route, end }
  prove plan.follows(trip)
  proof turns_land_nearest(plan, trip)
  plan
}

fn problem(matrix: Matrix, pivot: Position, target: Position) -> BadMap? {
  if matrix.problem() is some(reason) { return reason }
  if not pivot.is_in_range() { return :bad_pivot }
  if not target.is_in_range() { return :bad_target }
  none
}

fn about_origin(matrix: Matrix) -> Plan {
  proved require matrix.is_finite()

  claim result.is_for(matrix, origin, origin) and result.is_best_about_origin()
  claim every quarters in 0..4 {
    if matrix.is_turn(quarters) { result.is_turn(quarters) }
  }

  plans = candidates(matrix).map(steps => measured(matrix, steps))

  // A turn's own step is exact, so the best plan is too.
  prove every quarters in 0..4 {
    if matrix.is_turn(quarters) {
      any plan in plans { plan.distance == 0.0 and plan.steps.size <= min(quarters, 1) }
    }
  }

  best = plans.min_by(plan => (plan.max_error(), plan.steps.size))
    else panic("the shears fit when the largest entry is the middle slope")
  prove every quarters in 0..4 {
    if matrix.is_turn(quarters) { best.is_turn(quarters) }
  } by {
    prove best.distance == 0.0 and best.steps.size <= min(quarters, 1)
    only_the_turn_is_as_good(best, quarters)
  }

  best
}

// The factorings that are tried. The search can't improve on a rotation or a whole matrix.
fn candidates(matrix: Matrix, has_fractions: Bool = false) -> List<List<Step>> {
  claim every steps in factorings(matrix) { result.has(steps) }
  claim if matrix.is_whole() or matrix.is_rotation() { result == factorings(matrix) }
  claim every quarters in 0..4 {
    if matrix.is_turn(quarters) {
      (every steps in result { has_no_shift(steps) }) and has_lone_turn(result, quarters)
    }
  }

  usual = factorings(matrix)
  if matrix.is_whole() or matrix.is_rotation() { return usual }
  steps = searched(matrix) else return usual

  // It takes two shears that round to absorb fractions, and missing those could outweigh the gain.
  if has_fractions and steps.count(step => step.rounds()) < 2 { return usual }

  // Factorings are ranked near (0, 0), where a narrow win could be a loss for a distant target.
  // The last ones are the straightest, and so the likeliest to be as good.
  worst = worst_for_any_target(matrix, steps)
  as_good = usual.find_last_where(other => measured(matrix, other).max_error() <= worst)
  if as_good is none { usual + [steps] } else { usual }
}

// The most that the steps would state with a whole target. That's at a corner of the range, and
// opposite corners are alike.
fn worst_for_any_target(matrix: Matrix, steps: [Step]) -> F64 {
  var worst = 0.0
  for y in [i32.min_value(), i32.max_value()] {
    corner = Stop { x: i32.min_value(), y }
    target = Position { x: F64(corner.x), y: F64(corner.y) }
    worst = max(worst, measured(matrix, steps + [:shift(corner)], origin, target).max_error())
  }

  worst
}

// Chooses the route for the fractions of a pivot and a target.
fn best_route(matrix: Matrix, pivot: Spot, target: Spot) -> Route {
  proved require matrix.is_finite()

  claim if NearTurn.of(matrix) is some(near) {
    is_least(result, near.routes(pivot, target), ideal_about(matrix, pivot, target))
  } else if pivot.is_zero() and target.is_zero() {
    result.steps == about_origin(matrix).steps and result.shift == Stop { x: 0, y: 0 }
  } else if matrix.is_whole() {
    aimed(about_origin(matrix).steps, pivot, target) == result
  } else {
    is_least(result, routes(matrix, pivot, target), ideal_about(matrix, pivot, target))
  }

  claim every quarters in 0..4 {
    if matrix.is_turn(quarters) { result.is_turn(quarters, pivot, target) }
  }

  claim if NearTurn.of(matrix) is some(near) { acts_as_turn(result, near.quarters, pivot, target) }

  // Other routes might state a little less, but could tear a picture whose ideal positions are
  // near halves.
  if NearTurn.of(matrix) is some(near) {
    return least(near.routes(pivot, target), ideal_about(matrix, pivot, target))
  }

  if pivot.is_zero() and target.is_zero() {
    return Route { steps: about_origin(matrix).steps, shift: Stop { x: 0, y: 0 } }
  }

  // A whole matrix keeps its exact steps, so that every cell goes to the nearest place.
  if matrix.is_whole() {
    return aimed(about_origin(matrix).steps, pivot, target) else panic("the entries fit in 32 bits")
  }

  least(routes(matrix, pivot, target), ideal_about(matrix, pivot, target))
}

fn routes(matrix: Matrix, pivot: Spot, target: Spot) -> List<Route> {
  candidates(matrix, has_fractions: true).filter_map(steps => aimed(steps, pivot, target))
}

// The route that would state the smallest distance, and of those the one with the fewest steps.
fn least(routes: [Route], ideal: Ideal) -> Route {
  claim is_least(result, routes, ideal)

  ranked = routes.map(route => (rank(route, ideal), route))
  best =
    ranked.min_by(entry => entry.0) else panic("the best steps leave the pivot near the target")
  best.1
}

fn rank(route: Route, ideal: Ideal) -> (F64, Int) {
  spec placed = route.between(Point { x: 0, y: 0 }, Point { x: 0, y: 0 })

  claim result.0.is_finite() and result.0 == stated_distance(squared_error(placed, ideal))
  claim result.1 == placed.size

  steps = route.between(Point { x: 0, y: 0 }, Point { x: 0, y: 0 })
  (stated_distance(squared_error(steps, ideal)), steps.size)
}

fn measured(
  matrix: Matrix,
  take steps: List<Step>,
  pivot: Position = origin,
  target: Position = origin,
) -> Plan {
  require matrix.is_finite()

  claim result.is_for(matrix, pivot, target) and result.steps == old steps
  claim result.distance
    == stated_distance(squared_error(old steps, ideal_for(matrix, pivot, target)))
  claim every quarters in 0..4 {
    if matrix.is_turn(quarters)
        and is_lone_turn(old steps, quarters)
        and pivot.is_origin()
        and target.is_origin() {
      result.distance == 0.0
    }
  }

  ideal = ideal_for(matrix, pivot, target)
  squared = squared_error(steps, ideal)
  distance = stated_distance(squared)
  proof stated_bound_holds(matrix, pivot, target, ideal, steps, squared.value(), distance)
  Plan { matrix, pivot, target, steps, distance }
}

fn ideal_for(matrix: Matrix, pivot: Position, target: Position) -> Ideal {
  claim is_exactly(result, matrix, pivot.spot(), target.spot())
  claim every quarters in 0..4 {
    if matrix.is_turn(quarters) and pivot.is_origin() and target.is_origin() {
      result.is_turn(quarters)
    }
  }

  if pivot.is_origin() and target.is_origin() { return ideal_of(matrix) }
  ideal_about(matrix, pivot.spot(), target.spot())
}

// The plan that puts every cell back exactly, with the pivot and target swapped. Planning the
// inverse matrix afresh may not.
pub fn Plan.inverse(self) -> Plan {
  claim result.undoes(self)
  claim result.matrix.undoes(@matrix)
  claim identical(result.pivot, @target) and identical(result.target, @pivot)
  claim every quarters in 0..4 {
    if @is_turn(quarters) { result.is_turn((4 - quarters) % 4) }
  }

  measured(@matrix.inverse(), inverse(@steps), pivot: @target, target: @pivot)
}

// No cell lands farther than this, in a straight line, from its ideal position. It's
// rounded up to four decimal places, and is 0 only if the plan is exact.
pub fn Plan.max_error(self) -> F64 {
  claim result == @distance and result.is_finite() and result >= 0.0

  @distance
}

// Where a cell goes, or none if it's refused.
pub spec fn Plan.destination(self, from: Point) -> Point? { destination(@steps, from) }

// Whether this is the inverse of the other plan.
pub spec fn Plan.undoes(self, other: Plan) -> Bool { are_inverses(other.steps, @steps) }

// Whether the plan is just a turn by 0, 1, 2 or 3 quarters about (0, 0), and states no error.
pub spec fn Plan.is_turn(self, quarters: Int) -> Bool {
  @matrix.is_turn(quarters)
    and is_lone_turn(@steps, quarters)
    and @distance == 0.0
    and @pivot.is_origin()
    and @target.is_origin()
}

// Whether each cell goes to the place nearest to where this turn about the pivot would put it, and
// is refused only if that place isn't a Point.
pub spec fn Plan.turns_to_nearest(self, quarters: Int) -> Bool {
  every from: Point {
    every to: Stop {
      if is_nearest_to_turned(to, from, quarters, @pivot, @target) {
        @destination(from) == to.point()
      }
    }
  }
}

// The same, for just the cells that are near the pivot.
pub spec fn Plan.turns_to_nearest_near_pivot(self, quarters: Int) -> Bool {
  every from: Point {
    every to: Stop {
      if is_in_reach(from, @pivot) and is_nearest_to_turned(to, from, quarters, @pivot, @target) {
        @destination(from) == to.point()
      }
    }
  }
}

pub spec fn is_nearest_to_turned(
  to: Stop,
  from: Point,
  quarters: Int,
  pivot: Position,
  target: Position,
) -> Bool {
  (x, y) =
    turned(from.x * one() - exact_value(pivot.x), from.y * one() - exact_value(pivot.y), quarters)
  is_nearest(to.x, exact_value(target.x) + x) and is_nearest(to.y, exact_value(target.y) + y)
}

spec fn Plan.is_for(self, matrix: Matrix, pivot: Position, target: Position) -> Bool {
  identical(@matrix, matrix) and identical(@pivot, pivot) and identical(@target, target)
}

// Whether its steps are the best route for the fractions of its pivot and target, between shifts
// for their whole parts, and it states what those steps are measured at.
internal spec fn Plan.is_best(self) -> Bool {
  (any trip: Trip { @follows(trip) })
    and @distance == stated_distance(squared_error(@steps, ideal_for(@matrix, @pivot, @target)))
}

data Trip { start: Parts, route: Route, end: Parts }

spec fn Plan.follows(self, trip: Trip) -> Bool {
  Trip { start, route, end } = trip
  identical(route, route_for(@matrix, start.fractions, end.fractions))
    and @pivot.has_parts(start)
    and @target.has_parts(end)
    and @steps == route.between(start.cell, end.cell)
    and every from: Point {
      @destination(from) == route.destination(start.cell, end.cell, from)
    }
}

// A plan about (0, 0) seldom calls best_route, so this spells out what that would return.
spec fn route_for(matrix: Matrix, pivot: Spot, target: Spot) -> Route {
  if pivot.is_zero() and target.is_zero() and NearTurn.of(matrix) is none {
    Route { steps: about_origin(matrix).steps, shift: Stop { x: 0, y: 0 } }
  } else {
    best_route(matrix, pivot, target)
  }
}

// Whether it's one of its matrix's factorings, and none states a smaller distance, or the same one
// in fewer steps.
spec fn Plan.is_best_about_origin(self) -> Bool {
  candidates(@matrix).has(@steps)
    and identical(self, measured(@matrix, @steps))
    and every steps in candidates(@matrix) { not measured(@matrix, steps).beats(self) }
}

spec fn is_least(best: Route, routes: [Route], ideal: Ideal) -> Bool {
  routes.has(best) and every route in routes { not (rank(route, ideal) < rank(best, ideal)) }
}

spec fn Plan.beats(self, other: Plan) -> Bool {
  @distance < other.distance or (@distance == other.distance and @steps.size < other.steps.size)
}

spec fn stays_within(
  distance: F64,
  steps: [Step],
  matrix: Matrix,
  pivot: Position,
  target: Position,
) -> Bool {
  every from: Point {
    if destination(steps, from) is some(to) {
      matrix.is_within_about(pivot, target, distance, from, to)
    }
  }
}
