// Chooses the route for a map. `contenders` says which routes compete, and `rank` which one wins.
// Only the fractions of the pivot and the target play a part.

part proofs/choice

import big { Integer }
import ./bound { Ideal, is_bound, squared_error }
import ./distance { covers, stated_distance }
import ./factor { factorings, has_lone_turn }
import ./ideal { ideal_about, ideal_of }
import ./matrix { Matrix }
import ./near_turn { NearTurn, acts_as_turn }
import ./position { Position, Spot, origin, origin_cell }
import ./route { Route, aimed }
import ./search { searched }
import ./steps { Step, Stop, has_no_shift, is_lone_turn, last_stop, turned }

const no_shift = Stop { x: 0, y: 0 }

// The winning route. If it had to be ranked, `distance` is what it states for a pivot and a target
// that have no whole parts.
pub data Choice { route: Route, distance: F64? }

// Chooses for the fractions of a pivot and a target.
pub fn choose(matrix: Matrix, pivot: Spot, target: Spot) -> Choice {
  proved require matrix.is_finite()

  spec ideal = ideal_about(matrix, pivot, target)

  claim is_best_of(result.route, contenders(matrix, pivot, target), ideal)
  claim result.is_measured(ideal)
  claim every quarters in 0..4 {
    if matrix.is_turn(quarters) { result.route.is_turn(quarters, pivot, target) }
  }

  claim if NearTurn.of(matrix) is some(near) {
    acts_as_turn(result.route, near.quarters, pivot, target)
  }

  routes = contenders(matrix, pivot, target)
  if routes is [only] { return Choice { route: only, distance: none } }
  best_of(routes, ideal_about(matrix, pivot, target))
}

// The routes that compete for a map.
fn contenders(matrix: Matrix, pivot: Spot, target: Spot) -> List<Route> {
  claim if NearTurn.of(matrix) is some(near) {
    result == near.routes(pivot, target)
  } else if pivot.is_zero() and target.is_zero() {
    result == unaimed_routes(matrix)
  } else if matrix.is_whole() {
    result is [only] and aimed(exact_steps(matrix), pivot, target) == only
  } else {
    result == aimed_routes(matrix, pivot, target)
  }

  // Other routes might state a little less, but could tear a picture.
  if NearTurn.of(matrix) is some(near) { return near.routes(pivot, target) }

  // With no fractions, there's nothing to aim for.
  if pivot.is_zero() and target.is_zero() { return unaimed_routes(matrix) }

  // A whole matrix keeps its exact steps, so that every cell goes to the nearest place.
  if matrix.is_whole() {
    return [aimed(exact_steps(matrix), pivot, target) else panic("the entries fit in 32 bits")]
  }

  aimed_routes(matrix, pivot, target)
}

fn unaimed_routes(matrix: Matrix) -> List<Route> {
  claim result.size == candidates(matrix).size
  claim every i, route in result {
    route.steps == candidates(matrix)[i] and route.shift == no_shift
  }

  claim every quarters in 0..4 {
    if matrix.is_turn(quarters) { offer_turn(result, quarters) }
  }

  candidates(matrix).map(steps => Route { steps, shift: no_shift })
}

fn aimed_routes(matrix: Matrix, pivot: Spot, target: Spot) -> List<Route> {
  candidates(matrix, has_fractions: true).filter_map(steps => aimed(steps, pivot, target))
}

// The steps that a whole matrix gets about (0, 0).
fn exact_steps(matrix: Matrix) -> List<Step> {
  claim is_best_of(
    Route { steps: result, shift: no_shift },
    unaimed_routes(matrix),
    ideal_of(matrix),
  )
  claim every quarters in 0..4 {
    if matrix.is_turn(quarters) { is_lone_turn(result, quarters) }
  }

  best_of(unaimed_routes(matrix), ideal_of(matrix)).route.steps
}

// The usual factorings, and the one that the search finds if it's sure to do better. It can't
// improve on a rotation or a whole matrix.
fn candidates(matrix: Matrix, has_fractions: Bool = false) -> List<List<Step>> {
  claim every steps in factorings(matrix) { result.has(steps) }
  claim if matrix.is_whole() or matrix.is_rotation() { result == factorings(matrix) }
  claim every quarters in 0..4 {
    if matrix.is_turn(quarters) {
      (every steps in result { has_no_shift(steps) }) and has_lone_turn(result, quarters)
    }
  }

  usual = factorings(matrix)
  if matrix.is_whole() or matrix.is_rotation() { return usual }
  steps = searched(matrix) else return usual

  // It takes two shears that round to absorb fractions, and missing those could outweigh the gain.
  if has_fractions and steps.count(step => step.rounds()) < 2 { return usual }

  // Factorings are ranked near (0, 0), where a narrow win could be a loss for a distant target.
  // The last ones are the straightest, and so the likeliest to be as good.
  worst = worst_for_any_target(matrix, steps)
  ideal = ideal_of(matrix)
  as_good = usual.find_last_where(other => distance_for(other, ideal) <= worst)
  if as_good is none { usual + [steps] } else { usual }
}

// The most that the steps would state with a whole target. That's at a corner of the range, and
// opposite corners are alike.
fn worst_for_any_target(matrix: Matrix, steps: [Step]) -> F64 {
  var worst = 0.0
  for y in [i32.min_value(), i32.max_value()] {
    corner = Stop { x: i32.min_value(), y }
    target = Position { x: F64(corner.x), y: F64(corner.y) }
    ideal = ideal_about(matrix, origin.spot(), target.spot())
    worst = max(worst, distance_for(steps + [:shift(corner)], ideal))
  }

  worst
}

data Ranked { route: Route, rank: (F64, Int) }

fn best_of(routes: [Route], ideal: Ideal) -> Choice {
  claim is_best_of(result.route, routes, ideal)
  claim result.is_measured(ideal)
  claim every quarters in 0..4 {
    if ideal.is_turn(quarters) and offer_turn(routes, quarters) {
      is_lone_turn(result.route.steps, quarters)
    }
  }

  ranked = routes.map(route => Ranked { route, rank: rank(route, ideal) })
  best = ranked.min_by(entry => entry.rank) else panic("every map that's accepted has a route")

  // A turn's own step is exact, so the best route is too, and has no more steps.
  prove every quarters in 0..4 {
    if ideal.is_turn(quarters) and offer_turn(routes, quarters) {
      is_lone_turn(best.route.steps, quarters)
    }
  } by {
    only_the_turn_is_as_good(best.route.steps, ideal, quarters)
  }

  Choice { route: best.route, distance: best.rank.0 }
}

// The lowest wins, so the smallest stated distance does, and then the fewest steps.
fn rank(route: Route, ideal: Ideal) -> (F64, Int) {
  spec placed = route.between(origin_cell, origin_cell)

  claim result.0 == stated_distance(squared_error(placed, ideal)) and result.1 == placed.size
  claim is_sound(result.0, placed, ideal)
  claim if route.shift == no_shift {
    is_sound(result.0, route.steps, ideal) and result.1 == route.steps.size
  }

  steps = route.between(origin_cell, origin_cell)
  (distance_for(steps, ideal), steps.size)
}

// What a plan with these steps would state.
pub fn distance_for(steps: [Step], ideal: Ideal) -> F64 {
  claim is_sound(result, steps, ideal)

  stated_distance(squared_error(steps, ideal))
}

// Whether it's one of the routes, and none of them ranks lower.
spec fn is_best_of(best: Route, routes: [Route], ideal: Ideal) -> Bool {
  routes.has(best) and every route in routes { not (rank(route, ideal) < rank(best, ideal)) }
}

// Whether its distance, if it has one, is what its route is measured at.
spec fn Choice.is_measured(self, ideal: Ideal) -> Bool {
  if @distance is some(distance) {
    distance == stated_distance(squared_error(@route.between(origin_cell, origin_cell), ideal))
      and is_sound(distance, @route.between(origin_cell, origin_cell), ideal)
  }
}

// Whether a distance covers a bound on the steps' error. It's 0 only if they're exact, and always
// for a turn's own step.
pub spec fn is_sound(distance: F64, steps: [Step], ideal: Ideal) -> Bool {
  distance.is_finite()
    and distance >= 0.0
    and (any squared: Integer {
      is_bound(squared.value(), steps, ideal) and covers(distance, squared.value())
    })
    and (if distance == 0.0 { is_bound(0, steps, ideal) })
    and every quarters in 0..4 {
      if is_lone_turn(steps, quarters) and ideal.is_turn(quarters) { distance == 0.0 }
    }
}
