// The lemmas behind the claims in plan.stet.

part of plan

pub proof fn keeps_apart(plan: Plan, a: Point, b: Point) {
  require plan.destination(a) is not none, plan.destination(a) == plan.destination(b)

  claim a == b

  never_collide(plan.steps, a, b)
}

pub proof fn moves_back(plan: Plan, back: Plan, from: Point, to: Point) {
  require back.undoes(plan), plan.destination(from) == to

  claim back.destination(to) == from

  inverse_restores(plan.steps, back.steps, from, to)
}

pub proof fn moves_all_back(plan: Plan, back: Plan) {
  require back.undoes(plan)

  claim every from: Point {
    if plan.destination(from) is some(to) { back.destination(to) == from }
  } by {
    if plan.destination(from) is some(to) { moves_back(plan, back, from, to) }
  }
}

// The other plan's pivot has moved with the cell, and its target has moved by (x, y).
pub proof fn moves_alike(plan: Plan, other: Plan, from: Point, there: Point, x: Int, y: Int) {
  require plan.is_best(), other.is_best(), identical(plan.matrix, other.matrix)
  require other.pivot.is_moved(plan.pivot, there.x - from.x, there.y - from.y)
  require other.target.is_moved(plan.target, x, y)

  claim are_apart(plan.destination(from), other.destination(there), x, y)

  prove every a: Trip {
    every b: Trip {
      if plan.follows(a) and other.follows(b) {
        are_apart(plan.destination(from), other.destination(there), x, y)
      }
    }
  } by {
    if plan.follows(a) and other.follows(b) {
      keeps_fractions(plan.pivot, a.start, other.pivot, b.start, there.x - from.x, there.y - from.y)
      keeps_fractions(plan.target, a.end, other.target, b.end, x, y)
      prove identical(a.route, b.route)  // The same fractions get the same route.
    }
  }
}

pub spec fn are_apart(first: Point?, second: Point?, x: Int, y: Int) -> Bool {
  if first is some(to) { second == point_at(to.x + x, to.y + y) }
}

proof fn stated_bound_holds(
  matrix: Matrix,
  pivot: Position,
  target: Position,
  ideal: Ideal,
  steps: [Step],
  distance: F64,
) {
  require is_exactly(ideal, matrix, pivot.spot(), target.spot()), is_sound(distance, steps, ideal)

  claim stays_within(distance, steps, matrix, pivot, target)

  prove every squared: Integer {
    every from: Point {
      if is_bound(squared.value(), steps, ideal)
          and covers(distance, squared.value())
          and destination(steps, from) is some(to) {
        matrix.is_within_about(pivot, target, distance, from, to)
      }
    }
  } by {
    if is_bound(squared.value(), steps, ideal)
        and covers(distance, squared.value())
        and destination(steps, from) is some(to) {
      bound_carries_over(matrix, pivot, target, ideal, squared.value(), distance, from, to)
    }
  }
}

// A lone turn takes every cell to the nearest place, and a near turn's route those in reach.
proof fn turns_land_nearest(plan: Plan, trip: Trip) {
  require plan.follows(trip)

  claim every quarters in 0..4 {
    every from: Point {
      every to: Stop {
        if trip.only_turns(from, plan.pivot, quarters)
            and is_nearest_to_turned(to, from, quarters, plan.pivot, plan.target) {
          plan.destination(from) == to.point()
        }
      }
    }
  } by {
    if trip.only_turns(from, plan.pivot, quarters)
        and is_nearest_to_turned(to, from, quarters, plan.pivot, plan.target) {
      turn_lands_nearest(trip, plan.pivot, plan.target, quarters, from, to)
    }
  }
}

// Whether all that the route does to this cell is a turn, and the shift for that turn.
spec fn Trip.only_turns(self, from: Point, pivot: Position, quarters: Int) -> Bool {
  @route.is_turn(quarters, @start.fractions, @end.fractions)
    or (is_in_reach(from, pivot)
      and acts_as_turn(@route, quarters, @start.fractions, @end.fractions))
}

proof fn turn_lands_nearest(
  trip: Trip,
  pivot: Position,
  target: Position,
  quarters: Int,
  from: Point,
  to: Stop,
) {
  require pivot.has_parts(trip.start), target.has_parts(trip.end), 0 <= quarters < 4
  require trip.only_turns(from, pivot, quarters)
  require is_nearest_to_turned(to, from, quarters, pivot, target)

  claim trip.route.destination(trip.start.cell, trip.end.cell, from) == to.point()

  Trip { start, route, .. } = trip
  (x, y) = turned(from.x - start.cell.x, from.y - start.cell.y, quarters)
  prove if is_in_reach(from, pivot) {
    (from.x - start.cell.x).abs() <= reach and (from.y - start.cell.y).abs() <= reach
  }

  prove last_stop(route.steps, Stop { x: from.x - start.cell.x, y: from.y - start.cell.y })
    == Stop { x, y }
  shift_leads_to_nearest(trip, pivot, target, quarters, from, to)
}

proof fn shift_leads_to_nearest(
  trip: Trip,
  pivot: Position,
  target: Position,
  quarters: Int,
  from: Point,
  to: Stop,
) {
  require pivot.has_parts(trip.start), target.has_parts(trip.end), 0 <= quarters < 4
  require trip.route.has_shift_for(quarters, trip.start.fractions, trip.end.fractions)
  require is_nearest_to_turned(to, from, quarters, pivot, target)

  spec offset = turned(from.x - trip.start.cell.x, from.y - trip.start.cell.y, quarters)

  claim to.x == offset.0 + trip.route.shift.x + trip.end.cell.x by { cases quarters }
  claim to.y == offset.1 + trip.route.shift.y + trip.end.cell.y
}
