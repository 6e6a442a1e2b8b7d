// The lemmas behind the claims in choice.stet.

part of choice

// Whether none of the routes shifts, and one of them is just this turn.
spec fn offer_turn(routes: [Route], quarters: Int) -> Bool {
  (every route in routes { has_no_shift(route.steps) and route.shift == no_shift })
    and any route in routes { is_lone_turn(route.steps, quarters) }
}

// Any other single step would misplace a neighbor of (0, 0).
proof fn only_the_turn_is_as_good(steps: [Step], ideal: Ideal, quarters: Int) {
  require 0 <= quarters < 4, ideal.is_turn(quarters), is_bound(0, steps, ideal)
  require has_no_shift(steps), steps.size <= min(quarters, 1)

  claim is_lone_turn(steps, quarters)

  (right, below) = (Stop { x: 1, y: 0 }, Stop { x: 0, y: 1 })
  if last_stop(steps, right) is some(to) and to.point() is not none {
    lands_exactly(ideal, quarters, right, to)
  }

  if last_stop(steps, below) is some(to) and to.point() is not none {
    lands_exactly(ideal, quarters, below, to)
  }
}

// With no error, a cell lands just where the turn puts it.
proof fn lands_exactly(ideal: Ideal, quarters: Int, from: Stop, to: Stop) {
  require 0 <= quarters < 4, ideal.is_turn(quarters), ideal.is_near(from, to, 0)

  claim (to.x, to.y) == turned(from.x, from.y, quarters)

  unit = ideal.unit.value()
  (x, y) = turned(from.x, from.y, quarters)
  both_are_zero(ideal.x.at(from) - unit * to.x, ideal.y.at(from) - unit * to.y)

  // Without these, the search is long, and can fail when it's made again for an importer.
  prove ideal.x.at(from) == unit * x and ideal.y.at(from) == unit * y by {
    cases quarters  // In each, every entry is 0, the unit or its negative.
  }

  cancels(unit, x, to.x)  // The ideal's x is the unit times each of these.
  cancels(unit, y, to.y)  // So is its y.
}

proof fn both_are_zero(x: Int, y: Int) {
  require x * x + y * y <= 0

  claim x == 0 and y == 0
}

proof fn cancels(unit: Int, a: Int, b: Int) {
  require unit > 0, unit * a == unit * b

  claim a == b
}
