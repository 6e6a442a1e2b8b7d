// The lemmas behind the claims in bound.stet.

part of bound

spec fn Ideal.follows(self, before: Ideal, step: Step, rounding: Int) -> Bool {
  @unit.value() == before.unit.value() * scale
    and @x.follows(before.x, step, rounding)
    and @y.follows(before.y, step, rounding)
}

// The two forms agree on each cell, apart from the difference between its rounding and this one.
spec fn Form.follows(self, before: Form, step: Step, rounding: Int) -> Bool {
  every from: Stop {
    if step.move(from) is some(next) {
      @at(next) == before.at(from) * scale + (step.rounding(from) - rounding) * before.along(step)
    }
  }
}

spec fn Form.along(self, step: Step) -> Int {
  match step {
    :turn(_) | :mirror | :shift(_) => 0
    :slide_rows(_) => @per_x.value()
    :slide_columns(_) => @per_y.value()
  }
}

proof fn bound_before_step(
  steps: [Step],
  ideal: Ideal,
  rounding: Int,
  high: Ideal,
  if_high: Int,
  low: Ideal,
  if_low: Int,
) {
  require steps.size > 0, every from: Stop { -rounding <= steps[0].rounding(from) <= rounding }
  require high.follows(ideal, steps[0], rounding), is_bound(if_high, steps[1..], high)
  require low.follows(ideal, steps[0], -rounding), is_bound(if_low, steps[1..], low)

  claim is_bound(max(if_high, if_low), steps, ideal)

  worst = max(if_high, if_low)
  prove every from: Stop {
    if last_stop(steps, from) is some(to) and to.point() is not none {
      ideal.is_near(from, to, worst)
    }
  } by {
    if steps[0].move(from) is some(next)
        and last_stop(steps, from) is some(to)
        and to.point() is not none {
      still_near(high, next, to, if_high, worst)
      still_near(low, next, to, if_low, worst)
      near_before_step(ideal, steps[0], high, low, rounding, from, next, to, worst)
    }
  }
}

proof fn still_near(ideal: Ideal, from: Stop, to: Stop, squared: Int, larger: Int) {
  require ideal.is_near(from, to, squared), squared <= larger

  claim ideal.is_near(from, to, larger)

  mul_monotonic(squared, larger, ideal.unit.value() * ideal.unit.value())
}

proof fn near_before_step(
  ideal: Ideal,
  step: Step,
  high: Ideal,
  low: Ideal,
  rounding: Int,
  from: Stop,
  next: Stop,
  to: Stop,
  squared: Int,
) {
  require high.follows(ideal, step, rounding), low.follows(ideal, step, -rounding)
  require step.move(from) == next, -rounding <= step.rounding(from) <= rounding
  require high.is_near(next, to, squared), low.is_near(next, to, squared)

  claim ideal.is_near(from, to, squared)

  x = (ideal.x.at(from) - ideal.unit.value() * to.x) * scale
  y = (ideal.y.at(from) - ideal.unit.value() * to.y) * scale
  dx = ideal.x.along(step)
  dy = ideal.y.along(step)
  a = step.rounding(from) - rounding
  b = step.rounding(from) + rounding
  ends_are_farthest(x, y, dx, dy, a, b)
  prove high.x.at(next) - high.unit.value() * to.x == x + a * dx
  prove high.y.at(next) - high.unit.value() * to.y == y + a * dy
  prove low.x.at(next) - low.unit.value() * to.x == x + b * dx
  prove low.y.at(next) - low.unit.value() * to.y == y + b * dy
  prove high.squared_miss(next, to) == squared_length(x + a * dx, y + a * dy)
  prove low.squared_miss(next, to) == squared_length(x + b * dx, y + b * dy)
}

proof fn corners_are_worst(ideal: Ideal, stop: Stop, worst: Int) {
  require stop.point() is not none
  require ideal.squared_miss(Stop { x: least, y: least }, Stop { x: least, y: least }) <= worst
  require ideal.squared_miss(Stop { x: most, y: least }, Stop { x: most, y: least }) <= worst
  require ideal.squared_miss(Stop { x: least, y: most }, Stop { x: least, y: most }) <= worst
  require ideal.squared_miss(Stop { x: most, y: most }, Stop { x: most, y: most }) <= worst

  claim ideal.squared_miss(stop, stop) <= worst

  between(
    ideal,
    Stop { x: least, y: least },
    Stop { x: stop.x, y: least },
    Stop { x: most, y: least },
  )
  between(ideal, Stop { x: least, y: most }, Stop { x: stop.x, y: most }, Stop { x: most, y: most })
  between(ideal, Stop { x: stop.x, y: least }, stop, Stop { x: stop.x, y: most })
}

proof fn between(ideal: Ideal, a: Stop, p: Stop, b: Stop) {
  require (a.y == p.y == b.y and a.x <= p.x <= b.x) or (a.x == p.x == b.x and a.y <= p.y <= b.y)

  claim ideal.squared_miss(p, p) <= max(ideal.squared_miss(a, a), ideal.squared_miss(b, b))

  unit = ideal.unit.value()
  x = ideal.x.at(p) - unit * p.x
  y = ideal.y.at(p) - unit * p.y
  if a.y == p.y == b.y {
    ends_are_farthest(
      x,
      y,
      ideal.x.per_x.value() - unit,
      ideal.y.per_x.value(),
      a.x - p.x,
      b.x - p.x,
    )
  } else {
    ends_are_farthest(
      x,
      y,
      ideal.x.per_y.value(),
      ideal.y.per_y.value() - unit,
      a.y - p.y,
      b.y - p.y,
    )
  }
}

// A point on a line segment is no farther from the origin than one of the segment's ends.
proof fn ends_are_farthest(x: Int, y: Int, dx: Int, dy: Int, back: Int, forth: Int) {
  require back <= 0 <= forth

  claim squared_length(x, y) <= max(
    squared_length(x + back * dx, y + back * dy),
    squared_length(x + forth * dx, y + forth * dy),
  )

  outward = x * dx + y * dy
  t = if outward >= 0 { forth } else { back }
  prove t * outward >= 0  // That end lies outward, so the middle term below is at least 0.
  prove squared_length(t * dx, t * dy) >= 0  // This is the last of the terms below.

  // So going to that end only adds terms that aren't negative.
  prove squared_length(x + t * dx, y + t * dy)
    == squared_length(x, y) + 2 * (t * outward) + squared_length(t * dx, t * dy)
}
