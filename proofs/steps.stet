// The lemmas about steps.stet: steps never bring two cells together, and can be undone.

part of steps

pub proof fn inverse_restores(forth: [Step], back: [Step], from: Point, to: Point) {
  require are_inverses(forth, back), destination(forth, from) == to

  claim destination(back, to) == from

  retraces(forth, back, from.stop(), to.stop())
}

pub proof fn never_collide(steps: [Step], a: Point, b: Point) {
  require destination(steps, a) is not none, destination(steps, a) == destination(steps, b)

  claim a == b

  stay_apart(steps, a.stop(), b.stop())
}

pub proof fn one_after_another(first: [Step], second: [Step], from: Stop) {
  claim last_stop(first + second, from)
    == if last_stop(first, from) is some(next) { last_stop(second, next) } else { none }

  if first.size > 0 and first[0].move(from) is some(next) {
    one_after_another(first[1..], second, next)
  }
}

proof fn step_is_undone(step: Step, from: Stop) {
  claim if step.move(from) is some(to) { step.inverse().move(to) == from }

  if step is :slide_rows(slope) { slides_back(slope, from.y) }     // The row stays the same row.
  if step is :slide_columns(slope) { slides_back(slope, from.x) }  // So does the column.
}

proof fn slides_back(slope: Slope, line: Wide) {
  claim slope.negated().slide(line) == -slope.slide(line)
}

proof fn stay_apart(steps: [Step], a: Stop, b: Stop) {
  require last_stop(steps, a) is not none, last_stop(steps, a) == last_stop(steps, b)

  claim a == b

  if steps.size > 0 and steps[0].move(a) is some(next_a) and steps[0].move(b) is some(next_b) {
    stay_apart(steps[1..], next_a, next_b)
  }
}

proof fn retraces(forth: [Step], back: [Step], from: Stop, to: Stop) {
  require are_inverses(forth, back), last_stop(forth, from) == to

  claim last_stop(back, to) == from

  if forth.size > 0 and forth[0].move(from) is some(next) {
    retraces(forth[1..], back[..back.size - 1], next, to)
    step_is_undone(forth[0], from)
    ends_with_last_step(back, to, next)
  }
}

proof fn ends_with_last_step(steps: [Step], from: Stop, before_last: Stop) {
  require steps.size > 0, last_stop(steps[..steps.size - 1], from) == before_last

  claim last_stop(steps, from) == steps[steps.size - 1].move(before_last)

  if steps.size > 1 and steps[0].move(from) is some(next) {
    ends_with_last_step(steps[1..], next, before_last)
  }
}
