// The lemmas behind the claims in grid.stet.

part of grid

// The place that a slot stands for.
spec fn Frame.place(self, index: Int) -> Point? {
  if @width == 0 { return none }
  Point { x: try i32.of(@left + index % @width), y: try i32.of(@top + index / @width) }
}

spec fn is_target<T: Owned>(grid: Grid<T>, plan: Plan, index: Int, target: Point?) -> Bool {
  0 <= index < grid.slots.size
    and if grid.slots[index] is none {
      target is none
    } else {
      target is not none
        and grid.frame.place(index) is some(from)
        and plan.destination(from) == target
    }
}

spec fn are_targets<T: Owned>(grid: Grid<T>, plan: Plan, targets: [Point?]) -> Bool {
  targets.size == grid.slots.size
    and every i, target in targets { is_target(grid, plan, i, target) }
}

spec fn are_distinct(targets: [Point?]) -> Bool {
  every i in 0..targets.size {
    every j in 0..i { targets[i] is none or targets[i] != targets[j] }
  }
}

// The frame holds every target, and has one on each of its edges unless it's empty.
spec fn is_around(targets: [Point?], frame: Frame) -> Bool {
  Frame { left, top, width, height } = frame
  (every target in targets {
    if target is some(to) { frame.has(to) }
  })
    and (frame == empty_frame
      or reach_edges(targets, left, top, left + width - 1, top + height - 1))
}

spec fn reach_edges(targets: [Point?], left: Int, top: Int, right: Int, bottom: Int) -> Bool {
  (any target in targets { target is some(to) and to.x == left })
    and (any target in targets { target is some(to) and to.y == top })
    and (any target in targets { target is some(to) and to.x == right })
    and (any target in targets { target is some(to) and to.y == bottom })
}

// Each slot that has a target is there in `moved`, and the rest of `moved` is empty.
spec fn is_scattered<T: Owned>(slots: [T?], targets: [Point?], frame: Frame, moved: [T?]) -> Bool {
  targets.size <= slots.size
    and moved.size == frame.width * frame.height
    and (every i, target in targets {
      if target is some(to) {
        frame.has(to)
          and 0 <= frame.index(to) < moved.size
          and identical(moved[frame.index(to)], slots[i])
      }
    })
    and every k, slot in moved {
      slot is none or any target in targets {
        target is some(to) and frame.has(to) and frame.index(to) == k
      }
    }
}

proof fn targets_differ<T: Owned>(grid: Grid<T>, plan: Plan, targets: [Point?]) {
  require are_targets(grid, plan, targets)

  claim are_distinct(targets)

  prove every i in 0..targets.size {
    every j in 0..i { targets[i] is none or targets[i] != targets[j] }
  } by {
    if targets[i] is not none and targets[i] == targets[j] {
      if grid.frame.place(i) is some(a) and grid.frame.place(j) is some(b) {
        keeps_apart(plan, a, b)
      }
    }
  }
}

proof fn targets_have_sources<T: Owned>(grid: Grid<T>, plan: Plan, targets: [Point?]) {
  require are_targets(grid, plan, targets)

  claim every i, target in targets {
    if target is some(to) {
      any from: Point { grid.get(from) is not none and plan.destination(from) == to }
    }
  } by {
    if grid.frame.place(i) is some(from) {
      prove grid.frame.has(from) and grid.frame.index(from) == i
    }
  }
}

proof fn only_targets_are_filled<T: Owned>(slots: [T?], targets: [Point?], moved: Grid<T>) {
  require is_scattered(slots, targets, moved.frame, moved.slots)

  claim every to: Point {
    if moved.get(to) is not none {
      any target in targets { target == to }
    }
  }
}

proof fn frame_is_needed<T: Owned>(grid: Grid<T>, plan: Plan, targets: [Point?], frame: Frame) {
  require are_targets(grid, plan, targets), is_around(targets, frame)

  claim grid.needs(frame, plan)

  prove every other: Frame {
    if grid.fits(other, plan) { frame.is_inside(other) }
  } by {
    prove every i, target in targets {
      if target is some(to) { other.has(to) }
    } by {
      if grid.frame.place(i) is some(from) { prove grid.get(from) is not none }
    }
  }
}

pub proof fn inner_frames_are_smaller(outer: Frame) {
  claim every inner: Frame {
    if inner.is_inside(outer) { inner.area() <= outer.area() }
  }
}

pub proof fn every_position_has_a_place(frame: Frame) {
  claim every i in 0..frame.area() {
    any place: Point { frame.has(place) and frame.position(place) == i }
  } by {
    prove frame.place(i) is some(place) and frame.has(place) and frame.position(place) == i
  }
}
