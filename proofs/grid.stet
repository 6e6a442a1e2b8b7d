// The lemmas behind the claims in grid.stet.

part of grid

// The place that a slot stands for.
spec fn Frame.place(self, index: Int) -> Point? {
  if @width == 0 { return none }
  Point { x: try i32.of(@left + index % @width), y: try i32.of(@top + index / @width) }
}

spec fn is_target<T: Owned>(grid: Grid<T>, plan: Plan, index: Int, target: Point?) -> Bool {
  0 <= index < grid.slots.size
    and if grid.slots[index] is none {
      target is none
    } else {
      target is not none
        and grid.frame.place(index) is some(from)
        and plan.destination(from) == target
    }
}

spec fn are_targets<T: Owned>(grid: Grid<T>, plan: Plan, targets: [Point?]) -> Bool {
  targets.size == grid.slots.size
    and every i, target in targets { is_target(grid, plan, i, target) }
}

spec fn are_distinct(targets: [Point?]) -> Bool {
  every i in 0..targets.size {
    every j in 0..i { targets[i] is none or targets[i] != targets[j] }
  }
}

// Each slot that has a target is there in `moved`, and the rest of `moved` is empty.
spec fn is_scattered<T: Owned>(slots: [T?], targets: [Point?], frame: Frame, moved: [T?]) -> Bool {
  targets.size <= slots.size
    and moved.size == frame.width * frame.height
    and (every i, target in targets {
      if target is some(to) {
        frame.has(to)
          and 0 <= frame.index(to) < moved.size
          and identical(moved[frame.index(to)], slots[i])
      }
    })
    and every k, slot in moved {
      slot is none or any target in targets {
        target is some(to) and frame.has(to) and frame.index(to) == k
      }
    }
}

proof fn place_of_index(frame: Frame, place: Point) {
  require frame.has(place), frame.width * frame.height <= Int.max_value()

  claim 0 <= frame.index(place) < frame.width * frame.height
  claim frame.place(frame.index(place)) == place

  mul_monotonic(place.y - frame.top + 1, frame.height, frame.width)
}

proof fn index_of_place(frame: Frame, index: Int) {
  require 0 <= index < frame.width * frame.height

  claim frame.place(index) is some(place) and frame.has(place) and frame.index(place) == index
}

proof fn none_is_refused<T: Owned>(grid: Grid<T>, plan: Plan, targets: [Point?]) {
  require are_targets(grid, plan, targets)

  claim every from: Point { grid.get(from) is none or plan.destination(from) is not none } by {
    if grid.frame.has(from) {
      place_of_index(grid.frame, from)
      prove is_target(grid, plan, grid.frame.index(from), targets[grid.frame.index(from)])
    }
  }
}

proof fn targets_differ<T: Owned>(grid: Grid<T>, plan: Plan, targets: [Point?]) {
  require are_targets(grid, plan, targets)

  claim are_distinct(targets)

  prove every i in 0..targets.size {
    every j in 0..i { targets[i] is none or targets[i] != targets[j] }
  } by {
    index_of_place(grid.frame, i)
    index_of_place(grid.frame, j)
    if targets[i] is not none and targets[i] == targets[j] {
      if grid.frame.place(i) is some(a) and grid.frame.place(j) is some(b) {
        keeps_apart(plan, a, b)
      }
    }
  }
}

proof fn all_arrive<T: Owned>(grid: Grid<T>, plan: Plan, targets: [Point?], moved: Grid<T>) {
  require are_targets(grid, plan, targets),
    is_scattered(grid.slots, targets, moved.frame, moved.slots)

  claim every from: Point {
    if grid.get(from) is not none {
      plan.destination(from) is some(to) and identical(moved.get(to), grid.get(from))
    }
  } by {
    if grid.frame.has(from) {
      place_of_index(grid.frame, from)
      prove is_target(grid, plan, grid.frame.index(from), targets[grid.frame.index(from)])
    }
  }
}

proof fn nothing_else_arrives<T: Owned>(
  grid: Grid<T>,
  plan: Plan,
  targets: [Point?],
  moved: Grid<T>,
) {
  require are_targets(grid, plan, targets),
    is_scattered(grid.slots, targets, moved.frame, moved.slots)

  claim every to: Point {
    if moved.get(to) is not none {
      any from: Point { grid.get(from) is not none and plan.destination(from) == to }
    }
  } by {
    if moved.get(to) is not none {
      place_of_index(moved.frame, to)
      prove every i, target in targets {
        if target is some(other) and moved.frame.index(other) == moved.frame.index(to) {
          any from: Point { grid.get(from) is not none and plan.destination(from) == to }
        }
      } by {
        index_of_place(grid.frame, i)
        if target is some(other) and grid.frame.place(i) is some(from) {
          place_of_index(moved.frame, other)
          prove grid.get(from) is not none and plan.destination(from) == other
        }
      }
    }
  }
}
