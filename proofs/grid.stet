// The lemmas behind the claims in grid.stet.

part of grid

// The place that a slot stands for.
spec fn Frame.place(self, index: Int) -> Point? {
  if @width == 0 { return none }
  Point { x: try i32.of(@left + index % @width), y: try i32.of(@top + index / @width) }
}

spec fn is_target<T: Owned>(grid: Grid<T>, plan: Plan, index: Int, target: Point?) -> Bool {
  0 <= index < grid.slots.size
    and if grid.slots[index] is none {
      target is none
    } else {
      target is not none
        and grid.frame.place(index) is some(from)
        and plan.destination(from) == target
    }
}

spec fn are_targets<T: Owned>(grid: Grid<T>, plan: Plan, targets: [Point?]) -> Bool {
  targets.size == grid.slots.size
    and every i, target in targets { is_target(grid, plan, i, target) }
}

spec fn are_distinct(targets: [Point?]) -> Bool {
  every i in 0..targets.size {
    every j in 0..i { targets[i] is none or targets[i] != targets[j] }
  }
}

// Each slot that has a target is there in `moved`, and the rest of `moved` is empty.
spec fn is_scattered<T: Owned>(slots: [T?], targets: [Point?], frame: Frame, moved: [T?]) -> Bool {
  targets.size <= slots.size
    and moved.size == frame.width * frame.height
    and (every i, target in targets {
      if target is some(to) {
        frame.has(to)
          and 0 <= frame.index(to) < moved.size
          and identical(moved[frame.index(to)], slots[i])
      }
    })
    and every k, slot in moved {
      slot is none or any target in targets {
        target is some(to) and frame.has(to) and frame.index(to) == k
      }
    }
}

proof fn targets_differ<T: Owned>(grid: Grid<T>, plan: Plan, targets: [Point?]) {
  require are_targets(grid, plan, targets)

  claim are_distinct(targets)

  prove every i in 0..targets.size {
    every j in 0..i { targets[i] is none or targets[i] != targets[j] }
  } by {
    if targets[i] is not none and targets[i] == targets[j] {
      if grid.frame.place(i) is some(a) and grid.frame.place(j) is some(b) {
        keeps_apart(plan, a, b)
      }
    }
  }
}
