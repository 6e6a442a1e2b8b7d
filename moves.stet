// Moves places, and the cells at them, by a plan. grid.stet moves grids.

part of plan

// The cell at `from` would get a coordinate that doesn't fit in an i32.
pub data Overflow { from: Point }

Overflow is Shown {
  fn text(self) -> Text { "the cell at ({@from.x}, {@from.y}) would move out of range" }
}

// Returns where one cell goes.
pub fn Plan.move(self, from: Point) -> Point fails Overflow {
  claim if @destination(from) is some(to) { succeeds and result == to } else { fails }
  claim if fails Overflow { from: named } { named == from }
  claim if succeeds {
    @matrix.is_within_about(@pivot, @target, @max_error(), from, result)
  }

  move(@steps, from) else fail Overflow { from }
}

// Moves cells that hold values of any type, and keeps their order. If one is refused, all are.
pub fn Plan.move_cells<T: Owned>(self, take cells: Map<Point, T>) -> Map<Point, T> fails Overflow {
  claim fails == any from, _ in old cells { @destination(from) is none }
  claim if fails Overflow { from } { (old cells).has(from) and @destination(from) is none }
  claim if succeeds { result.size == old cells.size }
  claim if succeeds {
    every i in 0..result.size {
      @destination((old cells).key_at(i)) == result.key_at(i)
        and identical(result.value_at(i), (old cells).value_at(i))
    }
  }

  claim if succeeds {
    every from, value in old cells {
      @destination(from) is some(to) and identical(result.get(to), some(value))
    }
  }

  var moved = Map<Point, T>()
  moved.reserve(cells.size)
  entries = cells.into_list()
  spec all = entries
  for done, (from, value) in take entries {
    invariant moved.size == done
    invariant every i in 0..done {
      @destination(all[i].0) == moved.key_at(i) and identical(moved.value_at(i), all[i].1)
    }

    to = @move(from)
    prove every i in 0..done { moved.key_at(i) != to } by {
      if moved.key_at(i) == to { keeps_apart(self, all[i].0, from) }
    }

    moved[to] = value
  }

  moved
}

// Moves a set of places, and keeps their order. If one is refused, all are.
pub fn Plan.move_points(self, points: Set<Point>) -> Set<Point> fails Overflow {
  claim fails == any from in points { @destination(from) is none }
  claim if fails Overflow { from } { points.has(from) and @destination(from) is none }
  claim if succeeds { result.size == points.size }
  claim if succeeds {
    every i in 0..result.size { @destination(points.keys()[i]) == result.keys()[i] }
  }

  claim if succeeds {
    every from in points { @destination(from) is some(to) and result.has(to) }
  }

  var moved = Set<Point>()
  moved.reserve(points.size)
  for from in points {
    invariant moved.size + _rest.size() == points.size
    invariant every to in moved {
      any p in points { not _rest.has(p) and @destination(p) == to }
    }

    to = @move(from)
    prove every p in points { p == from or @destination(p) != to } by {
      if @destination(p) == to { keeps_apart(self, p, from) }
    }

    moved.add(to)
  }

  moved
}
