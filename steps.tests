import ./tests/helpers { at }

const one_half = Slope { whole: 0, fraction: scale / 2 }

test "turns and the mirror are exact" {
  expect move([:turn(1)], at(3, 1)) == at(-1, 3)
  expect move([:turn(2)], at(3, 1)) == at(-3, -1)
  expect move([:turn(3)], at(3, 1)) == at(1, -3)
  expect move([:mirror], at(3, 1)) == at(-3, 1)
}

test "a shear slides whole rows or columns, and rounds halves away from zero" {
  (line, slide) = each((-3, -2), (-2, -1), (-1, -1), (0, 0), (1, 1), (2, 1), (3, 2))
  expect move([:slide_rows(one_half)], at(10, i32(line))) == at(i32(10 + slide), i32(line))
  expect move([:slide_columns(one_half)], at(i32(line), 10)) == at(i32(line), i32(10 + slide))
}

test "an offset is added to each slide before it's rounded" {
  slope = Slope { ..one_half, offset: scale / 4 }
  (line, slide) = each((-3, -1), (-2, -1), (-1, 0), (0, 0), (1, 1), (2, 1), (3, 2))
  expect move([:slide_rows(slope)], at(10, i32(line))) == at(i32(10 + slide), i32(line))
  expect move([:slide_columns(slope)], at(i32(line), 10)) == at(i32(line), i32(10 + slide))
}

test "the opposite slope takes back a slide of exactly half a cell" {
  slope = Slope { whole: 0, fraction: each(1, -1) * scale / 2, offset: each(-1, 0, 1) * scale / 2 }
  from = at(0, i32(each(-3..=3)))
  expect move([:slide_rows(slope), :slide_rows(slope.negated())], from) == from
}

test "a shift moves every cell alike, and never wraps around" {
  expect move([:shift(Stop { x: 5, y: -7 })], at(3, 1)) == at(8, -6)
  expect move([:shift(Stop { x: 0, y: 1 })], at(0, i32.max_value())) is none

  far = Step.shift(each(Stop { x: Int.max_value(), y: 0 }, Stop { x: 0, y: Int.max_value() }))
  expect move([far, far], at(0, 0)) is none
}

test "a coordinate that would overflow is refused" {
  expect move([:turn(2)], at(i32.min_value(), 0)) is none
  expect move([:slide_rows(one_half)], at(i32.max_value(), 1)) is none
  expect move([:slide_rows(one_half)], at(i32.max_value(), -1)) == at(i32.max_value() - 1, -1)

  // 4 * 2^62 would wrap around to 0.
  expect move([:slide_rows(Slope { whole: 1 << 62, fraction: 0 })], at(0, 4)) is none
}

test "a cell may leave the range of a Point on its way" {
  steep = Slope { whole: 1_000_000, fraction: 0 }
  far = at(5, 1_000_000)
  expect move([:slide_rows(steep), :slide_rows(steep.negated())], far) == far
}

test "the inverse steps restore a cell" (steps: List<Step>, from: Point) {
  if move(steps, from) is some(to) { expect move(inverse(steps), to) == from }
}
