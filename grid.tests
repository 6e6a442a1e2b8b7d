fn at(x: i32, y: i32) -> Point { Point { x, y } }

test "a grid holds its values row by row, from its corner" {
  grid = Grid<Int>.of([1, 2, 3, 4, 5, 6], width: 3, corner: at(-1, 10))
  expect grid.frame == Frame { left: -1, top: 10, width: 3, height: 2 }
  expect grid.get(at(-1, 10)) == 1 and grid.get(at(1, 10)) == 3 and grid.get(at(0, 11)) == 5
  expect grid.get(each(at(-2, 11), at(2, 10), at(0, 9), at(0, 12))) is none
  expect grid.values(background: 0) == [1, 2, 3, 4, 5, 6]
}

test "a hole has no cell, and shows the background" {
  grid = Grid<Int>.with_holes([1, none, none, 4], width: 2)
  expect grid.get(at(1, 0)) is none
  expect grid.values(background: 9) == [1, 9, 9, 4]
}

test "the values have to make whole rows" {
  expect Grid<Int>.of([1, 2, 3], width: each(0, 2, 4)) fails :ragged
  expect Grid<Int>.of([], width: each(0, 2)).frame.height == 0
}

test "a grid may reach the edge of the range, but not pass it" {
  edge = i32.max_value()
  expect Grid<Int>.of([1, 2], width: 2, corner: at(edge - 1, edge)).get(at(edge, edge)) == 2
  expect Grid<Int>.of([1, 2], width: each(1, 2), corner: at(edge, edge)) fails :out_of_range
}
