import ./matrix { Matrix }
import ./tests/helpers { Ticket, at }

type Side = Int where 1 <= it <= 12

fn cells_of(grid: Grid<u8>) -> Map<Point, u8> {
  var cells = Map<Point, u8>()
  for y in grid.frame.top..grid.frame.top + grid.frame.height {
    for x in grid.frame.left..grid.frame.left + grid.frame.width {
      if grid.get(at(i32(x), i32(y))) is some(value) { cells[at(i32(x), i32(y))] = value }
    }
  }

  cells
}

test "a grid holds its values row by row, from its corner" {
  grid = Grid<Int>.of([1, 2, 3, 4, 5, 6], width: 3, corner: at(-1, 10))
  expect grid.frame == Frame { left: -1, top: 10, width: 3, height: 2 }
  expect grid.get(at(-1, 10)) == 1 and grid.get(at(1, 10)) == 3 and grid.get(at(0, 11)) == 5
  expect grid.get(each(at(-2, 11), at(2, 10), at(0, 9), at(0, 12))) is none
  expect grid.values(background: 0) == [1, 2, 3, 4, 5, 6]
}

test "a grid's rows may be any length, and start anywhere" (
  width: Side,
  height: Side,
  x: i16,
  y: i16,
) {
  grid = Grid.of(List.filled_by(width * height, i => i), width, at(x, y))
  var next = 0
  for row in 0..height {
    for column in 0..width {
      expect grid.get(at(i32(x + column), i32(y + row))) == next
      next += 1
    }
  }
}

test "a hole has no cell, and shows the background" {
  grid = Grid<Int>.with_holes([1, none, none, 4], width: 2)
  expect grid.get(at(1, 0)) is none
  expect grid.values(background: 9) == [1, 9, 9, 4]
}

test "a grid's values have to make whole rows" {
  expect Grid<Int>.of([1, 2, 3], width: each(0, 2, 4)) fails :ragged
  expect Grid<Int>.of([], width: each(0, 2)).frame.height == 0
}

test "a grid may reach the edge of the range, but not pass it" {
  edge = i32.max_value()
  expect Grid<Int>.of([1, 2], width: 2, corner: at(edge - 1, edge)).get(at(edge, edge)) == 2
  expect Grid<Int>.of([1, 2], width: each(1, 2), corner: at(edge, edge)) fails :out_of_range
}

test "a frame's middle is halfway between its first and last places" {
  expect Frame { left: 0, top: 0, width: 4, height: 4 }.middle() == Position { x: 1.5, y: 1.5 }
  expect Frame { left: -7, top: 10, width: 3, height: 2 }.middle() == Position { x: -6.0, y: 10.5 }

  edge = Frame { left: i32.min_value(), top: i32.max_value(), width: 1 << 32, height: 1 }
  expect edge.middle() == Position { x: -0.5, y: 2147483647.0 }
}

test "the middle of a frame with no places is its corner" {
  (width, height) = each((0, 0), (0, 5), (5, 0))
  expect Frame { left: 3, top: -4, width, height }.middle() == Position { x: 3.0, y: -4.0 }
}

test "a quarter turn stands a grid on its side" {
  turned = Grid<Int>.of([1, 2, 3, 4, 5, 6], width: 3).moved_by(Plan.rotation(90.0))
  expect turned.frame == Frame { left: -1, top: 0, width: 2, height: 3 }
  expect turned.values(background: 0) == [4, 1, 5, 2, 6, 3]
}

test "a full grid comes back whole" (width: Side, height: Side, x: i16, y: i16, tenths: i16) {
  grid = Grid.of(List.filled_by(width * height, i => "cell {i}"), width, at(x, y))
  rotation = Plan.rotation(F64(tenths) / 10.0)
  restored = grid.moved_by(rotation).moved_by(rotation.inverse())
  expect restored.frame == grid.frame and restored.slots == grid.slots
}

test "a grid moves as its cells do, into the smallest frame" (rows: List<[u8?; 3]>, tenths: i16) {
  grid = Grid.with_holes(rows.flat_map(row => row), width: 3, corner: at(-1, 5))
  rotation = Plan.rotation(F64(tenths) / 10.0)
  moved = grid.moved_by(rotation)
  cells = rotation.move_cells(cells_of(grid))
  expect cells_of(moved) == cells

  Frame { left, top, width, height } = moved.frame
  xs = cells.keys().map(place => Int(place.x))
  ys = cells.keys().map(place => Int(place.y))
  if cells.is_empty() {
    expect width == 0 and height == 0
  } else {
    expect xs.min() == Int(left) and xs.max() == left + width - 1
    expect ys.min() == Int(top) and ys.max() == top + height - 1
  }
}

test "a grid can hold values that can't be copied, or that are optional themselves" {
  tickets = Grid<Ticket>.of([Ticket { number: 7 }], width: 1, corner: at(2, 0))
  expect tickets.moved_by(Plan.rotation(90.0)).get(at(0, 2))?.number == 7
  blanks = Grid<Int?>.of([none, none], width: 2).moved_by(Plan.rotation(90.0))
  expect blanks.frame.height == 2 and blanks.get(at(0, 1)) is some(none)
}

test "a cell that would overflow is refused, but a hole there isn't" {
  corner = at(i32.min_value(), 0)
  half_turn = Plan.rotation(180.0)
  expect Grid<Int>.of([1, 2], 2, corner).moved_by(half_turn) fails Overflow { .. }
  expect Grid<Int>.with_holes([none, 2], 2, corner).moved_by(half_turn).get(at(i32.max_value(), 0))
    == 2
}

test "a frame that would be too large is refused before it's made" {
  square = Grid<Int>.of([1, 2, 3, 4], width: 2)
  expect square.moved_by(Plan.rotation(90.0), max_area: 4).frame.width == 2
  expect square.moved_by(Plan.rotation(90.0), max_area: 3) fails TooLarge { width: 2, height: 2 }

  expect Grid<Int>.with_holes([none, none], width: 2)
      .moved_by(Plan.rotation(45.0), max_area: 0).frame
    == Frame { left: 0, top: 0, width: 0, height: 0 }

  steep = Plan.of(Matrix { xx: 1.0, xy: 2e9, yx: 0.0, yy: 1.0 })
  expect square.moved_by(steep) fails TooLarge { width: 2_000_000_002, height: 2 }
}

test "by default, a frame of more than 2^30 places is refused" {
  // The shear takes the second cell to (2^29, 1), for a frame with two places too many.
  steep = Plan.of(Matrix { xx: 1.0, xy: F64(1 << 29), yx: 0.0, yy: 1.0 })
  expect Grid<Int>.of([1, 2], width: 1).moved_by(steep) fails TooLarge { height: 2, .. }
}
