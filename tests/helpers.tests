// Short ways to write the values that tests give and expect.

import ../rotations { Frame, Grid, Plan, Point, Position }

pub const origin = Position { x: 0.0, y: 0.0 }

pub fn at(x: i32, y: i32) -> Point { Point { x, y } }

pub fn position(x: F64, y: F64) -> Position { Position { x, y } }

pub fn moved_by(place: Position, by: Point) -> Position {
  position(place.x + F64(by.x), place.y + F64(by.y))
}

pub fn frame(left: i32, top: i32, width: Size, height: Size) -> Frame {
  Frame { left, top, width, height }
}

// A value that can't be copied.
pub unique type Ticket { pub number: Int }

// Where a cell goes, or none if it's refused.
pub fn landing(plan: Plan, from: Point) -> Point? {
  plan.move(from) catch _ { none }
}

pub fn places_of(area: Frame) -> List<Point> {
  List.filled_by(area.width * area.height, i => {
    at(i32(area.left + i % area.width), i32(area.top + i / area.width))
  })
}

// A dot is a hole.
pub fn grid_of(rows: [Text]) -> Grid<Char> {
  letters = rows.flat_map(row => row.char_list())
  Grid.with_holes(letters.map(c => if c == '.' { none } else { some(c) }), width: rows[0].size)
}

pub fn rows_of(grid: Grid<Char>) -> List<Text> {
  grid.rows(background: '.').map(row => row.map(letter => "{letter}").join(""))
}

pub fn ceiling(x: F64) -> Int { x.ceil().to_int() else panic("it's small") }
