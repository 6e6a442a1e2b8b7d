// Moving a grid onto a canvas.

import random
import ../rotations { Frame, Grid, Matrix, OffCanvas, Overflow, Plan, Point, TooLarge }
import ./helpers { Ticket, at, frame, grid_of, origin, places_of, position, rows_of }
import ./samples { Fourths, sheared, some_angle, some_position }

test "a grid that's moved onto a canvas has that frame, with holes where no cell lands" {
  grid = grid_of(["abc", "def"])
  turned = grid.moved_onto(Plan.rotation(90.0, pivot: grid.frame.middle()), frame(0, -1, 4, 5))
  expect turned.frame == frame(0, -1, 4, 5)
  expect rows_of(turned) == ["....", ".da.", ".eb.", ".fc.", "...."]
}

test "with its own frame as the canvas, a sprite keeps its border there and back" {
  rows: List<Text> = ["....", ".ab.", ".cd.", "...."]
  grid = grid_of(rows)
  plan = Plan.rotation(90.0, pivot: grid.frame.middle())
  turned = grid.moved_onto(plan, canvas: grid.frame)
  expect turned.frame == grid.frame and rows_of(turned) == ["....", ".ca.", ".db.", "...."]
  restored = turned.moved_onto(plan.inverse(), canvas: grid.frame)
  expect restored.frame == grid.frame and rows_of(restored) == rows
  expect grid.moved_by(plan).frame == frame(1, 1, 2, 2)
}

test "a sprite is turned onto a larger canvas, and put back in its first frame" {
  rows: List<Text> = ["abcd", "efgh", "ijkl", "mnop"]
  grid = grid_of(rows)
  plan = Plan.rotation(45.0, pivot: grid.frame.middle())
  turned = grid.moved_onto(plan, frame(-2, -1, 8, 6))
  expect turned.frame == frame(-2, -1, 8, 6)
  expect rows_of(turned) == ["........", "...eab..", ".mifgc..", "..njkhd.", "..opl...", "........"]
  restored = turned.moved_onto(plan.inverse(), frame(0, 0, 4, 4))
  expect restored.frame == grid.frame and rows_of(restored) == rows
}

test "a 16 by 16 sprite fits the same canvas at every angle" {
  grid = Grid.of(List.filled_by(256, i => i), width: 16)
  plan = Plan.rotation(F64(each(0..360)), pivot: grid.frame.middle())
  turned = grid.moved_onto(plan, frame(-4, -4, 24, 24))
  values = turned.values(background: -1)
  expect turned.frame == frame(-4, -4, 24, 24)
  expect values.count(value => value >= 0) == 256 and values.count(value => value < 0) == 320
}

test "a grid of holes fits any canvas, even one with no places" {
  canvas = each(frame(5, 6, 3, 2), frame(5, 6, 0, 0), frame(5, 6, 0, 4), frame(5, 6, 4, 0))
  turned = grid_of(["..", ".."]).moved_onto(Plan.rotation(30.0), canvas)
  expect turned.frame == canvas
  expect turned.values('.') == List.filled(canvas.width * canvas.height, '.')
  expect turned.moved_onto(Plan.rotation(-30.0), frame(0, 0, 2, 2)).values('.')
    == "....".char_list()
}

test "a canvas may reach the edge of the range" {
  plan = Plan.rotation(0.0, pivot: origin, target: position(2147483647.0, 2147483647.0))
  expect rows_of(grid_of(["a"]).moved_onto(plan, frame(2147483646, 2147483646, 2, 2)))
    == ["..", ".a"]
}

test "holes may land outside the canvas" {
  grid = grid_of(["....", ".ab.", "...."])
  expect rows_of(grid.moved_onto(Plan.rotation(0.0), frame(1, 1, 2, 1))) == ["ab"]
}

test "values that can't be copied, or that are optional themselves, move onto a canvas" {
  (plan, canvas) = (Plan.rotation(90.0), frame(-1, -1, 4, 4))
  tickets = Grid<Ticket>.of([Ticket { number: 7 }], width: 1, corner: at(2, 0))
  expect tickets.moved_onto(plan, canvas).get(at(0, 2))?.number == 7
  blanks = Grid<Int?>.of([none, none], width: 2).moved_onto(plan, canvas)
  expect blanks.get(at(0, 1)) is some(none) and blanks.get(at(1, 1)) is none
}

test "a cell that lands past any edge of the canvas is named, and never cropped" {
  grid = grid_of([".a.", "b.c", ".d."])
  plan = Plan.rotation(0.0, target: position(10.0, 20.0))
  (canvas, stray) = each(
    (frame(10, 21, 3, 2), OffCanvas { from: at(1, 0), to: at(11, 20) }),
    (frame(11, 20, 2, 3), OffCanvas { from: at(0, 1), to: at(10, 21) }),
    (frame(10, 20, 2, 3), OffCanvas { from: at(2, 1), to: at(12, 21) }),
    (frame(10, 20, 3, 2), OffCanvas { from: at(1, 2), to: at(11, 22) }),
    (frame(11, 20, 0, 0), OffCanvas { from: at(1, 0), to: at(11, 20) }),
  )

  _ = grid.moved_onto(plan, canvas) catch OffCanvas(named) {
    expect named == stray
    return
  }

  panic("it should have been refused")
}

test "the limit on places applies to the canvas" {
  (grid, stay, canvas) = (grid_of(["a"]), Plan.rotation(0.0), frame(0, 0, 100, 100))
  expect grid.moved_onto(stay, canvas, max_area: 10_000).frame == canvas
  expect grid.moved_onto(stay, canvas, max_area: 9999) fails TooLarge { width: 100, height: 100 }

  everywhere = frame(-2147483648, -2147483648, 4294967296, 4294967296)
  expect grid.moved_onto(stay, everywhere) fails TooLarge { width: 4294967296, height: 4294967296 }
}

// The cell misses these canvases, so that the one within the limit is never made.
test "by default, a canvas may have 2^30 places and no more" {
  (grid, stay) = (grid_of(["a"]), Plan.rotation(0.0))
  expect grid.moved_onto(stay, frame(0, 1, 1 << 30, 1)) fails OffCanvas { .. }
  expect grid.moved_onto(stay, frame(0, 1, (1 << 30) + 1, 1)) fails TooLarge { height: 1, .. }
}

test "a canvas that's too large is reported first, then an overflow, then a cell that misses it" {
  grid = Grid<Int>.of([1, 2], width: 2)
  plan = Plan.rotation(0.0, target: position(2147483647.0, 0.0))
  expect grid.moved_onto(plan, frame(0, 0, 2, 2), max_area: 3) fails TooLarge { .. }
  expect grid.moved_onto(plan, frame(0, 0, 2, 2)) fails Overflow { from: Point { x: 1, y: 0 } }
}

// How far an edge of the canvas is outside the cells. At -1, it cuts some off.
type Margin = Int where -1 <= it <= 3

test "under any plan, a canvas holds just what a map of the cells moves to, or names one outside" (
  rows: [[u8?; 3]; 4],
  margins: [Margin; 4],
  slopes: [Fourths; 2],
  seed: u32,
) {
  var rng = random.new(seed)
  matrix = each(Matrix.rotation(some_angle(edit rng)), sheared(slopes))
  plan = Plan.of(matrix, some_position(edit rng, 1000), some_position(edit rng, 1000))
  grid = Grid.with_holes(rows.flat_map(row => row), width: 3, corner: at(-1, 5))
  cells = Map.of_pairs(places_of(grid.frame).filter_map(from => some((from, try grid.get(from)))))
  expected = plan.move_cells(cells)

  tight = grid.moved_by(plan).frame
  canvas = Frame {
    left: i32(tight.left - margins[0]),
    top: i32(tight.top - margins[1]),
    width: max(tight.width + margins[0] + margins[2], 0),
    height: max(tight.height + margins[1] + margins[3], 0),
  }

  places = places_of(canvas)
  moved = grid.moved_onto(plan, canvas) catch OffCanvas { from, to } {
    expect cells.has(from) and plan.move(from) == to and not places.has(to)
    return
  }

  expect moved.frame == canvas and expected.keys().all(to => places.has(to))
  for to in places { expect moved.get(to) == expected.get(to) }

  restored = moved.moved_onto(plan.inverse(), canvas: grid.frame)
  expect restored.frame == grid.frame
  for from in places_of(grid.frame) { expect restored.get(from) == grid.get(from) }
}
