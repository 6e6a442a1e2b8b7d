// Reading a moved grid, by printing its rows or by taking it apart.

import ../rotations { Grid, Plan, Point }
import ./helpers { Ticket, at, frame, grid_of, places_of, rows_of }
import ./samples { Hundredths }

test "a blank sprite can be printed as README.md shows" {
  blank = grid_of(["..", ".."])
  plan = Plan.rotation(45.0, pivot: blank.frame.middle())
  expect rows_of(blank.moved_by(plan)) == []
  expect rows_of(blank.moved_onto(plan, frame(5, 6, 0, 3))) == []
  expect rows_of(blank.moved_onto(plan, frame(0, 0, 2, 2))) == ["..", ".."]
}

type Extent = Int where 0 <= it <= 4

test "any grid prints a line for each row that has places, with each cell in its place" (
  places: [Bool; 16],
  width: Extent,
  height: Extent,
  left: i8,
  top: i8,
) {
  canvas = frame(left, top, width, height)
  slots =
    List<Char?>.filled_by(width * height, i => if places[i] { Char(u8(97 + i)) } else { none })
  grid = Grid.with_holes(slots, width, at(left, top)).moved_onto(Plan.rotation(0.0), canvas)
  lines = rows_of(grid).map(line => line.char_list())
  expect lines.size == if width == 0 { 0 } else { height }
  expect lines.all(line => line.size == width)
  for place in places_of(canvas) {
    expect lines[place.y - top][place.x - left] == (grid.get(place) else '.')
  }
}

fn tickets_of(numbers: [Int?], width: Size, corner: Point = Point { x: 0, y: 0 }) -> Grid<Ticket> {
  Grid.with_holes(numbers.map(slot => slot.map(number => Ticket { number })), width, corner)
}

// Only the owner of a ticket can call this.
fn redeem(take ticket: Ticket) -> Int { ticket.number }

fn redeem_all(take grid: Grid<Ticket>) -> List<Int?> {
  var numbers = List<Int?>()
  slots = grid.into_slots()
  for slot in take slots {
    match take slot {
      some(ticket) => numbers.push(redeem(ticket))
      none => numbers.push(none)
    }
  }

  numbers
}

test "a grid gives back values that can't be copied" {
  turned = tickets_of([1, 2, none, 3, 4, 5], width: 3).moved_by(Plan.rotation(90.0))
  expect turned.frame == frame(-1, 0, 2, 3)
  expect redeem_all(turned) == [3, 1, 4, 2, 5, none]
  expect redeem_all(tickets_of([], width: each(0, 3))) == []
}

test "a moved grid comes apart into each of its values once, in its place" (
  rows: List<[Bool; 3]>,
  x: i8,
  y: i8,
  angle: Hundredths,
) {
  filled = rows.flat_map(row => row)
  numbers = List<Int?>.filled_by(filled.size, i => if filled[i] { i } else { none })
  expect redeem_all(tickets_of(numbers, 3, at(x, y))) == numbers

  plan = Plan.rotation(F64(angle) / 100.0)
  turned = tickets_of(numbers, 3, at(x, y)).moved_by(plan)
  places = places_of(turned.frame)
  given = redeem_all(turned)
  expect given.size == places.size
  expect given.filter_map(slot => slot).sorted() == numbers.filter_map(slot => slot)
  for index, slot in given {
    i = slot else continue
    expect places[index] == plan.move(at(i32(x + i % 3), i32(y + i / 3)))
  }
}

test "a value that's none comes out as a value, and not as a hole" {
  slots = Grid<Int?>.with_holes([some(none), none], width: 2).into_slots()
  expect slots is [some(none), none]
}
