// A rectangle of cells, such as a picture, at a position on the plane.

part proofs/grid

import ./plan { Overflow, Plan, keeps_apart }
import ./position { Position }
import ./steps { Point }

// A rectangle of places, all of which are Points.
pub data Frame { left: i32, top: i32, width: Size, height: Size }
  where left + width <= 1 << 31 and top + height <= 1 << 31

// Each place in the frame either holds a cell or is empty, as a rotated picture's corners are.
pub type Grid<T: Owned> { pub readonly frame: Frame, slots: List<T?> }
  claim @slots.size == @frame.width * @frame.height

pub type BadGrid =
  | ragged        // The values don't make whole rows of the given width.
  | out_of_range  // The far corner doesn't fit in a Point.

BadGrid is Shown {
  fn text(self) -> Text {
    match self {
      :ragged => "the values don't make whole rows of that width"
      :out_of_range => "the grid reaches beyond the range of 32-bit coordinates"
    }
  }
}

// The moved grid would have a frame of this size, which has more places than max_area allows.
pub data TooLarge { width: Size, height: Size }

TooLarge is Shown {
  fn text(self) -> Text {
    "the moved grid would be {@width} by {@height}, which exceeds max_area"
  }
}

// The cell at `from` would land at `to`, which is outside the canvas.
pub data OffCanvas { from: Point, to: Point }

OffCanvas is Shown {
  fn text(self) -> Text {
    "the cell at ({@from.x}, {@from.y}) would land outside the canvas, at ({@to.x}, {@to.y})"
  }
}

const default_max_area = 1 << 30
const default_corner = Point { x: 0, y: 0 }
const empty_frame = Frame { left: 0, top: 0, width: 0, height: 0 }

// Makes a grid from its values, row by row. The first value is at `corner`.
pub fn Grid.of(take values: List<T>, width: Size, corner: Point = default_corner) -> Grid<T>
    fails BadGrid {
  claim (fails :ragged) == not makes_rows(old values.size, width)
  claim succeeds == makes_frame(old values.size, width, corner)
  claim if succeeds { result.frame.is_made_of(old values.size, width, corner) }
  claim if succeeds {
    every place: Point {
      if result.frame.has(place) {
        identical(result.get(place), (old values).get(result.frame.position(place)))
          and result.get(place) is not none
      }
    }
  }

  var slots = List<T?>()
  slots.reserve(values.size)
  for value in take values { slots.push(some(value)) }
  Grid.with_holes(slots, width, corner)
}

// Like `of`, but a none is a place that has no cell.
pub fn Grid.with_holes(take slots: List<T?>, width: Size, corner: Point = default_corner) -> Grid<T>
    fails BadGrid {
  claim (fails :ragged) == not makes_rows(old slots.size, width)
  claim succeeds == makes_frame(old slots.size, width, corner)
  claim if succeeds { result.frame.is_made_of(old slots.size, width, corner) }
  claim if succeeds {
    every place: Point {
      if result.frame.has(place) {
        identical(result.get(place), (old slots)[result.frame.position(place)])
      }
    }
  }

  height = if width == 0 { 0 } else { slots.size / width }
  if width * height != slots.size { fail :ragged }
  if corner.x + width > 1 << 31 or corner.y + height > 1 << 31 { fail :out_of_range }
  Grid { frame: Frame { left: corner.x, top: corner.y, width, height }, slots }
}

// Returns the cell at a place, or none if that's empty or outside the frame.
pub fn Grid.get(self, place: Point) -> read T? {
  claim if @frame.has(place) {
    identical(result, @slots[@frame.position(place)])
  } else {
    result is none
  }

  if @frame.has(place) { try @slots[@frame.index(place)] } else { none }
}

// Returns the frame's values row by row, with `background` in the empty places.
pub fn Grid.values<T: Owned + Copy>(self, background: T) -> List<T> {
  claim result.size == @frame.width * @frame.height
  claim every place: Point {
    if @frame.has(place) {
      identical(result[@frame.position(place)], @get(place) else background)
    }
  }

  @slots.map(slot => slot else background)
}

// Like `values`, but with a list for each row. A frame with no places has no rows.
pub fn Grid.rows<T: Owned + Copy>(self, background: T) -> List<List<T>> {
  if @frame.width == 0 { return [] }
  @slots.chunks(@frame.width).map(row => row.map(slot => slot else background))
}

// Takes the grid apart into its frame's places, row by row, as `with_holes` takes them. Nothing is
// copied, so this works for values of any type.
pub fn Grid.into_slots(take self) -> List<T?> {
  claim result.size == (old self).frame.area()
  claim every place: Point {
    if (old self).frame.has(place) {
      identical(result[(old self).frame.position(place)], (old self).get(place))
    }
  }

  Grid { frame: _, slots } = take self
  slots
}

// Moves every cell, into the smallest frame that holds them all. If one is refused, all are.
//
// Empty places take memory too, and a steep shear or a long thin grid makes a great many. So this
// fails if the new frame would have more than max_area places. Plan.move_cells has no such limit.
pub fn Grid.moved_by(take self, plan: Plan, max_area: Size = default_max_area) -> Grid<T>
    fails Overflow | TooLarge {
  claim (fails Overflow) == (old self).overflows(plan)
  claim if fails Overflow { from } { (old self).overflows_at(from, plan) }
  claim if succeeds { (old self).moves_to(result, plan) }

  // The frame is the smallest, and is refused just when even that has too many places.
  claim if succeeds {
    (old self).needs(result.frame, plan) and result.frame.area() <= max_area
  }

  claim if fails TooLarge { width, height } {
    any frame: Frame {
      (old self).needs(frame, plan)
        and (frame.width, frame.height) == (width, height)
        and frame.area() > max_area
    }
  }

  spec before = self
  targets = @targets(plan)
  frame = frame_around(targets)
  proof frame_is_needed(before, plan, targets, frame)
  frame.check_area(max_area)
  proof targets_differ(before, plan, targets)
  proof targets_have_sources(before, plan, targets)
  Grid { frame: _, slots } = take self
  moved = Grid { frame, slots: scattered(slots, targets, frame) }
  proof only_targets_are_filled(before.slots, targets, moved)
  moved
}

// Moves every cell, into a grid whose frame is the canvas. That's in the coordinates where the
// cells land, and shifts nothing. If a cell would land outside it, all are refused.
//
// A canvas with more than max_area places is refused before any cell is looked at.
pub fn Grid.moved_onto(
  take self,
  plan: Plan,
  canvas: Frame,
  max_area: Size = default_max_area,
) -> Grid<T> fails Overflow | TooLarge | OffCanvas {
  claim (fails Overflow) == (canvas.area() <= max_area and (old self).overflows(plan))
  claim if fails Overflow { from } { (old self).overflows_at(from, plan) }
  claim if succeeds { (old self).moves_to(result, plan) }

  // The frame is the canvas, and is refused just when it has too many places or misses a cell.
  claim if succeeds { result.frame == canvas }
  claim succeeds == (canvas.area() <= max_area and (old self).fits(canvas, plan))
  claim (fails TooLarge) == (canvas.area() > max_area)
  claim if fails TooLarge { width, height } { (width, height) == (canvas.width, canvas.height) }
  claim if fails OffCanvas { from, to } {
    (old self).get(from) is not none and plan.destination(from) == to and not canvas.has(to)
  }

  spec before = self
  canvas.check_area(max_area)
  targets = @targets(plan)
  for index, target in targets {
    if target is some(to) and not canvas.has(to) {
      fail OffCanvas { from: @frame.place_at(index), to }
    }
  }

  proof targets_differ(before, plan, targets)
  proof targets_have_sources(before, plan, targets)
  Grid { frame: _, slots } = take self
  Grid { frame: canvas, slots: scattered(slots, targets, canvas) }
}

// Where the cell in each slot goes.
fn Grid.targets(self, plan: Plan) -> List<Point?> fails Overflow {
  claim if succeeds { are_targets(self, plan, result) }
  claim fails == @overflows(plan)
  claim if fails Overflow { from } { @overflows_at(from, plan) }

  var targets = List<Point?>(), column = 0, row = 0
  targets.reserve(@slots.size)
  for done, slot in @slots {
    invariant done == row * @frame.width + column and 0 <= row and 0 <= column
    invariant column < @frame.width or @frame.width == 0
    invariant targets.size == done and every i in 0..done { is_target(self, plan, i, targets[i]) }

    from = Point { x: i32(@frame.left + column), y: i32(@frame.top + row) }
    targets.push(if slot is none { none } else { plan.move(from) })
    column += 1
    if column == @frame.width { (column, row) = (0, row + 1) }
  }

  targets
}

fn frame_around(targets: [Point?]) -> Frame {
  claim is_around(targets, result)

  var left = i32.max_value()
  var top = i32.max_value()
  var right = i32.min_value()
  var bottom = i32.min_value()
  for target in targets {
    invariant if left > right {
      left == top == i32.max_value() and right == bottom == i32.min_value()
    } else {
      reach_edges(targets, left, top, right, bottom)
    }

    to = target else continue
    (left, right) = (min(left, to.x), max(right, to.x))
    (top, bottom) = (min(top, to.y), max(bottom, to.y))
  }

  if left > right { return empty_frame }
  Frame { left, top, width: Int(right) - left + 1, height: Int(bottom) - top + 1 }
}

fn scattered<T: Owned>(take slots: List<T?>, targets: [Point?], frame: Frame) -> List<T?> {
  proved require targets.size == slots.size and are_distinct(targets)
  proved require every target in targets {
    if target is some(to) { frame.has(to) }
  }

  claim is_scattered(old slots, targets, frame, result)

  var moved = List<T?>.filled_by(frame.width * frame.height, _ => none)
  for done, slot in take slots {
    to = targets[done] else continue
    moved[frame.index(to)] = slot
  }

  moved
}

pub fn Frame.has(self, place: Point) -> Bool {
  claim result == (0 <= place.x - @left < @width and 0 <= place.y - @top < @height)

  @left <= place.x < @left + @width and @top <= place.y < @top + @height
}

// The pivot about which the frame turns in place. If it has no places, this is (left, top).
pub fn Frame.middle(self) -> Position {
  if @width == 0 or @height == 0 { return Position { x: F64(@left), y: F64(@top) } }
  Position { x: F64(@left) + F64(@width - 1) / 2.0, y: F64(@top) + F64(@height - 1) / 2.0 }
}

fn Frame.check_area(self, max_area: Size) fails TooLarge {
  if i128(@width) * @height > max_area { fail TooLarge { width: @width, height: @height } }
}

fn Frame.place_at(self, index: Int) -> Point {
  proved require 0 <= index < @area()

  claim @has(result) and @position(result) == index

  Point { x: i32(@left + index % @width), y: i32(@top + index / @width) }
}

fn Frame.index(self, place: Point) -> Int {
  (Int(place.y) - @top) * @width + (Int(place.x) - @left)
}

// How many of the frame's places come before this one, reading row by row.
pub spec fn Frame.position(self, place: Point) -> Int {
  rows_above = place.y - @top
  rows_above * @width + place.x - @left
}

pub spec fn Frame.area(self) -> Int { @width * @height }

// Whether every cell arrives in `moved` where the plan sends it, and nothing else does.
spec fn Grid.moves_to(self, moved: Grid<T>, plan: Plan) -> Bool {
  all_arrive = every from: Point {
    if @get(from) is not none {
      plan.destination(from) is some(to) and identical(moved.get(to), @get(from))
    }
  }

  none_is_made_up = every to: Point {
    if moved.get(to) is not none {
      any from: Point { @get(from) is not none and plan.destination(from) == to }
    }
  }

  all_arrive and none_is_made_up
}

spec fn Grid.overflows(self, plan: Plan) -> Bool {
  any from: Point { @overflows_at(from, plan) }
}

// Whether there's a cell at this place, and the plan refuses it.
spec fn Grid.overflows_at(self, from: Point, plan: Plan) -> Bool {
  @get(from) is not none and plan.destination(from) is none
}

// Whether this is the smallest frame that holds the grid's cells after the plan has moved them.
pub spec fn Grid.needs(self, frame: Frame, plan: Plan) -> Bool {
  @fits(frame, plan) and every other: Frame {
    if @fits(other, plan) { frame.is_inside(other) }
  }
}

pub spec fn Grid.fits(self, frame: Frame, plan: Plan) -> Bool {
  every from: Point {
    if @get(from) is not none { plan.destination(from) is some(to) and frame.has(to) }
  }
}

pub spec fn Frame.is_inside(self, other: Frame) -> Bool {
  self == empty_frame
    or (other.left <= @left
      and @left + @width <= other.left + other.width
      and other.top <= @top
      and @top + @height <= other.top + other.height)
}

spec fn makes_rows(count: Int, width: Int) -> Bool {
  if width == 0 { count == 0 } else { count % width == 0 }
}

// Whether this many values make whole rows, all of whose places are Points.
spec fn makes_frame(count: Int, width: Int, corner: Point) -> Bool {
  makes_rows(count, width)
    and corner.x + width - 1 <= i32.max_value()
    and (count == 0 or corner.y + count / width - 1 <= i32.max_value())
}

spec fn Frame.is_made_of(self, count: Int, width: Int, corner: Point) -> Bool {
  @left == corner.x
    and @top == corner.y
    and @width == width
    and @width * @height == count
    and (count > 0 or @height == 0)
}
