// A rectangle of cells, such as a picture, at a position on the plane.

import ./steps { Point }

// A rectangle of places, all of which are Points.
pub data Frame { left: i32, top: i32, width: Size, height: Size }
  where left + width <= 1 << 31 and top + height <= 1 << 31

// Each place in the frame either holds a cell or is empty, as a rotated picture's corners are.
pub type Grid<T: Owned> { pub readonly frame: Frame, slots: List<T?> }
  claim @slots.size == @frame.width * @frame.height

pub type BadGrid =
  | ragged        // The values don't make whole rows of the given width.
  | out_of_range  // The far corner doesn't fit in a Point.

BadGrid is Shown {
  fn text(self) -> Text {
    match self {
      :ragged => "the values don't make whole rows of that width"
      :out_of_range => "the grid reaches beyond the range of 32-bit coordinates"
    }
  }
}

const origin = Point { x: 0, y: 0 }

// Makes a grid from its values, row by row. The first value is at `corner`.
pub fn Grid.of(take values: List<T>, width: Size, corner: Point = origin) -> Grid<T> fails BadGrid {
  var slots = List<T?>()
  slots.reserve(values.size)
  for value in take values { slots.push(some(value)) }
  Grid.with_holes(slots, width, corner)
}

// Like `of`, but a none is a place that has no cell.
pub fn Grid.with_holes(take slots: List<T?>, width: Size, corner: Point = origin) -> Grid<T>
    fails BadGrid {
  height = if width == 0 { 0 } else { slots.size / width }
  if width * height != slots.size { fail :ragged }
  if corner.x + width > 1 << 31 or corner.y + height > 1 << 31 { fail :out_of_range }
  Grid { frame: Frame { left: corner.x, top: corner.y, width, height }, slots }
}

// Returns the cell at a place, or none if that's empty or outside the frame.
pub fn Grid.get(self, place: Point) -> read T? {
  if @frame.has(place) { try @slots[@frame.index(place)] } else { none }
}

// Returns the frame's values row by row, with `background` in the empty places.
pub fn Grid.values<T: Owned + Copy>(self, background: T) -> List<T> {
  @slots.map(slot => slot else background)
}

pub fn Frame.has(self, place: Point) -> Bool {
  @left <= place.x < @left + @width and @top <= place.y < @top + @height
}

fn Frame.index(self, place: Point) -> Int {
  (Int(place.y) - @top) * @width + (Int(place.x) - @left)
}
