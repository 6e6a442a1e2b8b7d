// Rotates a sprite in two ways, and then brings it back. Its argument is an angle in degrees.

import ../rotations { Grid, Matrix, Plan, Point }

const ship = [
  "......#......",
  ".....###.....",
  ".....#o#.....",
  "....##o##....",
  "....#####....",
  ".#..#####..#.",
  ".#.#######.#.",
  ".###########.",
  ".###.###.###.",
  ".#...*.*...#.",
  ".....*.*.....",
]

// Plans rotate about (0, 0), so this puts the middle of the ship there.
const corner = Point { x: -6, y: -5 }

// Each panel shows this many places on each side of (0, 0).
const reach = 7

fn main() -> u8 {
  degrees = chosen_angle() else {
    Log.line("usage: demo [DEGREES]")
    return 2
  }

  pixels = ship.flat_map(row => row.char_list()).map(c => if c == '.' { none } else { some(c) })
  sprite = Grid.with_holes(pixels, width: ship[0].size, corner)

  plan = Plan.rotation(degrees)
  turned = sprite.moved_by(plan)
  restored = turned.moved_by(plan.inverse())

  Console.print("To rotate by {degrees} degrees: {plan}.")
  Console.print("Every cell lands within {plan.max_error()} cells of its ideal position.\n")
  print_panels([
    ("Original", cells_of(sprite)),
    ("Plain rounding", rounded(cells_of(sprite), plan.matrix)),
    ("This plan", cells_of(turned)),
    ("And its inverse", cells_of(restored)),
  ])

  0
}

fn chosen_angle() -> F64? {
  match Env.args() {
    [] => 45.0
    [angle] => angle.to_float()
    else => none
  }
}

// The usual way to rotate, in which some cells land on others.
fn rounded(cells: Map<Point, Char>, matrix: Matrix) -> Map<Point, Char> {
  Map.of_pairs(cells.map((from, pixel) => {
    x = matrix.xx * F64(from.x) + matrix.xy * F64(from.y)
    y = matrix.yx * F64(from.x) + matrix.yy * F64(from.y)
    (Point { x: nearest(x), y: nearest(y) }, pixel)
  }))
}

fn nearest(coordinate: F64) -> i32 {
  i32(coordinate.round().to_int() else panic("the ship is small"))
}

fn cells_of(grid: Grid<Char>) -> Map<Point, Char> {
  var cells = Map<Point, Char>()
  for y in -reach..=reach {
    for x in -reach..=reach {
      place = Point { x: i32(x), y: i32(y) }
      if grid.get(place) is some(pixel) { cells[place] = pixel }
    }
  }

  cells
}

// Draws the panels two by two. Each place is two characters wide, to make it about square.
fn print_panels(panels: [(Str, Map<Point, Char>)]) {
  for pair in panels.chunks(2) {
    print_columns(pair.map(((title, cells)) => "{title}: {cells.size} cells"))
    for y in -reach..=reach { print_columns(pair.map(((_, cells)) => row_text(cells, y))) }
  }
}

fn print_columns(columns: [Text]) {
  Console.print(columns.map(column => column.pad_end(4 * reach + 6)).join("").trim_end())
}

fn row_text(cells: Map<Point, Char>, y: Int) -> Text {
  var text = ""
  for x in -reach..=reach {
    pixel = cells.get(Point { x: i32(x), y: i32(y) }) else ' '
    text.add("{pixel}{pixel}")
  }

  text
}
