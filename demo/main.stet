// Turns two sprites about their middles in two ways, and then brings them back. Its argument is an
// angle in degrees.

import ../rotations { Grid, Plan, Point }

const ship = [
  "......#......",
  ".....###.....",
  ".....#o#.....",
  "....##o##....",
  "....#####....",
  ".#..#####..#.",
  ".#.#######.#.",
  ".###########.",
  ".###.###.###.",
  ".#...*.*...#.",
  ".....*.*.....",
]

// Its sides are even, so its middle is a corner between four cells.
const fan = [
  "...###....",
  "....###...",
  "....##....",
  ".#..##...#",
  "####oo####",
  "####oo####",
  "#...##..#.",
  "....##....",
  "...###....",
  "....###...",
]

// Each panel shows this many places on each side of (0, 0).
const reach = 7

fn main() -> u8 {
  degrees = chosen_angle() else {
    Log.line("usage: demo [DEGREES]")
    return 2
  }

  show_turning(ship, degrees)
  show_turning(fan, degrees)
  0
}

fn show_turning(rows: [Str], degrees: F64) {
  pixels = rows.flat_map(row => row.char_list()).map(c => if c == '.' { none } else { some(c) })
  (width, height) = (rows[0].size, rows.size)
  corner = Point { x: i32(-width / 2), y: i32(-height / 2) }  // This puts it in view.
  sprite = Grid.with_holes(pixels, width, corner)

  plan = Plan.rotation(degrees, pivot: sprite.frame.middle())
  turned = sprite.moved_by(plan)
  restored = turned.moved_by(plan.inverse())

  middle = "({plan.pivot.x}, {plan.pivot.y})"
  Console.print("To turn a {width} by {height} sprite {degrees} degrees about {middle}: {plan}.")
  Console.print("Every cell lands within {plan.max_error()} cells of its ideal position.\n")
  print_panels([
    ("Original", cells_of(sprite)),
    ("Plain rounding", rounded(cells_of(sprite), plan)),
    ("This plan", cells_of(turned)),
    ("And its inverse", cells_of(restored)),
  ])
}

fn chosen_angle() -> F64? {
  match Env.args() {
    [] => 45.0
    [angle] => angle.to_float()
    else => none
  }
}

// The usual way to rotate, in which some cells land on others.
fn rounded(cells: Map<Point, Char>, plan: Plan) -> Map<Point, Char> {
  (matrix, pivot, target) = (plan.matrix, plan.pivot, plan.target)
  Map.of_pairs(cells.map((from, pixel) => {
    (across, down) = (F64(from.x) - pivot.x, F64(from.y) - pivot.y)
    x = target.x + matrix.xx * across + matrix.xy * down
    y = target.y + matrix.yx * across + matrix.yy * down
    (Point { x: nearest(x), y: nearest(y) }, pixel)
  }))
}

fn nearest(coordinate: F64) -> i32 {
  i32(coordinate.round().to_int() else panic("the sprites are small"))
}

fn cells_of(grid: Grid<Char>) -> Map<Point, Char> {
  var cells = Map<Point, Char>()
  for y in -reach..=reach {
    for x in -reach..=reach {
      place = Point { x: i32(x), y: i32(y) }
      if grid.get(place) is some(pixel) { cells[place] = pixel }
    }
  }

  cells
}

// Draws the panels two by two. Each place is two characters wide, to make it about square.
fn print_panels(panels: [(Str, Map<Point, Char>)]) {
  for pair in panels.chunks(2) {
    print_columns(pair.map(((title, cells)) => "{title}: {cells.size} cells"))
    for y in -reach..=reach { print_columns(pair.map(((_, cells)) => row_text(cells, y))) }
  }
}

fn print_columns(columns: [Text]) {
  Console.print(columns.map(column => column.pad_end(4 * reach + 6)).join("").trim_end())
}

fn row_text(cells: Map<Point, Char>, y: Int) -> Text {
  var text = ""
  for x in -reach..=reach {
    pixel = cells.get(Point { x: i32(x), y: i32(y) }) else ' '
    text.add("{pixel}{pixel}")
  }

  text
}
