// A near turn is a rotation that's a hair off a quarter turn. The usual factorings could tear a
// sprite whose ideal positions are near halves, so it gets routes of its own. Within reach of the
// pivot, each of them acts as just that quarter turn. Slight shears, which only slide distant
// lines, may come first, to follow the angle out there.

part proofs/near_turn

import big { Integer }
import ./exact { exact_value, one, places }
import ./factor { break_even }
import ./matrix { Matrix, rotation_noise }
import ./position { Position, Spot }
import ./route { Route, after, aimed, slide }
import ./steps {
  Point, Slope, Step, Stop, Wide, is_lone_turn, last_stop, one_after_another, scale, turned,
}

// The most that a near turn misses its quarter turn by, in degrees.
const max_hair = 0.0001

// A cell that's within this of the pivot on each axis lands where the quarter turn puts it.
pub const reach = 2048

// A slight shear leaves this many lines on each side of the pivot's cell where they are. That's one
// more than is promised, so that the inverse plan has as many on each side of its own pivot.
const shear_reach = reach + 1

// Half of a near turn's slope. The sine of max_hair is 1.75 millionths, so half of it is under one
// millionth. Such a slope slides the lines in reach by under 0.005 of a cell, which leaves nearly
// half a cell of room for an offset.
type Slight = Int where -scale / 1_000_000 <= it <= scale / 1_000_000

// A rotation as a slight one, whose matrix has these entries off its diagonal, and then a turn.
pub data NearTurn { xy: F64, yx: F64, quarters: Int } where 0 <= quarters < 4

// Returns none unless it's a rotation that misses a quarter turn, by at most max_hair.
pub fn NearTurn.of(matrix: Matrix) -> NearTurn? {
  claim if matrix.is_whole() { result is none }

  if matrix.is_whole() or not matrix.is_rotation() { return none }
  var rest = matrix
  for quarters in 0..4 {
    if rest.xx > 0.0 and rest.yx.abs() <= max_hair.to_radians() + rotation_noise {
      return NearTurn { xy: rest.xy, yx: rest.yx, quarters }
    }

    rest = rest.before_quarter()
  }

  none
}

// Its routes for the fractions of a pivot and a target.
pub fn NearTurn.routes(self, pivot: Spot, target: Spot) -> List<Route> {
  claim every route in result { acts_as_turn(route, @quarters, pivot, target) }

  turn: List<Step> = if @quarters == 0 { [] } else { [:turn(@quarters)] }
  shift =
    (aimed(turn, pivot, target) else panic("a turn leaves the pivot within a few cells")).shift

  // From the goal, the turn and its shift would take the pivot right to the target.
  unshifted = Spot { x: less_cells(target.x, shift.x), y: less_cells(target.y, shift.y) }
  goal = if turn is [step] { after(unshifted, step.inverse()) } else { unshifted }
  rows = slight_slope(@xy, pivot.y, goal.x.sub(pivot.x))
  columns = slight_slope(@yx, goal.x, goal.y.sub(pivot.y))

  // As in factor.stet, a slight enough slope may cost less to drop than to round.
  [1.0, break_even, 1.0 / F64(scale)].map(least => {
    var shears = List<Step>()
    if rows.float().abs() >= least { shears.push(:slide_rows(rows)) }
    if columns.float().abs() >= least { shears.push(:slide_columns(columns)) }
    proof only_the_turn_shows(shears, turn, @quarters)
    Route { steps: shears + turn, shift }
  })
}

// Gives a slope the offset that comes nearest to sliding this line by the nudge, of those that
// leave every line in reach where it is.
fn slight_slope(steepness: F64, line: Integer, nudge: Integer) -> Slope {
  claim is_slight(result)

  // An even fraction keeps a shear about a corner symmetric, as in route.stet.
  half = Slight((steepness * F64(scale / 2)).to_int() else panic("it's slight"))
  slope = Slope { whole: 0, fraction: 2 * half }
  if half == 0 { return slope }
  offset = nudge.sub(slide(slope, line)).mul_int(scale).shr(places).to_int()
    else panic("it's about half a cell at most")
  room = scale / 2 - 1 - slope.fraction.abs() * shear_reach
  Slope { ..slope, offset: offset.clamp(-room, room) }
}

fn less_cells(length: Integer, cells: Int) -> Integer {
  length.sub(Integer.from_int(cells).shl(places))
}

// Whether a cell is within reach of the pivot on each axis, with nothing rounded.
pub spec fn is_in_reach(from: Point, pivot: Position) -> Bool {
  (from.x * one() - exact_value(pivot.x)).abs() <= reach * one()
    and (from.y * one() - exact_value(pivot.y)).abs() <= reach * one()
}

// Whether the route does the same to the cells in reach as just this turn, and its shift, would.
pub spec fn acts_as_turn(route: Route, quarters: Int, pivot: Spot, target: Spot) -> Bool {
  turns_in_reach(route.steps, quarters) and route.has_shift_for(quarters, pivot, target)
}

spec fn turns_in_reach(steps: [Step], quarters: Int) -> Bool {
  every from: Stop {
    if from.x.abs() <= shear_reach and from.y.abs() <= shear_reach {
      last_stop(steps, from) is some(to) and (to.x, to.y) == turned(from.x, from.y, quarters)
    }
  }
}

// Whether a shear by this slope takes no line in reach as far as half a cell.
spec fn is_slight(slope: Slope) -> Bool {
  slope.whole == 0 and slope.offset.abs() + slope.fraction.abs() * shear_reach < scale / 2
}
