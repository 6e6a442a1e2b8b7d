import ./position { Position }
import ./steps { move }
import ./tests/helpers { at }

const three_tenths = Slope { whole: 0, fraction: scale / 10 * 3 }

fn spot(x: F64, y: F64) -> Spot { Position { x, y }.spot() }

fn whole(times: Wide) -> Slope { Slope { whole: times, fraction: 0 } }

fn route_of(factoring: [Step], pivot: Spot, target: Spot) -> Route {
  aimed(factoring, pivot, target) else panic("these shifts are short")
}

// How far from the target the route would leave the pivot, if nothing were rounded.
fn miss(factoring: [Step], pivot: Spot, target: Spot) -> F64 {
  route = route_of(factoring, pivot, target)
  var end = pivot
  for step in route.steps { end = after(end, step) }
  (cells(end.x.sub(target.x)) + F64(route.shift.x)).hypot(
    cells(end.y.sub(target.y)) + F64(route.shift.y)
  )
}

fn cells(length: Integer) -> F64 {
  length.divide_to_float(Integer.from_int(1).shl(places)) else panic("it's finite")
}

fn fractions(bytes: [u8; 2]) -> Spot { spot(F64(bytes[0]) / 256.0, F64(bytes[1]) / 256.0) }

test "steps that don't round are kept, and shifted to the nearest place" {
  expect route_of([:turn(1)], spot(0.5, 0.5), spot(0.5, 0.5))
    == Route { steps: [:turn(1)], shift: Stop { x: 1, y: 0 } }

  expect route_of([], spot(0.5, 0.0), spot(0.0, 0.5)).shift == Stop { x: 0, y: 1 }
  expect route_of([], spot(0.75, 5e-324), spot(0.0, 0.5)).shift == Stop { x: -1, y: 0 }
}

test "two shears that round take the pivot right to the target" (pivot: [u8; 2], target: [u8; 2]) {
  (rows, columns) = (Step.slide_rows(three_tenths), Step.slide_columns(three_tenths))
  factoring: List<Step> = each(
    [rows, columns],
    [:mirror, :slide_rows(whole(5)), columns, rows, columns, :turn(3)],
    [rows, :slide_columns(whole(-3)), rows, :turn(1)],
    [columns, rows, :slide_columns(whole(2))],
  )

  expect miss(factoring, fractions(pivot), fractions(target)) < 1e-15
}

test "two shears that are steeper than 1 take the pivot right to the target" {
  steep = Slope { ..three_tenths, whole: 1 }
  expect miss([:slide_rows(steep), :slide_columns(steep)], spot(0.5, 0.25), spot(0.5, 0.5)) < 1e-15
}

// The shear ends up sliding along (1, 2), and lines of cells that way are 1 / √5 apart.
test "one shear that rounds takes the pivot to the nearest line of cells" (
  pivot: [u8; 2],
  target: [u8; 2],
) {
  factoring: List<Step> = each(
    [:slide_rows(three_tenths), :slide_columns(whole(2))],
    [:slide_columns(three_tenths), :slide_rows(whole(2)), :turn(1)],
  )

  expect miss(factoring, fractions(pivot), fractions(target)) < 0.5 / F64(5).sqrt() + 1e-15
}

// Rows 2^30 and 1 - 2^30 are opposite, and would slide by a hair less than half a cell.
test "a shear about a corner is symmetric, even where its slope's last bit would decide" {
  slope = Slope { whole: 0, fraction: each(1, -1) * ((1 << 31) + 1) }
  corner = spot(0.5, 0.5)
  steps = route_of([:slide_rows(slope)], corner, corner).between(at(0, 0), at(0, 0))
  to = move(steps, at(0, 1 << 30)) else panic("it's in range")
  expect move(steps, at(1, 1 - (1 << 30))) == at(1 - to.x, 1 - to.y)
}

test "a shift that's too long to hold gives no route" {
  steep = whole(1 << 40)
  expect aimed([:slide_rows(steep), :slide_columns(steep)], spot(0.0, 0.5), spot(0.0, 0.0)) is none
}

test "whole parts become a shift at each end, with none that moves nothing" {
  turn = Route { steps: [:turn(1)], shift: Stop { x: 1, y: 0 } }
  expect turn.between(at(7, i32.min_value()), at(2, 3))
    == [:shift(Stop { x: -7, y: 1 << 31 }), :turn(1), :shift(Stop { x: 3, y: 3 })]

  expect turn.between(at(0, 0), at(-1, 0)) == [:turn(1)]

  still = Route { ..turn, steps: [] }
  expect still.between(at(7, 7), at(2, 3)) == [:shift(Stop { x: -4, y: -4 })]
  expect still.between(at(7, 7), at(6, 7)) == []
}
