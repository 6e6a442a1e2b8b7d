// Times planning, and a round trip of a large picture and a large map. Its argument is the length
// of the picture's side.

import ../rotations { Grid, Matrix, Plan, Point, Position }

fn timed<T, E>(name: Str, work: fn() -> T fails E) -> T fails E {
  start = Clock.monotonic()
  answer = work()
  Console.print("{name}: {Clock.monotonic() - start}")
  answer
}

fn main() -> u8 {
  side = Env.args().first()?.to_int() else 4096
  _ = timed("1,000 rotation plans", () => {
    List.filled_by(1000, i => Plan.rotation(F64(i) * 0.37))
  })

  hinge = Position { x: 3.1, y: 12.5 }
  _ = timed("1,000 of them about a pivot", () => {
    List.filled_by(1000, i => Plan.rotation(F64(i) * 0.37, pivot: hinge))
  })

  fibonacci = Matrix { xx: 1836311903.0, xy: 1134903170.0, yx: 1134903170.0, yy: 701408733.0 }
  _ = timed("a plan for a very skewed matrix", () => Plan.of(fibonacci))

  // This has the most pairs of whole matrices to search, and the next has the longest numbers.
  squeeze = Matrix { xx: 10.0, xy: 0.0, yx: 0.0, yy: 0.1 }
  _ = timed("a plan that stretches 10 times", () => Plan.of(squeeze))
  skewed = Matrix { xx: 1172290478.25, xy: 1621026138.5, yx: 1520321827.46875, yy: 2102278801.1875 }
  speck = Position { x: 5e-324, y: -5e-324 }
  _ = timed("a very skewed plan with fractions", () => Plan.of(skewed, speck, target: hinge))

  forth = Plan.rotation(30.0)
  back = forth.inverse()
  pixels = List.filled_by(side * side, i => u32.wrap(i))
  picture = Grid.of(pixels, width: side)
  turned = timed("rotating {side} by {side} pixels", () => picture.moved_by(forth))
  restored = timed("rotating them back", () => turned.moved_by(back))

  spin = Plan.rotation(30.0, pivot: picture.frame.middle())
  spun = timed("rotating them about their middle", () => picture.moved_by(spin))
  if spun.moved_by(spin.inverse()).values(background: 0) != pixels {
    Log.line("the cells didn't come back about their middle")
    return 1
  }

  framed = timed("rotating them onto a canvas", () => picture.moved_onto(spin, canvas: spun.frame))
  if framed.moved_onto(spin.inverse(), canvas: picture.frame).values(background: 0) != pixels {
    Log.line("the cells didn't come back from the canvas")
    return 1
  }

  labels = Map.of(
    List.filled_by(1_000_000, i => i),
    i => (Point { x: i32(i % 1000), y: i32(i / 1000) }, i),
  )
  moved = timed("rotating a map of a million cells", () => forth.move_cells(labels))

  if restored.values(background: 0) == pixels and back.move_cells(moved) == labels { return 0 }
  Log.line("the cells didn't come back")
  1
}
