// Puts a plan's steps into words.

part of plan

// Lists the steps, in the order that a cell takes them.
pub Plan is Shown {
  fn text(self) -> Text {
    if @steps.is_empty() { "stay in place" } else { @steps.map(describe).join(", ") }
  }
}

fn describe(step: Step) -> Text {
  match step {
    :turn(quarters) => "turn {quarters * 90} degrees"
    :mirror => "mirror x"
    :slide_rows(slope) => "slide rows by {describe_slope(slope)}"
    :slide_columns(slope) => "slide columns by {describe_slope(slope)}"
    :shift(by) => "shift by ({by.x}, {by.y})"
  }
}

fn describe_slope(slope: Slope) -> Text {
  steepness = slope.float().to_fixed(4)
  if slope.offset == 0 { return steepness }
  "{steepness} with offset {(F64(slope.offset) / F64(scale)).to_fixed(4)}"
}
