// The lemmas behind the claims in near_turn.stet.

part of near_turn

spec fn is_slight_shear(step: Step) -> Bool {
  match step {
    :slide_rows(slope) | :slide_columns(slope) => is_slight(slope)
    else => false
  }
}

proof fn only_the_turn_shows(shears: [Step], turn: [Step], quarters: Int) {
  require every shear in shears { is_slight_shear(shear) }
  require is_lone_turn(turn, quarters)

  claim turns_in_reach(shears + turn, quarters)

  prove every from: Stop {
    if from.x.abs() <= shear_reach and from.y.abs() <= shear_reach {
      last_stop(shears + turn, from) == last_stop(turn, from)
    }
  } by {
    if from.x.abs() <= shear_reach and from.y.abs() <= shear_reach {
      stays_in_place(shears, from)
      one_after_another(shears, turn, from)
    }
  }
}

proof fn stays_in_place(shears: [Step], from: Stop) {
  require every shear in shears { is_slight_shear(shear) }
  require from.x.abs() <= shear_reach, from.y.abs() <= shear_reach

  claim last_stop(shears, from) == from

  if shears.size > 0 {
    if shears[0] is :slide_rows(slope) { slides_nowhere(slope, from.y) }     // Its row is in reach.
    if shears[0] is :slide_columns(slope) { slides_nowhere(slope, from.x) }  // So is its column.
    stays_in_place(shears[1..], from)
  }
}

proof fn slides_nowhere(slope: Slope, line: Wide) {
  require is_slight(slope), line.abs() <= shear_reach

  claim slope.slide(line) == 0
}
