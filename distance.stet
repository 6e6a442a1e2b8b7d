// Turns an exact bound on a squared distance into the float that a plan states.

import big { Integer }
import ./bound { precision }
import ./exact { exact_value, exactly, known_values, one }

// Returns the bound's square root, rounded up to four decimal places with a little to spare.
pub fn stated_distance(squared: Integer) -> F64 {
  claim result.is_finite() and result >= 0.0
  claim covers(result, squared.value())
  claim (result == 0.0) == (squared.value() == 0)

  if squared.is_zero() { return 0.0 }

  estimate = squared.to_float() else panic("a few steps can't make so large an error")
  distance = (estimate / F64(precision)).sqrt()

  // The margins cover this line's own floats, and a sine or cosine whose last bit is wrong, which
  // shifts the farthest Point by about 1e-6. Rounding up also lets equally good factorings tie.
  stated = ((distance * (1.0 + 1e-12) + 1e-5) * 1e4).ceil() / 1e4

  // No proof follows those floats, so this checks their answer exactly.
  if not is_enough(stated, squared) { panic("the margins cover the floats' rounding") }
  stated
}

fn is_enough(distance: F64, squared: Integer) -> Bool {
  claim result == (distance.is_finite() and distance > 0.0 and covers(distance, squared.value()))

  if not distance.is_finite() or distance <= 0.0 { return false }
  (length, unit) = (exactly(distance), exactly(1.0))
  proof known_values(1.0)
  squared.mul(unit.mul(unit)).compare(length.mul(length).mul_int(precision)) <= 0
}

// Whether the distance's exact square is at least the bound.
pub spec fn covers(distance: F64, squared: Int) -> Bool {
  squared * (one() * one()) <= exact_value(distance) * exact_value(distance) * precision
}
