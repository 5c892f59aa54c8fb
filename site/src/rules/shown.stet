// The page shows grain to the nearest tenth of a percent. A rule that goes by the figure as it's
// shown compares these tenths, so that no sentence disagrees with the figure beside it.

// It rounds just as `to_fixed(1)` does, but in sums that the prover can follow.
pub fn tenths(grain: F64) -> Int {
  claim if result <= 5 { grain < 0.55 }

  nearest = (10.0 * grain).round().to_int() else panic("grain is a finite number")

  // That product can be rounded up to a half that it's just short of, but this one isn't rounded.
  is_short_of_half = grain.mul_add(20.0, F64(1 - 2 * nearest)) < 0.0
  if is_short_of_half { nearest - 1 } else { nearest }
}
