// How figures for grain are compared. The page shows grain to the nearest tenth of a percent, so a
// rule that goes by the figure as it's shown compares `tenths`.

// Two figures for grain that are this close differ only in how their sums were rounded.
const rounding_error = 1e-12

// Whether there's really more grain, even if it's too little to show in the figures.
pub fn is_grainier(grain: F64, than: F64) -> Bool { grain > than * (1.0 + rounding_error) }

// It rounds just as `to_fixed(1)` does, but in sums that the prover can follow.
pub fn tenths(grain: F64) -> Int {
  claim if result <= 5 { grain < 0.55 }

  nearest = (10.0 * grain).round().to_int() else panic("grain is a finite number")

  // That product can be rounded up to a half that it's just short of, but this one isn't rounded.
  is_short_of_half = grain.mul_add(20.0, F64(1 - 2 * nearest)) < 0.0
  if is_short_of_half { nearest - 1 } else { nearest }
}
