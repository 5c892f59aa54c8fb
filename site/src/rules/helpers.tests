import ./example
import ./farm { Farm }
import ./layers { Cap, Grain, Layer }
import ./pass { Pass }
import ./plan { Plan }
import ./shot { Shot }
import ./worksheet { Worksheet }

// This is 8:00 on January 15, 2027.
pub const now = Moment.from_seconds(1_800_000_000)

// The example's answers, which have no gaps.
pub fn full_sheet() -> Worksheet { example.sheet(now + 24h) }

// A layer that lights the whole frame. Without the test's `seconds`, its samples take one each.
pub fn tested(
  layer: Layer,
  grain: Grain,
  test_samples: Int,
  seconds: Int? = none,
  cap: Cap = :uncapped,
) -> Pass {
  test_ms = 1000 * (seconds else test_samples)
  Pass { layer, grain, reach: :all_over, test_samples, test_ms, cap }
}

// One frame that may take `budget_ms`, with no loading time and no deadline to speak of.
pub fn one_frame_of(passes: [Pass], budget_ms: Int, moves_samples: Bool = false) -> Shot {
  farm = Farm { frames: 1, machines: 1, budget_ms, reserve: 0, start: now, deadline: now + 1000h }
  Shot { passes, setup_ms: 0, farm, moves_samples }
}

pub fn plan_of(shot: Shot) -> Plan { Plan.of(shot) else panic("the shot has a plan") }
pub fn counts(shot: Shot) -> List<Int> { plan_of(shot).counts.map(it => it.samples) }
