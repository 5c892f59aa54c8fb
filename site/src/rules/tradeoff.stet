// What other budgets would buy, and what the same result would cost without a diagnosis.
import ./farm { Farm, max_farm_hours }
import ./pass { Pass, hour_ms }
import ./plan { Plan }
import ./shot { Shot }

const stop_count = 21
const curve_steps = 32

// Round numbers of farm hours, in tenths, from 0.1 up.
const round_tenths: List<Int> = make_round_tenths()

fn make_round_tenths() -> List<Int> {
  var tenths: List<Int> = [1, 2, 3, 4, 5, 6, 8]
  for power in 0..7 {
    tenths.extend([10, 12, 15, 20, 25, 30, 40, 50, 60, 80].map(it => it * 10.pow(power)))
  }

  tenths + [10 * max_farm_hours]
}

// Budgets to try, in milliseconds, starting a little below what the test's settings need.
pub fn budget_stops(shot: Shot) -> List<Int> {
  // There's always a way back to the shot's own budget, even if it isn't round.
  claim result.has(shot.farm.budget_ms)

  needed_ms = shot.farm.budget_needed_ms(shot.test_ms())
  enough = round_tenths.partition_point(tenths => tenths * (hour_ms / 10) < needed_ms)
  first = (enough - 2).clamp(0, round_tenths.size - stop_count)
  var stops = round_tenths[first..first + stop_count].map(tenths => tenths * (hour_ms / 10))
  if not stops.has(shot.farm.budget_ms) { stops.push(shot.farm.budget_ms) }
  stops.sorted()
}

// The planned grain with the switch the other way. It's none if the caps then wouldn't fit.
pub fn grain_if_switched(shot: Shot) -> F64? { Plan.of(shot.switched())?.grain() }

pub data Point { hours: F64, grain: F64 }

// `targeted` follows the planner, and `even` raises every layer by the same factor. `even_ms` is
// the farm time at which `even` gets down to the plan's grain.
pub data Comparison { targeted: List<Point>, even: List<Point>, even_ms: Int }

// Returns none unless the plan has less grain than the test.
pub fn compare(plan: Plan) -> Comparison? {
  shot = plan.shot
  if plan.grain() >= shot.grain() { return none }
  sampling_ms = F64(shot.test_ms() - shot.setup_ms)
  even_frame_ms = F64(shot.setup_ms) + sampling_ms * (shot.grain() / plan.grain()).powi(2)

  last_ms = 1.15 * max(even_frame_ms, F64(plan.frame_ms()))
  even = spread(shot.test_ms(), last_ms).map(frame_ms => {
    factor = (frame_ms - F64(shot.setup_ms)) / sampling_ms
    Point { hours: hours_at(shot, frame_ms), grain: shot.grain() / factor.sqrt() }
  })

  Comparison {
    targeted: targeted_curve(plan, last_ms),
    even,
    even_ms: shot.farm.frames * even_frame_ms.round().to_int_clamped(),
  }
}

// A layer's own grain once every layer has been raised alike, until the frame has the plan's grain.
pub fn even_grain(plan: Plan, tested: Pass) -> F64 {
  F64(tested.grain.percent) * plan.grain() / plan.shot.grain()
}

fn targeted_curve(plan: Plan, last_ms: F64) -> List<Point> {
  shot = plan.shot
  if not shot.moves_samples {
    return spread(shot.test_ms(), last_ms).map(it => point_at(shot, it))
  }

  // The first few samples can leave far more grain than the test, which is the top of the chart.
  first_ms = shot.capped_ms() else panic("the plan keeps the caps")
  var points = spread(first_ms, last_ms).map(it => point_at(shot, it))
  points.retain(it => it.grain <= shot.grain())
  own = Point { hours: hours_at(shot, F64(plan.frame_ms())), grain: plan.grain() }
  points.insert(points.partition_point(it => it.hours < own.hours), own)
  points
}

// Times for a frame. The curves fall fastest at first, so their points are closest there.
fn spread(first_ms: Int, last_ms: F64) -> List<F64> {
  growth = last_ms / F64(first_ms)
  List.filled_by(curve_steps + 1, step => F64(first_ms) * growth.pow(F64(step) / F64(curve_steps)))
}

fn hours_at(shot: Shot, frame_ms: F64) -> F64 { frame_ms * F64(shot.farm.frames) / F64(hour_ms) }

fn point_at(shot: Shot, frame_ms: F64) -> Point {
  grain = grain_given(shot, frame_ms.round().to_int_clamped())
  Point { hours: hours_at(shot, frame_ms), grain }
}

// The planned grain if nothing but this limited a frame's time.
fn grain_given(shot: Shot, frame_ms: Int) -> F64 {
  start = shot.farm.start
  deadline = start + Duration.from_ms(frame_ms)
  one_frame = Farm { frames: 1, machines: 1, budget_ms: frame_ms, reserve: 0, start, deadline }
  plan = Plan.of(Shot { ..shot, farm: one_frame }) else panic("a curve starts where there's a plan")
  plan.grain()
}
