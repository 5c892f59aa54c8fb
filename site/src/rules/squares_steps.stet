// One search for squared settings, which starts low and raises them a step at a time.
part of squares

// It starts from the roots rounded down, which always fit unless a cap holds some layer above its
// own. If they don't fit, it starts from the lowest settings.
fn stepped_up(plan: Plan, lowest: [Square]) -> List<Square> {
  proved require are_lowest(plan, lowest), are_allowed(plan.shot, lowest)
  claim are_allowed(plan.shot, result) and are_raised(lowest, result)
  claim none_can_rise(plan.shot, result)
  claim if may_round_down(plan) {
    every square in result { square.root >= square.planned.isqrt() }
  }

  claim never panics
  claim terminates

  rounded_down = lowest.map(it => Square { ..it, root: max(it.root, it.planned.isqrt()) })
  proof if may_round_down(plan) { fewer_leave_room(counts_of(rounded_down), plan.counts) }
  start = if has_time_for(plan.shot, rounded_down) { rounded_down } else { lowest.list() }
  raised_toward_nearest(plan.shot, start)
}

// Whether the settings were only raised, and none beyond its nearest root.
spec fn are_raised(before: [Square], after: [Square]) -> Bool {
  after.size == before.size and every i, square in after {
    square.pass == before[i].pass
      and square.planned == before[i].planned
      and before[i].root <= square.root <= max(before[i].root, square.nearest())
  }
}

fn raised_toward_nearest(shot: Shot, start: [Square]) -> List<Square> {
  proved require start.size == shot.passes.size, are_allowed(shot, start)
  claim are_allowed(shot, result) and are_raised(start, result) and none_can_rise(shot, result)
  claim never panics
  claim terminates

  var layers = start.list()
  var spare_ms = shot.farm.allowance_ms() - shot.frame_ms(counts_of(start))
  while best_rise(layers, spare_ms) is some((index, raised)) {
    invariant spare_ms == shot.farm.allowance_ms() - squared_ms(shot, layers)
    invariant are_allowed(shot, layers) and are_raised(start, layers)
    decreases layers.sum(it => max_root - it.root)

    // Each step raises one setting, so the loop ends.
    spec before = layers
    spare_ms -= raised.count().ms() - layers[index].count().ms()
    layers[index] = raised
    prove layers.sum(it => max_root - it.root) == before.sum(it => max_root - it.root) - 1
  }

  layers
}

// The step toward a nearest root at which a second of rendering removes the most noise.
fn best_rise(layers: [Square], spare_ms: Int) -> (Size, Square)? {
  claim if result is some((index, raised)) {
    index < layers.size
      and can_rise(layers[index], spare_ms)
      and raised == Square { ..layers[index], root: layers[index].root + 1 }
  }

  claim if result is none {
    every square in layers { not can_rise(square, spare_ms) }
  }

  claim terminates

  var best: (Size, Square)? = none, best_worth = 0.0
  for index, square in layers {
    if square.root >= min(square.nearest(), most_root(square.pass)) { continue }
    raised = Square { ..square, root: square.root + 1 }
    (before, after) = (square.count(), raised.count())
    cost_ms = after.ms() - before.ms()
    if cost_ms > spare_ms { continue }

    // The times are rounded, so a step may cost nothing.
    worth = (before.noise() - after.noise()) / F64(max(cost_ms, 1))
    if best is none or worth > best_worth { (best, best_worth) = ((index, raised), worth) }
  }

  best
}
