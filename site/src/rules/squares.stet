// Turns a plan into settings for a renderer that squares them. Each is the nearest square root of
// its count, unless that would break one of the brief's rules or a cap. Then they're no grainier
// than any choice near those roots that keeps the rules.
import ./count { Count, fewer_leave_room, frame_noise, raising_adds_no_noise }
import ./farm { fits }
import ./pass { Pass, Samples, max_samples }
import ./plan { Plan }
import ./shot { Shot }

part squares_steps, squares_choices, squares_proofs

// The next square is more than `max_samples`.
const max_root = 316

pub type Root = Int where 1 <= it <= max_root

// A layer's count in the plan, and the setting that's given for it.
pub data Square { pass: Pass, planned: Samples, root: Root }

pub fn Square.samples(self) -> Samples { @root * @root }

// What the layer renders with this setting.
fn Square.count(self) -> Count {
  claim result.pass == @pass and result.samples == @root * @root

  Count { pass: @pass, samples: @samples(), most: @samples() }
}

fn counts_of(layers: [Square]) -> List<Count> {
  claim result.size == layers.size and every i, square in layers { result[i] == square.count() }

  layers.map(it => it.count())
}

// A count is never halfway, since the square of a half isn't whole.
pub fn Square.nearest(self) -> Root {
  // It's less than a half from the square root. This is that comparison squared, in whole numbers.
  claim (2 * result - 1) * (2 * result - 1) < 4 * @planned < (2 * result + 1) * (2 * result + 1)

  below = @planned.isqrt()
  if @planned > below * below + below { below + 1 } else { below }
}

// The lowest setting that keeps the layer's cap. It's one more than the highest if none does.
pub fn least_root(pass: Pass, shot: Shot) -> Int {
  claim 1 <= result <= max_root + 1
  claim every root: Root { keeps_cap(shot, pass, root) == (root >= result) }

  if not shot.moves_samples { return 1 }
  fewest = pass.samples_for_cap() else return max_root + 1
  (fewest - 1).isqrt() + 1
}

pub fn most_root(pass: Pass) -> Root {
  claim every root: Root { keeps_clean(pass, root) == (root <= result) }

  (if pass.grain == :clean { pass.test_samples } else { max_samples }).isqrt()
}

spec fn keeps_cap(shot: Shot, pass: Pass, root: Int) -> Bool {
  not shot.moves_samples or pass.keeps_cap_at(root * root)
}

spec fn keeps_clean(pass: Pass, root: Int) -> Bool {
  pass.grain != :clean or root * root <= pass.test_samples
}

// Whether these have the plan's layers, in its order, and its counts.
spec fn are_for(plan: Plan, layers: [Square]) -> Bool {
  layers.size == plan.counts.size and every i, square in layers {
    square.pass == plan.counts[i].pass and square.planned == plan.counts[i].samples
  }
}

// A frame's estimated time, with each layer rendering its setting squared.
spec fn squared_ms(shot: Shot, layers: [Square]) -> Int {
  shot.setup_ms + layers.sum(it => it.count().ms())
}

// The rules that outrank rounding to the nearest.
spec fn are_allowed(shot: Shot, layers: [Square]) -> Bool {
  fits(shot.farm, squared_ms(shot, layers)) and every square in layers {
    keeps_clean(square.pass, square.root) and keeps_cap(shot, square.pass, square.root)
  }
}

// Whether these keep the rules with each layer at its nearest root or one lower, or as high as its
// cap needs. With the switch off, none may be below its root rounded down.
spec fn are_a_choice(plan: Plan, layers: [Square]) -> Bool {
  are_for(plan, layers) and are_allowed(plan.shot, layers) and every square in layers {
    square.root >= square.nearest() - 1
      and (square.root <= square.nearest()
        or not keeps_cap(plan.shot, square.pass, square.root - 1))
      and (plan.shot.moves_samples or square.root >= square.planned.isqrt())
  }
}

spec fn may_round_down(plan: Plan) -> Bool {
  every it in plan.counts { keeps_cap(plan.shot, it.pass, it.samples.isqrt()) }
}

// Whether each layer is at the lowest setting that keeps its cap, and may have that.
spec fn are_lowest(plan: Plan, layers: [Square]) -> Bool {
  are_for(plan, layers) and every square in layers {
    square.root == least_root(square.pass, plan.shot) and square.root <= most_root(square.pass)
  }
}

// Whether a setting is below its nearest root, and could go a step up in the time that's spare.
spec fn can_rise(square: Square, spare_ms: Int) -> Bool {
  square.root < square.nearest()
    and keeps_clean(square.pass, square.root + 1)
    and Square { ..square, root: square.root + 1 }.count().ms() - square.count().ms() <= spare_ms
}

spec fn none_can_rise(shot: Shot, layers: [Square]) -> Bool {
  every square in layers {
    not can_rise(square, shot.farm.allowance_ms() - squared_ms(shot, layers))
  }
}

pub type Squares { pub readonly shot: Shot, pub readonly layers: List<Square> }
  claim @layers.size == @shot.passes.size
  claim are_allowed(@shot, @layers)

// Returns none if no squared settings keep the rules, which only a cap can cause.
pub fn Squares.of(plan: Plan) -> Squares? {
  claim if result is some(given) { given.shot == plan.shot and are_for(plan, given.layers) }
  claim (result is not none)
    == (lowest_roots(plan) is some(least) and are_allowed(plan.shot, least))

  // Unless rounding down would break a cap, there are settings, and they're near the roots. So with
  // the switch off, none is lower than rounding down.
  claim if may_round_down(plan) { result is some(given) and are_a_choice(plan, given.layers) }

  // A setting is above the nearest only as far as its cap needs.
  claim if result is some(given) {
    every square in given.layers {
      square.root <= square.nearest() or not keeps_cap(plan.shot, square.pass, square.root - 1)
    }
  }

  // It's below the nearest only if the next would be too many for a clean layer, or wouldn't fit.
  claim if result is some(given) { none_can_rise(plan.shot, given.layers) }

  // No choice of settings near the roots leaves less noise, which is the square of the grain.
  claim every other: List<Square> {
    if are_a_choice(plan, other) {
      result is some(given) and noise(given.layers) <= noise(other)
    }
  }

  claim never panics
  claim terminates

  shot = plan.shot
  lowest = try lowest_roots(plan)
  proof nothing_is_cheaper_than_the_lowest(plan, lowest)
  if not has_time_for(shot, lowest) { return none }

  // Neither search can do the other's job. Only stepping up goes far below the nearest roots, which
  // a cap can make the cleanest way to fit, or the only one. Only trying each choice finds where
  // one dear step is worth more than the cheap ones that it displaces. A tie goes to stepping up.
  stepped = stepped_up(plan, lowest)
  proof noise_is_a_number(plan.shot, stepped)
  if cleanest_choice(plan, lowest) is some(choice) and noise(choice) < noise(stepped) {
    return Squares { shot, layers: choice }
  }

  Squares { shot, layers: stepped }
}

// A frame's time with the lowest settings that keep the caps. It's none if no settings do.
pub fn least_frame_ms(plan: Plan) -> Int? { plan.shot.frame_ms(counts_of(try lowest_roots(plan))) }

// Each layer at the lowest setting that keeps its cap. It's none if a layer can't have that.
fn lowest_roots(plan: Plan) -> List<Square>? {
  claim (result is not none)
    == every it in plan.counts { least_root(it.pass, plan.shot) <= most_root(it.pass) }
  claim if result is some(layers) { are_lowest(plan, layers) }
  claim terminates

  var layers = List<Square>()
  for count in plan.counts {
    root = least_root(count.pass, plan.shot)
    if root > most_root(count.pass) { return none }
    layers.push(Square { pass: count.pass, planned: count.samples, root })
  }

  layers
}

pub fn Squares.grain(self) -> F64 { noise(@layers).sqrt() }

pub fn Squares.farm_ms(self) -> Int {
  claim result == @shot.farm_ms(counts_of(@layers))

  @shot.farm_ms(counts_of(@layers))
}

pub fn Squares.finish(self) -> Moment {
  claim result == @shot.finish(counts_of(@layers))

  @shot.finish(counts_of(@layers))
}

fn has_time_for(shot: Shot, layers: [Square]) -> Bool {
  proved require layers.size == shot.passes.size
  claim result == fits(shot.farm, squared_ms(shot, layers))

  shot.frame_ms(counts_of(layers)) <= shot.farm.allowance_ms()
}

fn noise(layers: [Square]) -> F64 { frame_noise(counts_of(layers)) }
