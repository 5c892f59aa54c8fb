// Turns a plan into settings for a renderer that squares them. Each is the nearest square root of
// its count, unless that would break one of the brief's rules or a cap. Then they're no grainier
// than any choice near those roots that keeps the rules.
import ./count { Count, fewer_leave_room, frame_noise, raising_adds_no_noise }
import ./farm { fits }
import ./pass { Pass, Samples, max_samples }
import ./plan { Plan }
import ./shot { Shot }

// The next square is more than `max_samples`.
const max_root = 316

pub type Root = Int where 1 <= it <= max_root

// A layer's count in the plan, and the setting that's given for it.
pub data Square { pass: Pass, planned: Samples, root: Root }

pub fn Square.samples(self) -> Samples { @root * @root }

// What the layer renders with this setting.
fn Square.count(self) -> Count {
  claim result.pass == @pass and result.samples == @root * @root

  Count { pass: @pass, samples: @samples(), most: @samples() }
}

fn counts_of(layers: [Square]) -> List<Count> { layers.map(it => it.count()) }

// A count is never halfway, since the square of a half isn't whole.
pub fn Square.nearest(self) -> Root {
  // It's less than a half from the square root. This is that comparison squared, in whole numbers.
  claim (2 * result - 1) * (2 * result - 1) < 4 * @planned < (2 * result + 1) * (2 * result + 1)

  below = @planned.isqrt()
  if @planned > below * below + below { below + 1 } else { below }
}

// The lowest setting that keeps the layer's cap. It's one more than the highest if none does.
pub fn least_root(pass: Pass, shot: Shot) -> Int {
  claim 1 <= result <= max_root + 1
  claim every root: Root { keeps_cap(shot, pass, root) == (root >= result) }

  if not shot.moves_samples { return 1 }
  fewest = pass.samples_for_cap() else return max_root + 1
  (fewest - 1).isqrt() + 1
}

pub fn most_root(pass: Pass) -> Root {
  claim every root: Root { keeps_clean(pass, root) == (root <= result) }

  (if pass.grain == :clean { pass.test_samples } else { max_samples }).isqrt()
}

spec fn keeps_cap(shot: Shot, pass: Pass, root: Int) -> Bool {
  not shot.moves_samples or pass.keeps_cap_at(root * root)
}

spec fn keeps_clean(pass: Pass, root: Int) -> Bool {
  pass.grain != :clean or root * root <= pass.test_samples
}

// Whether these have the plan's layers, in its order, and its counts.
spec fn are_for(plan: Plan, layers: [Square]) -> Bool {
  layers.size == plan.counts.size and every i, square in layers {
    square.pass == plan.counts[i].pass and square.planned == plan.counts[i].samples
  }
}

// A frame's estimated time, with each layer rendering its setting squared.
spec fn squared_ms(shot: Shot, layers: [Square]) -> Int {
  shot.setup_ms + layers.sum(it => it.count().ms())
}

// The rules that outrank rounding to the nearest.
spec fn are_allowed(shot: Shot, layers: [Square]) -> Bool {
  fits(shot.farm, squared_ms(shot, layers)) and every square in layers {
    keeps_clean(square.pass, square.root) and keeps_cap(shot, square.pass, square.root)
  }
}

// Whether these keep the rules with each layer at its nearest root or one lower, or as high as its
// cap needs. With the switch off, none may be below its root rounded down.
spec fn are_a_choice(plan: Plan, layers: [Square]) -> Bool {
  are_for(plan, layers) and are_allowed(plan.shot, layers) and every square in layers {
    square.root >= square.nearest() - 1
      and (square.root <= square.nearest()
        or not keeps_cap(plan.shot, square.pass, square.root - 1))
      and (plan.shot.moves_samples or square.root >= square.planned.isqrt())
  }
}

pub type Squares { pub readonly shot: Shot, pub readonly layers: List<Square> }
  claim @layers.size == @shot.passes.size
  claim are_allowed(@shot, @layers)

// Returns none if no squared settings keep the rules, which only a cap can cause.
pub fn Squares.of(plan: Plan) -> Squares? {
  claim if result is some(given) { given.shot == plan.shot and are_for(plan, given.layers) }
  claim (result is not none) == (at_caps(plan) is some(least) and are_allowed(plan.shot, least))

  // Unless rounding down would break a cap, there are settings, and they're near the roots. So with
  // the switch off, none is lower than rounding down.
  spec may_round_down = every it in plan.counts {
    keeps_cap(plan.shot, it.pass, it.samples.isqrt())
  }

  claim if may_round_down { result is some(given) and are_a_choice(plan, given.layers) }

  // A setting is above the nearest only as far as its cap needs.
  claim if result is some(given) {
    every square in given.layers {
      square.root <= square.nearest() or not keeps_cap(plan.shot, square.pass, square.root - 1)
    }
  }

  // It's below the nearest only if the next would be too many for a clean layer, or wouldn't fit.
  claim if result is some(given) {
    every square in given.layers {
      not can_rise(square, plan.shot.farm.allowance_ms() - squared_ms(plan.shot, given.layers))
    }
  }

  // No choice of settings near the roots leaves less noise, which is the square of the grain.
  claim every other: List<Square> {
    if are_a_choice(plan, other) {
      result is some(given) and noise(given.layers) <= noise(other)
    }
  }

  claim never panics
  claim terminates

  shot = plan.shot
  least = try at_caps(plan)
  allowance_ms = shot.farm.allowance_ms()

  // Rounding down always fits, unless a cap holds some layer up.
  rounded_down = least.map(it => Square { ..it, root: max(it.root, it.planned.isqrt()) })
  proof if may_round_down { fewer_leave_room(counts_of(rounded_down), plan.counts) }
  proof fewer_leave_room(counts_of(least), counts_of(rounded_down))
  prove every other: List<Square> {
    if are_a_choice(plan, other) { shot.frame_ms(counts_of(least)) <= allowance_ms }
  } by {
    if are_a_choice(plan, other) { fewer_leave_room(counts_of(least), counts_of(other)) }
  }

  if shot.frame_ms(counts_of(least)) > allowance_ms { return none }
  stepped = topped_up(
    shot,
    if shot.frame_ms(counts_of(rounded_down)) <= allowance_ms { rounded_down } else { least },
  )

  // Raising a step at a time can miss a cleaner choice, and never lowers one layer for another.
  choice = cleanest_choice(plan, least) else return Squares { shot, layers: stepped }
  Squares {
    shot,
    layers: if noise(choice) < noise(stepped) { topped_up(shot, choice) } else { stepped },
  }
}

// A layer has at most two settings to choose from, so this tries every choice.
fn cleanest_choice(plan: Plan, least: [Square]) -> List<Square>? {
  proved require are_for(plan, least)
  proved require every square in least {
    square.root == least_root(square.pass, plan.shot) and square.root <= most_root(square.pass)
  }

  claim if result is some(best) { are_a_choice(plan, best) }
  claim every other: List<Square> {
    if are_a_choice(plan, other) { result is some(best) and noise(best) <= noise(other) }
  }

  claim never panics
  claim terminates

  shot = plan.shot
  higher =
    least.map(it => Square { ..it, root: max(it.root, min(it.nearest(), most_root(it.pass))) })
  lower = least.map(it => Square {
    ..it,
    root: max(it.root, if shot.moves_samples { it.nearest() - 1 } else { it.planned.isqrt() }),
  })

  choices = mixes(higher, lower)
  prove every other: List<Square> {
    if are_a_choice(plan, other) { is_mix(other, higher, lower) }
  }

  var best: List<Square>? = none
  for at, choice in choices {
    invariant if best is some(layers) { are_a_choice(plan, layers) and noise(layers) >= 0.0 }

    // The best so far is no grainier than any choice that has been tried.
    invariant every tried in choices[..at] {
      if are_a_choice(plan, tried) { best is some(layers) and noise(layers) <= noise(tried) }
    }

    if shot.frame_ms(counts_of(choice)) > shot.farm.allowance_ms() { continue }
    prove are_a_choice(plan, choice)
    proof raising_adds_no_noise(counts_of(choice), counts_of(choice))
    if best is some(layers) and noise(layers) <= noise(choice) { continue }
    best = choice
  }

  best
}

spec fn is_mix(mix: [Square], first: [Square], second: [Square]) -> Bool {
  mix.size == first.size
    and mix.size == second.size
    and every i, square in mix { square == first[i] or square == second[i] }
}

// Every way to take each layer from one list or the other.
fn mixes(first: [Square], second: [Square]) -> List<List<Square>> {
  proved require first.size == second.size
  claim every mix in result { is_mix(mix, first, second) }
  claim every mix: List<Square> {
    if is_mix(mix, first, second) { result.has(mix) }
  }

  claim never panics
  claim terminates

  var found: List<List<Square>> = [[]]
  for i in 0..first.size {
    invariant every mix in found { is_mix(mix, first[..i], second[..i]) }

    found = found.map(mix => mix + [first[i]]) + found.map(mix => mix + [second[i]])
    prove every mix: List<Square> {
      if is_mix(mix, first[..i + 1], second[..i + 1]) { found.has(mix) }
    } by {
      if is_mix(mix, first[..i + 1], second[..i + 1]) {
        prove is_mix(mix[..i], first[..i], second[..i])
      }
    }
  }

  found
}

// Whether the settings were only raised, and none beyond its nearest root.
spec fn are_raised(before: [Square], after: [Square]) -> Bool {
  after.size == before.size and every i, square in after {
    square.pass == before[i].pass
      and square.planned == before[i].planned
      and before[i].root <= square.root <= max(before[i].root, square.nearest())
  }
}

// Spends the time that's left on steps toward the nearest roots.
fn topped_up(shot: Shot, start: [Square]) -> List<Square> {
  proved require start.size == shot.passes.size, are_allowed(shot, start)
  claim are_allowed(shot, result) and are_raised(start, result) and noise(result) <= noise(start)
  claim every square in result {
    not can_rise(square, shot.farm.allowance_ms() - squared_ms(shot, result))
  }

  claim never panics
  claim terminates

  var layers = start.list()
  while best_step(layers, shot.farm.allowance_ms() - shot.frame_ms(counts_of(layers)))
      is some((index, raised)) {
    invariant are_allowed(shot, layers) and are_raised(start, layers)
    decreases layers.sum(it => max_root - it.root)

    // Each step raises one setting, so the loop ends.
    spec before = layers
    layers[index] = raised
    prove layers.sum(it => max_root - it.root) == before.sum(it => max_root - it.root) - 1
  }

  proof raising_adds_no_noise(counts_of(start), counts_of(layers))
  layers
}

// Each layer at the lowest setting that keeps its cap. It's none if a layer can't have that.
fn at_caps(plan: Plan) -> List<Square>? {
  claim (result is not none)
    == every it in plan.counts { least_root(it.pass, plan.shot) <= most_root(it.pass) }
  claim if result is some(layers) {
    are_for(plan, layers) and every square in layers {
      square.root == least_root(square.pass, plan.shot) and square.root <= most_root(square.pass)
    }
  }

  claim terminates

  var layers = List<Square>()
  for count in plan.counts {
    root = least_root(count.pass, plan.shot)
    if root > most_root(count.pass) { return none }
    layers.push(Square { pass: count.pass, planned: count.samples, root })
  }

  layers
}

spec fn can_rise(square: Square, spare_ms: Int) -> Bool {
  square.root < square.nearest()
    and keeps_clean(square.pass, square.root + 1)
    and Square { ..square, root: square.root + 1 }.count().ms() - square.count().ms() <= spare_ms
}

// The step toward a nearest root at which a second of rendering removes the most noise.
fn best_step(layers: [Square], spare_ms: Int) -> (Size, Square)? {
  claim if result is some((index, raised)) {
    index < layers.size
      and can_rise(layers[index], spare_ms)
      and raised == Square { ..layers[index], root: layers[index].root + 1 }
  }

  claim if result is none {
    every square in layers { not can_rise(square, spare_ms) }
  }

  claim terminates

  var best: (Size, Square)? = none, best_worth = 0.0
  for index, square in layers {
    if square.root >= min(square.nearest(), most_root(square.pass)) { continue }
    raised = Square { ..square, root: square.root + 1 }
    cost_ms = raised.count().ms() - square.count().ms()
    if cost_ms > spare_ms { continue }

    // The times are rounded, so a step may cost nothing.
    worth = (square.count().noise() - raised.count().noise()) / F64(max(cost_ms, 1))
    if best is none or worth > best_worth { (best, best_worth) = ((index, raised), worth) }
  }

  best
}

pub fn Squares.grain(self) -> F64 { noise(@layers).sqrt() }

pub fn Squares.farm_ms(self) -> Int {
  claim result == @shot.farm_ms(counts_of(@layers))

  @shot.farm_ms(counts_of(@layers))
}

pub fn Squares.finish(self) -> Moment {
  claim result == @shot.finish(counts_of(@layers))

  @shot.finish(counts_of(@layers))
}

fn noise(layers: [Square]) -> F64 { frame_noise(counts_of(layers)) }

// There are settings whenever any would keep the rules.
pub proof fn refuses_only_if_it_must(plan: Plan, other: [Square]) {
  require are_for(plan, other), are_allowed(plan.shot, other)
  claim Squares.of(plan) is not none

  least = at_caps(plan) else return
  fewer_leave_room(counts_of(least), counts_of(other))
}

// If the nearest roots keep the rules, they're the settings.
pub proof fn gives_the_nearest_if_it_may(plan: Plan, nearest: [Square]) {
  require are_for(plan, nearest), are_allowed(plan.shot, nearest)
  require every square in nearest { square.root == square.nearest() }
  claim Squares.of(plan) is some(given) and every i, square in given.layers { square == nearest[i] }

  refuses_only_if_it_must(plan, nearest)
  given = Squares.of(plan) else return
  fewer_leave_room(counts_of(given.layers), counts_of(nearest))
}
