// Turns a plan into settings for a renderer that squares them. Each is the nearest square root of
// its count, unless that would break one of the brief's rules or a cap.
import ./pass { Pass, Samples, max_samples }
import ./plan { Plan, Shot }

// The next square is more than `max_samples`.
pub type Root = Int where 1 <= it <= 316

// A layer's count in the plan, and the setting that's given for it.
pub data Square { pass: Pass, planned: Samples, root: Root }

pub fn Square.samples(self) -> Samples { @root * @root }
fn Square.ms(self) -> Int { @pass.ms_at(@samples()) }
fn Square.noise(self) -> F64 { @pass.noise_at(@samples()) }

// A count is never halfway, since the square of a half isn't whole.
pub fn Square.nearest(self) -> Root {
  below = @planned.isqrt()
  if @planned > below * below + below { below + 1 } else { below }
}

// The lowest setting that keeps the layer's cap. It may be more than the layer can have.
pub fn least_root(pass: Pass, shot: Shot) -> Int {
  if not shot.moves_samples { return 1 }
  fewest = pass.samples_for_cap() else panic("a shot with a plan can keep its caps")
  (fewest - 1).isqrt() + 1
}

pub fn most_root(pass: Pass) -> Root {
  (if pass.grain == :clean { pass.test_samples } else { max_samples }).isqrt()
}

pub type Squares { pub readonly shot: Shot, pub readonly layers: List<Square> }

// Returns none if no squared settings keep the rules, which only a cap can cause.
pub fn Squares.of(plan: Plan) -> Squares? {
  shot = plan.shot
  least = try at_caps(plan)
  allowance_ms = shot.farm.allowance_ms()
  if frame_ms(shot, least) > allowance_ms { return none }

  // Rounding down always fits, unless a cap holds some layer up.
  rounded_down = least.map(it => Square { ..it, root: max(it.root, it.planned.isqrt()) })
  var layers = if frame_ms(shot, rounded_down) <= allowance_ms { rounded_down } else { least }
  while best_step(layers, allowance_ms - frame_ms(shot, layers)) is some((index, raised)) {
    layers[index] = raised
  }

  Squares { shot, layers }
}

// Each layer at the lowest setting that keeps its cap. It's none if a layer can't have that.
fn at_caps(plan: Plan) -> List<Square>? {
  var layers = List<Square>()
  for setting in plan.settings {
    root = least_root(setting.pass, plan.shot)
    if root > most_root(setting.pass) { return none }
    layers.push(Square { pass: setting.pass, planned: setting.samples, root })
  }

  layers
}

// The step toward a nearest root at which a second of rendering removes the most noise.
fn best_step(layers: [Square], spare_ms: Int) -> (Size, Square)? {
  var best: (Size, Square)? = none, best_worth = 0.0
  for index, square in layers {
    if square.root >= min(square.nearest(), most_root(square.pass)) { continue }
    raised = Square { ..square, root: square.root + 1 }
    cost_ms = raised.ms() - square.ms()
    if cost_ms > spare_ms { continue }

    // The times are rounded, so a step may cost nothing.
    worth = (square.noise() - raised.noise()) / F64(max(cost_ms, 1))
    if best is none or worth > best_worth { (best, best_worth) = ((index, raised), worth) }
  }

  best
}

fn frame_ms(shot: Shot, layers: [Square]) -> Int { shot.setup_ms + layers.sum(it => it.ms()) }

// The time of all the frames added together.
pub fn Squares.farm_ms(self) -> Int { @shot.farm.frames * frame_ms(@shot, @layers) }

// When the busiest machine is done.
pub fn Squares.finish(self) -> Moment {
  @shot.farm.start + Duration.from_ms(@shot.farm.rounds() * frame_ms(@shot, @layers))
}

pub fn Squares.grain(self) -> F64 { @layers.sum(it => it.noise()).sqrt() }
