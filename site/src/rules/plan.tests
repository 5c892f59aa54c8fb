import random
import ./helpers { counts, now, one_frame_of, plan_of, tested }
import ./layers { Cap, Grain, Layer, Reach }
import ./pass { hour_ms, max_samples, max_test_ms }

// The test frame takes 50 s. With 100 frames, each farm hour gives a frame 36 s.
fn shot_with(hours: Int, machines: Int = 10, window: Duration = 1000h, reserve: Int = 0) -> Shot {
  Shot {
    passes: [
      tested(:direct, :clean, 10, 20), tested(:bounce, :medium, 10, 10),
      tested(:fog, :heavy, 10, 10),
    ],
    setup_ms: 10_000,
    farm: Farm {
      frames: 100,
      machines,
      budget_ms: hours * hour_ms,
      reserve,
      start: now,
      deadline: now + window,
    },
  }
}

test "the hours go to the grainy layers, and not to the clean one" {
  plan = plan_of(shot_with(5))
  expect counts(plan.shot) == [10, 50, 100]
  expect plan.farm_ms() == 5 * hour_ms
  expect plan.finish() == now + 30m
  expect plan.shot.grain().is_near(8.944, 0.001) and plan.grain().is_near(3.098, 0.001)
  expect plan.shot.farm.limit() == :hours
}

test "the reserve is left unspent" {
  expect counts(shot_with(10, reserve: 50)) == [10, 50, 100]
  expect counts(shot_with(999, window: 1h, reserve: 50)) == [10, 50, 100]
}

test "a deadline limits the plan, however many hours there are" {
  shot = shot_with(999, window: 30m)
  expect counts(shot) == [10, 50, 100]
  expect shot.farm.limit() == :deadline
}

test "a last round that leaves machines idle takes as long as any other" {
  expect plan_of(shot_with(5, machines: 99)).finish() == now + 6m
  expect plan_of(shot_with(5, machines: 5000)).finish() == now + 3m
}

test "hours aren't spent on grain that can't be seen" {
  plan = plan_of(shot_with(5000))
  expect counts(plan.shot) == [10, 640, 2560]
  expect plan.is_saturated() and plan.farm_ms() < 90 * hour_ms
}

test "if the test's settings don't fit, the clean layer is cut first" {
  expect counts(shot_with(1)) == [3, 10, 10]
}

// Losing ten of the bounce light's samples leaves 12.4% of grain, and one of the fog's 17.2%.
test "a frame that's a tenth of a second over doesn't lose half of its fog's samples" {
  passes = [tested(:bounce, :mild, 100, 1), tested(:fog, :severe, 2, 60)]
  expect counts(one_frame_of(passes, 60_900)) == [90, 2]
}

// With 4 fog samples the frame has 12.0% of grain, and with 5 it has 10.8%.
test "a few cheap samples don't use up the time for a dear one that helps far more" {
  passes = [tested(:bounce, :faint, 8, 4), tested(:fog, :severe, 4, 240)]
  expect counts(one_frame_of(passes, 305_000)) == [10, 5]
}

// The frame has 205 s for samples of a second each.
fn lopsided(direct: Cap = :uncapped, fog: Cap = :uncapped, frame_ms: Int = 205_000) -> Shot {
  passes = [
    tested(:direct, :clean, 100, cap: direct),
    tested(:bounce, :faint, 100),
    tested(:fog, :heavy, 4, cap: fog),
  ]

  one_frame_of(passes, frame_ms, moves_samples: true)
}

test "with the switch on, a clean layer pays for the fog, whether or not the test's settings fit" {
  expect counts(lopsided()) == [25, 100, 80]
  expect counts(lopsided(frame_ms: 164_000)) == [20, 80, 64]
}

test "caps come first, but only with the switch on" {
  expect counts(lopsided(direct: :invisible)) == [50, 86, 69]
  expect counts(lopsided(fog: :trace, frame_ms: 258_000)) == [1, 1, 256]
  expect Plan.of(lopsided(fog: :trace, frame_ms: 257_999)) is none
  expect counts(lopsided(fog: :trace).switched()) == [100, 100, 5]
}

// Working up from one sample each gives 2, 8 and 24, which leave 1.32% where these leave 1.31%.
test "with the switch on, the counts that it gives when it's off are kept if they're cleaner" {
  passes = [
    tested(:direct, :clean, 2, 18), tested(:bounce, :trace, 2, 2), tested(:fog, :mild, 4, 28),
  ]
  shot = one_frame_of(passes, 200_000)
  expect counts(shot) == [2, 7, 25] and counts(shot.switched()) == [2, 7, 25]
}

test "there's no plan if one sample each is too slow, or the deadline has passed" {
  expect Plan.of(shot_with(5, window: 140s)) is not none
  expect Plan.of(shot_with(5, window: 139s)) is none
  expect Plan.of(shot_with(5, window: 0s)) is none
  expect Plan.of(shot_with(5, window: -1h)) is none
}

test "what a farm says that it needs is just enough" (given: Farm, frame_ms: u16) {
  if frame_ms == 0 { return }
  budget_ms = Int(given.budget_needed_ms(frame_ms))
  window = Duration.from_ms(Int(given.window_needed_ms(frame_ms)))
  enough = Farm { ..given, budget_ms, start: now, deadline: now + window }
  expect enough.allowance_ms() == frame_ms
  expect Farm { ..enough, deadline: enough.deadline - 1ms }.allowance_ms() < frame_ms
  if budget_ms > 1 {
    expect Farm { ..enough, budget_ms: budget_ms - 1 }.allowance_ms() < frame_ms
  }
}

test "the largest shot is planned without overflow" {
  slowest = Pass {
    layer: :fog,
    grain: :severe,
    reach: :all_over,
    test_samples: 1,
    test_ms: max_test_ms,
  }

  var shot = shot_with(farm.max_farm_hours, window: 60_000_000h)
  shot.farm.frames = 1
  shot.passes = Layer.all.map(layer => Pass { ..slowest, layer, test_samples: max_samples / 100 })
  expect counts(shot) == List.filled(6, max_samples)
  shot.farm.frames = farm.max_frames
  shot.passes = Layer.all.map(layer => Pass { ..slowest, layer })
  expect Plan.of(shot) is none
  expect shot.farm.budget_needed_ms(shot.least_ms()) > shot.farm.budget_ms
}

test "dealing the frames out to the machines finishes when the plan says" (
  frames: u8,
  machines: u8,
) {
  if frames == 0 or machines == 0 { return }
  var shot = shot_with(20, machines: machines)
  shot.farm.frames = frames
  plan = plan_of(shot)
  var busy_until = List.filled(machines, now)
  for frame in 0..Int(frames) {
    busy_until[frame % machines] += Duration.from_ms(plan.frame_ms())
  }

  expect busy_until.max() == plan.finish()
}

test "part of a millisecond isn't counted as time to render in" {
  var shot = shot_with(5, window: 140s)
  shot.farm.start += 1us
  expect Plan.of(shot) is none
}

type FewSamples = Int where 1 <= it <= 12
type SampleMs = Int where 1 <= it <= 9
type FrameMs = Int where 27 <= it <= 250
data Drawn { grain: Grain, reach: Reach, test_samples: FewSamples, sample_ms: SampleMs, cap: Cap }

// The README's model of noise. A clean layer has none until it's cut.
fn plain_variance(drawn: Drawn, samples: Int) -> F64 {
  scale = F64(drawn.test_samples) / F64(samples)
  percent = F64(drawn.grain.percent)
  if drawn.grain == :clean { 0.25 * (scale - 1.0) } else { percent * percent * scale }
}

fn plain_noise(drawn: Drawn, samples: Int) -> F64 {
  plain_variance(drawn, samples) * F64(drawn.reach.percent) / 100.0
}

fn plainly_keeps_cap(drawn: Drawn, samples: Int) -> Bool {
  percent = match drawn.cap {
    :uncapped => return true
    :as_tested => return samples >= drawn.test_samples
    :invisible => 0.5
    else => F64(Grain.from_name(drawn.cap.name)?.percent else panic("it's a swatch"))
  }

  plain_variance(drawn, samples).sqrt() <= percent + 1e-9
}

// The counts that the rules allow a layer.
fn allowed(drawn: Drawn, is_cut: Bool, moves: Bool) -> (Int, Int) {
  most = drawn.test_samples * max((2 * drawn.grain.percent).pow(2), 1)
  if not moves {
    return if is_cut { (1, drawn.test_samples) } else { (drawn.test_samples, most) }
  }

  var least = 1
  while not plainly_keeps_cap(drawn, least) { least += 1 }
  (least, most)
}

fn drawn_plan(layers: [Drawn; 3], frame_ms: Int, moves: Bool) -> Plan? {
  passes = List.filled_by(3, i => Pass {
    layer: Layer.all[i],
    grain: layers[i].grain,
    reach: layers[i].reach,
    test_samples: layers[i].test_samples,
    test_ms: layers[i].test_samples * layers[i].sample_ms,
    cap: layers[i].cap,
  })

  Plan.of(one_frame_of(passes, frame_ms, moves_samples: moves))
}

// It's none only if the caps leave no plan to be found.
fn noise_of(layers: [Drawn; 3], frame_ms: Int, moves: Bool) -> F64? {
  plan = drawn_plan(layers, frame_ms, moves) else {
    expect moves and least_noise(layers, frame_ms, moves) is none
    return none
  }

  for i, count in plan.counts {
    expect not moves or plainly_keeps_cap(layers[i], count.samples)
  }

  noise = List.filled_by(3, i => plain_noise(layers[i], plan.counts[i].samples)).sum()
  expect plan.grain().is_near(noise.sqrt(), 1e-9)
  noise
}

// Tries every plan that the rules allow, and that leaves `unspent_ms`. It's none if there are none.
fn least_noise(layers: [Drawn; 3], frame_ms: Int, moves: Bool, unspent_ms: Int = 0) -> F64? {
  [a, b, c] = layers
  is_cut = layers.sum(it => it.test_samples * it.sample_ms) > frame_ms
  [(least_a, most_a), (least_b, most_b), (least_c, most_c)] = [
    allowed(a, is_cut, moves),
    allowed(b, is_cut, moves),
    allowed(c, is_cut, moves),
  ]
  limit_ms = frame_ms - unspent_ms
  var least: F64? = none
  for i in least_a..=min(most_a, limit_ms) {
    for j in least_b..=most_b {
      k = min((limit_ms - i * a.sample_ms - j * b.sample_ms) / c.sample_ms, most_c)
      if k < least_c { break }
      noise = plain_noise(a, i) + plain_noise(b, j) + plain_noise(c, k)
      least = min(least else noise, noise)
    }
  }

  least
}

// allocation.tests has this search too, but only for raising layers that were tested at one sample.
test "raised, cut or moved, no other plan is both cleaner and cheaper by the dearest sample" (
  layers: [Drawn; 3],
  frame_ms: FrameMs,
) {
  moves = each(false, true)
  noise = noise_of(layers, frame_ms, moves) else return
  [a, b, c] = layers
  dearest_ms = max(a.sample_ms, max(b.sample_ms, c.sample_ms))
  least = least_noise(layers, frame_ms, moves, unspent_ms: dearest_ms) else return
  expect noise <= least + 1e-9
}

// No count can reach 200 in this time, so samples are added one by one.
type ShortFrameMs = Int where 11 <= it <= 199

test "if only one layer's samples are dear, the plan is the very best" (
  dear: Drawn,
  b: Drawn,
  c: Drawn,
  frame_ms: ShortFrameMs,
) {
  layers = [Drawn { ..b, sample_ms: 1 }, dear, Drawn { ..c, sample_ms: 1 }]
  moves = each(false, true)
  noise = noise_of(layers, frame_ms, moves) else return
  expect least_noise(layers, frame_ms, moves) is some(least) and noise <= least + 1e-9
}

// One sample matters most where there are few. No bound is proved, so this fixes its seed.
test "on shots with few samples, the plan's grain is within a twentieth of the best" {
  (moves, has_caps) = each((false, false), (true, false), (true, true))
  var rng = random.new(1), caps = random.new(2), plans = 0
  for _ in 0..2000 {
    [a, b, c] = List.filled_by(3, _ => Drawn {
      grain: Grain.all[rng.below(Grain.all.size)],
      reach: Reach.all[rng.below(Reach.all.size)],
      test_samples: 1 + rng.below(4),
      sample_ms: 1 + rng.below(9),
      cap: if has_caps and caps.below(2) == 0 {
        Cap.all[caps.below(Cap.all.size)]
      } else {
        :uncapped
      },
    }) else panic("there are three")

    frame_ms = a.sample_ms + b.sample_ms + c.sample_ms + rng.below(60)
    noise = noise_of([a, b, c], frame_ms, moves) else continue
    expect least_noise([a, b, c], frame_ms, moves) is some(least)
      and noise.sqrt() <= 1.05 * least.sqrt()
    plans += 1
  }

  expect if has_caps { plans > 500 } else { plans == 2000 }
}

test "turning the switch on never adds grain, if the plan with it off keeps every cap" (
  layers: [Drawn; 3],
  frame_ms: FrameMs,
) {
  off = drawn_plan(layers, frame_ms, false) else panic("one sample each fits")
  var kept = copy layers
  for i, count in off.counts {
    if not plainly_keeps_cap(layers[i], count.samples) { kept[i].cap = :uncapped }
  }

  expect drawn_plan(kept, frame_ms, true) is some(on) and on.grain() <= off.grain()
}
