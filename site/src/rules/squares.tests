import random
import ./farm { Farm }
import ./helpers { counts, now, one_frame_of, plan_of, tested }
import ./layers { Cap, Grain, Layer, Reach }

fn roots(shot: Shot) -> List<Int> {
  squares = Squares.of(plan_of(shot)) else return []
  squares.layers.map(it => it.root)
}

fn plain_nearest(count: Int) -> Int { F64(count).sqrt().round().to_int() else panic("it's small") }

test "every count has its nearest root" {
  for count in 1..=max_samples {
    expect Square { pass: tested(:fog, :heavy, 4), planned: count, root: 1 }.nearest()
      == plain_nearest(count)
  }
}

// The fog stops at 32 samples, and its nearest setting takes 36.
test "a setting is rounded up only if the hours, the deadline and the reserve allow it" {
  fog = [tested(:fog, :trace, 8)]
  expect counts(one_frame_of(fog, 35_000)) == [32]
  expect roots(one_frame_of(fog, 36_000)) == [6] and roots(one_frame_of(fog, 35_000)) == [5]
  for (reserve, budget_ms, window, root) in [
    (0, 99_000, 36s, 6),
    (0, 99_000, 35s, 5),
    (50, 72_000, 72s, 6),
    (50, 71_999, 72s, 5),
    (50, 72_000, 71s, 5),
  ] {
    var shot = one_frame_of(fog, 1000)
    shot.farm = Farm { ..shot.farm, reserve, budget_ms, deadline: now + window }
    expect roots(shot) == [root]
  }
}

test "if there's time to round up only one layer, it's the one that helps more" {
  dim = Pass { ..tested(:glass, :trace, 8), reach: :tenth }
  bright = tested(:fog, :trace, 8)
  expect counts(one_frame_of([dim, bright], 71_000)) == [32, 32]
  expect roots(one_frame_of([dim, bright], 71_000)) == [5, 6]
  expect roots(one_frame_of([bright, dim], 71_000)) == [6, 5]
  expect roots(one_frame_of([dim, bright], 72_000)) == [6, 6]
}

test "a clean layer isn't rounded up past its test" {
  expect roots(one_frame_of([tested(:direct, :clean, 80)], 999_000)) == [8]
  expect roots(one_frame_of([tested(:direct, :clean, 81)], 999_000)) == [9]
}

// Mild needs 29 samples, which is nearest to a setting of 5.
test "a layer is rounded up to keep its cap, even if another has to pay for it" {
  passes = [Pass { ..tested(:skin, :heavy, 4, cap: :mild), reach: :tenth }, tested(:fog, :heavy, 4)]
  expect counts(one_frame_of(passes, 45_000, moves_samples: true)) == [29, 16]
  expect roots(one_frame_of(passes, 45_000, moves_samples: true)) == [6, 3]
  expect roots(one_frame_of(passes, 37_000, moves_samples: true)) == [6, 1]
  expect roots(one_frame_of(passes, 36_000, moves_samples: true)).is_empty()
}

fn beside_skin(fog: Grain, cap: Cap, seconds: Int) -> Shot {
  passes = [tested(:bounce, :faint, 4), tested(:skin, :heavy, 4, cap: cap), tested(:fog, fog, 4)]
  one_frame_of(passes, 1000 * seconds, moves_samples: true)
}

// The only choice that fits is 1, 6 and 3, whose noise is 30.2, where these have 27.1.
test "stepping up can pay for a cap more cleanly than any choice near the roots" {
  shot = beside_skin(:medium, :mild, 48)
  expect counts(shot) == [6, 29, 13] and roots(shot) == [2, 6, 2]
}

// Stepping up gives 2, 3 and 2, whose noise is 36.4, where these have 36.
test "a choice near the roots can be cleaner than stepping up" {
  shot = beside_skin(:faint, :uncapped, 21)
  expect counts(shot) == [4, 14, 3] and roots(shot) == [1, 4, 2]
}

// The first of the cleanest choices is 1, 3 and 2.
test "if the two searches tie, the settings are those from stepping up" {
  shot = beside_skin(:faint, :uncapped, 16)
  expect counts(shot) == [3, 10, 3] and roots(shot) == [2, 3, 1]
}

test "there are no settings if a cap needs a square that its layer can't have" {
  for pass in [tested(:direct, :clean, 50), tested(:fog, :heavy, 99_857)] {
    shot = one_frame_of([Pass { ..pass, cap: :as_tested }], 999_999_000, moves_samples: true)
    expect roots(shot).is_empty() and roots(shot.switched()).size == 1
  }
}

test "settings that square to the plan's counts have the plan's figures" {
  var shot = one_frame_of([tested(:direct, :clean, 9), tested(:fog, :heavy, 4)], 999_999_000)
  shot.setup_ms = 1234
  shot.passes[1] = Pass { ..shot.passes[1], reach: :quarter, test_ms: 4321 }
  shot.farm = Farm { ..shot.farm, frames: 10, machines: 3 }
  plan = plan_of(shot)
  squares = Squares.of(plan) else panic("it has no caps")
  expect squares.layers.map(it => it.samples()) == counts(shot)
  expect (squares.grain(), squares.farm_ms(), squares.finish())
    == (plan.grain(), plan.farm_ms(), plan.finish())
}

// The README's rules for a shot of one frame, in sums of their own.
fn is_allowed(shot: Shot, settings: [Int]) -> Bool {
  var total_ms = 0
  for i, pass in shot.passes {
    samples = settings[i] * settings[i]
    total_ms += (pass.test_ms * samples).ceil_div(pass.test_samples)
    if samples > pass.test_samples and pass.grain == :clean { return false }
    if samples < pass.test_samples and pass.cap == :as_tested { return false }
    if pass.cap.halves is some(halves) and pass.grain_at(samples) > 0.5 * F64(halves) + 1e-9 {
      return false
    }
  }

  total_ms <= shot.farm.budget_ms
}

// Three layers with few samples. The switch is on if any has a cap.
fn drawn_shot(seed: Int) -> Shot {
  var rng = random.new(seed), passes = List<Pass>()
  for layer in Layer.all[..3] {
    test_samples = 1 + rng.below(12)
    passes.push(Pass {
      layer,
      grain: Grain.all[rng.below(5)],
      reach: Reach.all[rng.below(Reach.all.size)],
      test_samples,
      test_ms: 1000 * test_samples + rng.below(3000),
      cap: if rng.below(3) == 0 { Cap.all[rng.below(6)] } else { :uncapped },
    })
  }

  has_caps = passes.any(it => it.cap != :uncapped)
  one_frame_of(passes, 1000 * (3 + rng.below(78)), moves_samples: has_caps)
}

// No drawn shot has time for a setting of 9.
test "the settings are the nearest if those are allowed, and there are none only if none are" {
  set_time_limit(120s)
  every_choice = List.filled_by(512, i => [1 + i % 8, 1 + i / 8 % 8, 1 + i / 64])
  var nearest_shots = 0, other_shots = 0, refused_shots = 0
  for seed in 0..2000 {
    shot = drawn_shot(seed)
    if Plan.of(shot) is none { continue }
    (given, nearest) = (roots(shot), counts(shot).map(plain_nearest))
    if is_allowed(shot, nearest) {
      expect given == nearest
      nearest_shots += 1
    } else if every_choice.any(it => is_allowed(shot, it)) {
      expect is_allowed(shot, given)

      // No setting could be a step closer to its nearest.
      for i, root in given {
        var closer = copy given
        closer[i] += (nearest[i] - root).clamp(-1, 1)
        expect closer == given or not is_allowed(shot, closer)
      }

      other_shots += 1
    } else {
      expect given.is_empty()
      refused_shots += 1
    }
  }

  expect nearest_shots > 50 and other_shots > 50 and refused_shots > 50
}

// The frame's grain, by the README's sums.
fn plain_grain(shot: Shot, settings: [Int]) -> F64 {
  var squared = 0.0
  for i, pass in shot.passes {
    squared += pass.grain_at(settings[i] * settings[i]).powi(2) * F64(pass.reach.percent) / 100.0
  }

  squared.sqrt()
}

// Whether a layer is at its nearest root or one lower, or no higher than its cap needs.
fn is_near(shot: Shot, settings: [Int], i: Int, count: Int) -> Bool {
  if not shot.moves_samples and (settings[i] + 1).pow(2) <= count { return false }
  if settings[i] <= plain_nearest(count) { return settings[i] >= plain_nearest(count) - 1 }
  var lower = settings.list()
  lower[i] -= 1
  not is_allowed(shot, lower)
}

test "no choice of settings near the roots is cleaner, with the switch on or off" {
  set_time_limit(120s)
  every_choice = List.filled_by(512, i => [1 + i % 8, 1 + i / 8 % 8, 1 + i / 64])
  var compared = 0, lowered = 0
  for seed in 0..2000 {
    var shot = drawn_shot(seed)
    shot.moves_samples = shot.moves_samples or seed % 2 == 0
    if Plan.of(shot) is none { continue }
    (given, planned_counts) = (roots(shot), counts(shot))
    for other in every_choice {
      if is_allowed(shot, other)
          and [0, 1, 2].all(i => is_near(shot, other, i, planned_counts[i])) {
        expect plain_grain(shot, given) <= plain_grain(shot, other) + 1e-9
        compared += 1
      }
    }

    for i, root in given {
      if (root + 1).pow(2) > planned_counts[i] { continue }
      expect shot.moves_samples
      lowered += 1
    }
  }

  expect compared > 2000 and lowered > 50
}
