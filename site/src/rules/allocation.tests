import ./layers { Grain, Reach }

fn setting(
  grain: Grain,
  sample_ms: Int,
  reach: Reach = :all_over,
  most: Samples = 9999,
) -> Setting {
  pass = Pass { layer: :fog, grain, reach, test_samples: 1, test_ms: sample_ms }
  Setting { pass, samples: 1, most }
}

fn counts(take settings: List<Setting>, extra_ms: Size) -> List<Int> {
  spend(edit settings, extra_ms)
  settings.map(it => it.samples)
}

test "twice the grain earns twice the samples" {
  expect counts([setting(:heavy, 1000), setting(:medium, 1000)], 28_000) == [20, 10]
}

test "samples that cost four times as much are bought half as often" {
  expect counts([setting(:medium, 4000), setting(:medium, 1000)], 55_000) == [10, 20]
}

test "a layer that lights a quarter of the frame gets half the samples" {
  expect counts([setting(:medium, 1000, reach: :quarter), setting(:medium, 1000)], 28_000)
    == [10, 20]
}

test "time that one layer can't use goes to another" {
  expect counts([setting(:severe, 1000, most: 3), setting(:trace, 1000)], 10_000) == [3, 9]
}

test "large counts keep the best proportions, to a hundredth" {
  [heavy, medium] =
    counts([setting(:heavy, 10), setting(:medium, 10)], 89_980) else panic("two layers")
  expect heavy + medium == 9000 and 5940 <= heavy <= 6060
}

type SampleMs = Int where 1 <= it <= 9
type ExtraMs = Int where 0 <= it <= 150
data Drawn { grain: Grain, reach: Reach, sample_ms: SampleMs }

// Whole samples can't always fill the time, so the match is with plans that leave out the price of
// the dearest one.
test "trying every plan finds none that's both cheaper and cleaner" (
  a: Drawn,
  b: Drawn,
  c: Drawn,
  extra_ms: ExtraMs,
) {
  var settings = [a, b, c].map(it => setting(it.grain, it.sample_ms, reach: it.reach, most: 20))
  spend(edit settings, extra_ms)
  noise = settings.sum(it => it.noise())
  limit_ms = extra_ms - max(a.sample_ms, max(b.sample_ms, c.sample_ms))
  for i in 0..20 {
    for j in 0..20 {
      left_ms = limit_ms - i * a.sample_ms - j * b.sample_ms
      if left_ms < 0 { break }
      k = min(left_ms / c.sample_ms, 19)
      expect noise <= plain_noise(a, i + 1) + plain_noise(b, j + 1) + plain_noise(c, k + 1) + 1e-9
    }
  }
}

fn plain_noise(drawn: Drawn, samples: Int) -> F64 {
  F64(drawn.grain.percent.pow(2) * drawn.reach.percent) / F64(100 * samples)
}
