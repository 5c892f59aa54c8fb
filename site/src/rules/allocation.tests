import ./layers { Grain, Reach }
import ./pass { Pass }

fn one_sample(
  grain: Grain,
  sample_ms: Int,
  reach: Reach = :all_over,
  most: Samples = 9999,
) -> Count {
  pass = Pass { layer: :fog, grain, reach, test_samples: 1, test_ms: sample_ms }
  Count { pass, samples: 1, most }
}

fn samples_after(take counts: List<Count>, extra_ms: Size) -> List<Int> {
  spend(edit counts, extra_ms)
  counts.map(it => it.samples)
}

test "twice the grain earns twice the samples" {
  expect samples_after([one_sample(:heavy, 1000), one_sample(:medium, 1000)], 28_000) == [20, 10]
}

test "samples that cost four times as much are bought half as often" {
  expect samples_after([one_sample(:medium, 4000), one_sample(:medium, 1000)], 55_000) == [10, 20]
}

test "a layer that lights a quarter of the frame gets half the samples" {
  expect samples_after(
    [one_sample(:medium, 1000, reach: :quarter), one_sample(:medium, 1000)],
    28_000,
  ) == [10, 20]
}

test "time that one layer can't use goes to another" {
  expect samples_after([one_sample(:severe, 1000, most: 3), one_sample(:trace, 1000)], 10_000)
    == [3, 9]
}

test "large counts keep the best proportions, to a hundredth" {
  [heavy, medium] = samples_after([one_sample(:heavy, 10), one_sample(:medium, 10)], 89_980)
    else panic("two layers")
  expect heavy + medium == 9000 and 5940 <= heavy <= 6060
}

type SampleMs = Int where 1 <= it <= 9
type ExtraMs = Int where 0 <= it <= 150
data Drawn { grain: Grain, reach: Reach, sample_ms: SampleMs }

// Whole samples can't always fill the time, so the match is with plans that leave out the price of
// the dearest one.
test "trying every plan finds none that's both cheaper and cleaner" (
  a: Drawn,
  b: Drawn,
  c: Drawn,
  extra_ms: ExtraMs,
) {
  var counts = [a, b, c].map(it => one_sample(it.grain, it.sample_ms, reach: it.reach, most: 20))
  spend(edit counts, extra_ms)
  noise = counts.sum(it => it.noise())
  limit_ms = extra_ms - max(a.sample_ms, max(b.sample_ms, c.sample_ms))
  for i in 0..20 {
    for j in 0..20 {
      left_ms = limit_ms - i * a.sample_ms - j * b.sample_ms
      if left_ms < 0 { break }
      k = min(left_ms / c.sample_ms, 19)
      expect noise <= plain_noise(a, i + 1) + plain_noise(b, j + 1) + plain_noise(c, k + 1) + 1e-9
    }
  }
}

fn plain_noise(drawn: Drawn, samples: Int) -> F64 {
  F64(drawn.grain.percent.pow(2) * drawn.reach.percent) / F64(100 * samples)
}
