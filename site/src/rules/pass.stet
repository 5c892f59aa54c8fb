// One layer of the test frame, and what other sample counts would do to its time and its grain.
import ./layers { Cap, Grain, Layer, Reach }

pub const max_samples = 100_000
pub const hour_ms = 3_600_000
pub const max_test_ms = 1000 * hour_ms

// Grain of half a percent, which is about one step of an 8-bit screen, can't be seen.
pub const invisible_percent = 0.5

pub type Samples = Int where 1 <= it <= max_samples
pub type TestMs = Int where 1 <= it <= max_test_ms

pub data Pass {
  layer: Layer,
  grain: Grain,
  reach: Reach,
  test_samples: Samples,
  test_ms: TestMs,
  cap: Cap = :uncapped,
}

// Time grows in step with samples. It's rounded up, so an estimate never flatters a plan.
pub fn Pass.ms_at(self, samples: Samples) -> Int {
  claim (result - 1) * @test_samples < @test_ms * samples <= result * @test_samples
  claim 1 <= result <= max_test_ms * max_samples

  (@test_ms * samples).ceil_div(@test_samples)
}

// Whether the grain that was reported is still over half a percent at this count. It's then
// percent × √(test_samples / samples), and this is that comparison squared, in whole numbers.
pub spec fn Pass.is_grainy_at(self, samples: Int) -> Bool {
  4 * @grain.percent * @grain.percent * @test_samples > samples
}

// The count at which the grain can no longer be seen, so that more samples wouldn't help.
pub fn Pass.enough_samples(self) -> Samples {
  claim result >= @test_samples
  claim if @grain == :clean { result == @test_samples }

  // It's neither too low, which would leave grain, nor too high, which would waste hours.
  claim result == max_samples or not @is_grainy_at(result)
  claim every fewer in @test_samples..result { @is_grainy_at(fewer) }

  if @grain == :clean { return @test_samples }

  // The grain has to shrink by this factor to reach half a percent, which takes its square.
  factor = 2 * @grain.percent
  min(@test_samples * factor * factor, max_samples)
}

// Whether the layer has no more grain than its cap at this count. This compares the squares of the
// two, in whole numbers. The grain is as in `variance_at`.
pub spec fn Pass.keeps_cap_at(self, samples: Int) -> Bool {
  if @cap == :as_tested { return samples >= @test_samples }
  halves = @cap.halves else return true
  if @grain == :clean { return @test_samples - samples <= halves * halves * samples }
  4 * @grain.percent * @grain.percent * @test_samples <= halves * halves * samples
}

// The fewest samples that keep the cap. It's none if that's more than a layer may have.
pub fn Pass.samples_for_cap(self) -> Samples? {
  claim every samples: Samples {
    @keeps_cap_at(samples) == (result is some(fewest) and samples >= fewest)
  }

  // So a cap never gives a clean layer more samples, or goes on after the grain has gone.
  claim if result is some(fewest) { fewest <= @enough_samples() }

  if @cap == :as_tested { return @test_samples }
  halves = @cap.halves else return 1
  if @grain == :clean { return @test_samples.ceil_div(halves * halves + 1) }
  Samples.of((4 * @grain.percent * @grain.percent * @test_samples).ceil_div(halves * halves))
}

// The square of the grain. Four times the samples leave a quarter of it, and so half the grain.
fn Pass.variance_at(self, samples: Samples) -> F64 {
  scale = F64(@test_samples) / F64(samples)
  if @grain != :clean { return F64(@grain.percent * @grain.percent) * scale }

  // A clean layer may have been only just clean, so taking samples from it is assumed to show.
  invisible_percent * invisible_percent * max(scale - 1.0, 0.0)
}

// The grain where this layer is lit, in percent.
pub fn Pass.grain_at(self, samples: Samples) -> F64 {
  // The figure that's shown agrees with the ceiling about what can be seen.
  claim if @is_grainy_at(samples) { result > invisible_percent }
  claim if samples >= @test_samples and not @is_grainy_at(samples) {
    result <= invisible_percent + 1e-9
  }

  @variance_at(samples).sqrt()
}

// What this layer adds to the square of the whole frame's grain.
pub fn Pass.noise_at(self, samples: Samples) -> F64 {
  @variance_at(samples) * F64(@reach.percent) / 100.0
}

// This holds of the figures as they're rounded, too.
pub proof fn more_samples_add_no_noise(pass: Pass, fewer: Samples, more: Samples) {
  require fewer <= more
  claim 0.0 <= pass.noise_at(more) <= pass.noise_at(fewer) <= 1e8

  prove 0.0 <= F64(pass.test_samples) / F64(more) <= F64(pass.test_samples) / F64(fewer) <= 2e5
  prove 0.0 <= pass.variance_at(more) <= pass.variance_at(fewer) <= 5e7

  shares_keep_order(pass.variance_at(more), pass.variance_at(fewer), F64(pass.reach.percent))
}

proof fn shares_keep_order(less: F64, more: F64, percent: F64) {
  require 0.0 <= less <= more <= 5e7, 0.0 <= percent <= 100.0
  claim 0.0 <= less * percent / 100.0 <= more * percent / 100.0 <= 1e8
}

// The cap's sums in whole numbers agree with the figure that's shown.
pub proof fn keeping_a_cap_limits_the_grain(pass: Pass, samples: Samples) {
  require pass.keeps_cap_at(samples)
  claim if pass.cap.halves is some(halves) { pass.grain_at(samples) <= 0.5 * F64(halves) + 1e-9 }

  halves = pass.cap.halves else return
  if pass.grain == :clean {
    ratios_keep_order(1, pass.test_samples, halves * halves + 1, samples)
  } else {
    ratios_keep_order(4 * pass.grain.percent.power(2), pass.test_samples, halves * halves, samples)
  }

  prove 0.0 <= pass.variance_at(samples) <= 0.25 * F64(halves * halves) + 1e-10
  roots_keep_order(pass.variance_at(samples), halves)
}

proof fn ratios_keep_order(factor: Int, tested: Samples, limit: Int, samples: Samples) {
  require 1 <= factor <= 600, 1 <= limit <= 600, factor * tested <= limit * samples
  claim F64(factor) * (F64(tested) / F64(samples)) <= F64(limit) + 1e-11

  prove F64(factor * tested) <= F64(limit * samples)
}

proof fn roots_keep_order(variance: F64, halves: Int) {
  require 1 <= halves <= 24, 0.0 <= variance <= 0.25 * F64(halves * halves) + 1e-10
  claim variance.sqrt() <= 0.5 * F64(halves) + 1e-9
}
