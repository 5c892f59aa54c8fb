// How many samples a layer renders, and the time and grain that follow. A plan has a count for each
// layer, and so do its squared settings.
import ./layers { Layer }
import ./pass { Pass, Samples, more_samples_add_no_noise }

part count_proofs

// `most` is as far as the count may be raised.
pub data Count { pass: Pass, samples: Samples, most: Samples } where samples <= most

pub fn Count.ms(self) -> Int {
  claim result == (@pass.test_ms * @samples).ceil_div(@pass.test_samples)

  @pass.ms_at(@samples)
}

pub fn Count.grain(self) -> F64 { @pass.grain_at(@samples) }
pub fn Count.noise(self) -> F64 { @pass.noise_at(@samples) }

// The layers' noise is independent, so it's the squares of their grain that add up.
pub fn frame_noise(counts: [Count]) -> F64 { counts.sum(it => it.noise()) }
