// Divides one frame's time among its layers.
import ./pass { Pass, Samples }

// A layer's sample count, and the most that it may be raised to.
pub data Setting { pass: Pass, samples: Samples, most: Samples } where samples <= most

pub fn Setting.ms(self) -> Int {
  claim result == (@pass.test_ms * @samples).ceil_div(@pass.test_samples)

  @pass.ms_at(@samples)
}

pub fn Setting.grain(self) -> F64 { @pass.grain_at(@samples) }
pub fn Setting.noise(self) -> F64 { @pass.noise_at(@samples) }

// Whether the layer has a use for one more sample, and there's time for it.
pub spec fn has_room(setting: Setting, spare_ms: Int) -> Bool {
  setting.samples < setting.most
    and setting.pass.ms_at(setting.samples + 1) - setting.ms() <= spare_ms
}

pub spec fn is_raised(before: Setting, after: Setting) -> Bool {
  after.pass == before.pass and after.most == before.most and after.samples >= before.samples
}

// Raises the counts a step at a time, always where a second of rendering removes the most noise.
pub fn spend(edit settings: List<Setting>, extra_ms: Size) {
  claim settings.sum(it => it.ms()) <= (old settings).sum(it => it.ms()) + extra_ms
  claim settings.size == old settings.size
  claim every i, before in old settings { is_raised(before, settings[i]) }

  // It doesn't stop while any layer could still be helped.
  claim every setting in settings {
    not has_room(
      setting,
      (old settings).sum(it => it.ms()) + extra_ms - settings.sum(it => it.ms()),
    )
  }

  claim never panics
  claim terminates

  var spare_ms = extra_ms
  while best_step(settings, spare_ms) is some((index, raised)) {
    // Each step moves time from what's spare into one layer, and only raises that layer's count.
    invariant settings.sum(it => it.ms()) + spare_ms == (old settings).sum(it => it.ms()) + extra_ms

    // This is what keeps a clean layer at its ceiling, which is its test count.
    invariant every i, before in old settings { is_raised(before, settings[i]) }

    decreases settings.sum(it => it.most - it.samples)

    spare_ms -= raised.ms() - settings[index].ms()
    settings[index] = raised
  }
}

fn best_step(settings: [Setting], spare_ms: Size) -> (Size, Setting)? {
  claim if result is some((index, raised)) {
    index < settings.size and is_raised(settings[index], raised)
  }

  // A step adds at least one sample, and takes only time that's spare.
  claim if result is some((index, raised)) {
    raised.samples > settings[index].samples and 0 <= raised.ms() - settings[index].ms() <= spare_ms
  }

  claim if result is none {
    every setting in settings { not has_room(setting, spare_ms) }
  }

  var best: (Size, Setting)? = none, best_worth = 0.0
  for index, setting in settings {
    raised = setting.step_up(spare_ms) else continue
    worth = setting.worth_of(raised)
    if best is none or worth > best_worth { (best, best_worth) = ((index, raised), worth) }
  }

  best
}

// Large counts go up by a hundredth at a time, which keeps the search short and loses very little.
fn Setting.step_up(self, spare_ms: Size) -> Setting? {
  if @samples == @most { return none }
  stride = min(@samples + max(@samples / 100, 1), @most)
  if @pass.ms_at(stride) - @ms() <= spare_ms { return Setting { ..self, samples: stride } }
  if @pass.ms_at(@samples + 1) - @ms() > spare_ms { return none }
  Setting { ..self, samples: @samples + 1 }
}

// The noise that's removed for each millisecond.
fn Setting.worth_of(self, raised: Setting) -> F64 {
  sample_ms = F64(@pass.test_ms) / F64(@pass.test_samples)
  (@noise() - raised.noise()) / (F64(raised.samples - @samples) * sample_ms)
}
