// Divides one frame's time among its layers.
import ./pass { Pass, Samples }

// From this count up, a single sample makes little difference to a layer's grain.
const large_count = 100

// A layer's sample count, and the most that it may be raised to.
pub data Setting { pass: Pass, samples: Samples, most: Samples } where samples <= most

pub fn Setting.ms(self) -> Int {
  claim result == (@pass.test_ms * @samples).ceil_div(@pass.test_samples)

  @pass.ms_at(@samples)
}

pub fn Setting.grain(self) -> F64 { @pass.grain_at(@samples) }
pub fn Setting.noise(self) -> F64 { @pass.noise_at(@samples) }

// Whether the layer has a use for one more sample, and there's time for it.
pub spec fn has_room(setting: Setting, spare_ms: Int) -> Bool {
  setting.samples < setting.most
    and setting.pass.ms_at(setting.samples + 1) - setting.ms() <= spare_ms
}

pub spec fn is_raised(before: Setting, after: Setting) -> Bool {
  after.pass == before.pass and after.most == before.most and after.samples >= before.samples
}

// Whether the counts were only raised, at a cost of `extra_ms` at most, and no layer could still be
// helped with what's left.
pub spec fn is_spent(before: [Setting], after: [Setting], extra_ms: Int) -> Bool {
  spare_ms = before.sum(it => it.ms()) + extra_ms - after.sum(it => it.ms())
  spare_ms >= 0
    and after.size == before.size
    and (every i, setting in before { is_raised(setting, after[i]) })
    and (every setting in after { not has_room(setting, spare_ms) })
}

// Cheap samples that are better value can leave too little for a dear one that would help more than
// they do. So this also tries giving each layer that one sample first, and keeps the cleanest.
pub fn spend(edit settings: List<Setting>, extra_ms: Size) {
  claim is_spent(old settings, settings, extra_ms)
  claim never panics
  claim terminates

  start = copy settings
  var by_value = copy settings
  fill(edit by_value, extra_ms)
  settings = copy by_value
  for index, reached in by_value {
    invariant is_spent(start, settings, extra_ms)

    if reached.samples >= min(reached.most, large_count) { continue }
    raised = Setting { ..reached, samples: reached.samples + 1 }
    cost_ms = raised.ms() - start[index].ms()
    if cost_ms > extra_ms { continue }
    var other = copy start
    other[index] = raised
    fill(edit other, extra_ms - cost_ms)
    if other.sum(it => it.noise()) < settings.sum(it => it.noise()) { settings = other }
  }
}

// Raises the counts a step at a time, always where a second of rendering removes the most noise.
fn fill(edit settings: List<Setting>, extra_ms: Size) {
  claim is_spent(old settings, settings, extra_ms)
  claim never panics
  claim terminates

  var spare_ms = extra_ms
  while best_step(settings, spare_ms) is some((index, raised)) {
    // Each step moves time from what's spare into one layer, and only raises that layer's count.
    invariant settings.sum(it => it.ms()) + spare_ms == (old settings).sum(it => it.ms()) + extra_ms

    // This is what keeps a clean layer at its ceiling, which is its test count.
    invariant every i, before in old settings { is_raised(before, settings[i]) }

    decreases settings.sum(it => it.most - it.samples)

    spare_ms -= raised.ms() - settings[index].ms()
    settings[index] = raised
  }
}

fn best_step(settings: [Setting], spare_ms: Size) -> (Size, Setting)? {
  claim if result is some((index, raised)) {
    index < settings.size and is_raised(settings[index], raised)
  }

  // A step adds at least one sample, and takes only time that's spare.
  claim if result is some((index, raised)) {
    raised.samples > settings[index].samples and 0 <= raised.ms() - settings[index].ms() <= spare_ms
  }

  claim if result is none {
    every setting in settings { not has_room(setting, spare_ms) }
  }

  var best: (Size, Setting)? = none, best_worth = 0.0
  for index, setting in settings {
    raised = setting.step_up(spare_ms) else continue
    worth = setting.worth_of(raised)
    if best is none or worth > best_worth { (best, best_worth) = ((index, raised), worth) }
  }

  best
}

// Large counts go up by a hundredth at a time, which keeps the search short and loses very little.
fn Setting.step_up(self, spare_ms: Size) -> Setting? {
  if @samples == @most { return none }
  stride = min(@samples + max(@samples / large_count, 1), @most)
  if @pass.ms_at(stride) - @ms() <= spare_ms { return Setting { ..self, samples: stride } }
  if @pass.ms_at(@samples + 1) - @ms() > spare_ms { return none }
  Setting { ..self, samples: @samples + 1 }
}

// The noise that's removed for each millisecond.
fn Setting.worth_of(self, raised: Setting) -> F64 {
  sample_ms = F64(@pass.test_ms) / F64(@pass.test_samples)
  (@noise() - raised.noise()) / (F64(raised.samples - @samples) * sample_ms)
}
