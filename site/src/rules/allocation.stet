// Divides one frame's time among its layers.
import ./pass { Pass, Samples }

// From this count up, a single sample makes little difference to a layer's grain.
const large_count = 100

// A layer's sample count, and the most that it may be raised to.
pub data Count { pass: Pass, samples: Samples, most: Samples } where samples <= most

pub fn Count.ms(self) -> Int {
  claim result == (@pass.test_ms * @samples).ceil_div(@pass.test_samples)

  @pass.ms_at(@samples)
}

pub fn Count.grain(self) -> F64 { @pass.grain_at(@samples) }
pub fn Count.noise(self) -> F64 { @pass.noise_at(@samples) }

// Whether the layer has a use for one more sample, and there's time for it.
pub spec fn has_room(count: Count, spare_ms: Int) -> Bool {
  count.samples < count.most and count.pass.ms_at(count.samples + 1) - count.ms() <= spare_ms
}

pub spec fn is_raised(before: Count, after: Count) -> Bool {
  after.pass == before.pass and after.most == before.most and after.samples >= before.samples
}

// Whether the counts were only raised, at a cost of `extra_ms` at most, and no layer could still be
// helped with what's left.
pub spec fn is_spent(before: [Count], after: [Count], extra_ms: Int) -> Bool {
  spare_ms = before.sum(it => it.ms()) + extra_ms - after.sum(it => it.ms())
  spare_ms >= 0
    and after.size == before.size
    and (every i, count in before { is_raised(count, after[i]) })
    and (every count in after { not has_room(count, spare_ms) })
}

// Cheap samples that are better value can leave too little for a dear one that would help more than
// they do. So this also tries giving each layer that one sample first, and keeps the cleanest.
pub fn spend(edit counts: List<Count>, extra_ms: Size) {
  claim is_spent(old counts, counts, extra_ms)
  claim never panics
  claim terminates

  start = copy counts
  var by_value = copy counts
  fill(edit by_value, extra_ms)
  counts = copy by_value
  for index, reached in by_value {
    invariant is_spent(start, counts, extra_ms)

    if reached.samples >= min(reached.most, large_count) { continue }
    raised = Count { ..reached, samples: reached.samples + 1 }
    cost_ms = raised.ms() - start[index].ms()
    if cost_ms > extra_ms { continue }
    var other = copy start
    other[index] = raised
    fill(edit other, extra_ms - cost_ms)
    if other.sum(it => it.noise()) < counts.sum(it => it.noise()) { counts = other }
  }
}

// Raises the counts a step at a time, always where a second of rendering removes the most noise.
fn fill(edit counts: List<Count>, extra_ms: Size) {
  claim is_spent(old counts, counts, extra_ms)
  claim never panics
  claim terminates

  var spare_ms = extra_ms
  while best_step(counts, spare_ms) is some((index, raised)) {
    // Each step moves time from what's spare into one layer, and only raises that layer's count.
    invariant counts.sum(it => it.ms()) + spare_ms == (old counts).sum(it => it.ms()) + extra_ms

    // This is what keeps a clean layer at its ceiling, which is its test count.
    invariant every i, before in old counts { is_raised(before, counts[i]) }

    decreases counts.sum(it => it.most - it.samples)

    spare_ms -= raised.ms() - counts[index].ms()
    counts[index] = raised
  }
}

fn best_step(counts: [Count], spare_ms: Size) -> (Size, Count)? {
  claim if result is some((index, raised)) {
    index < counts.size and is_raised(counts[index], raised)
  }

  // A step adds at least one sample, and takes only time that's spare.
  claim if result is some((index, raised)) {
    raised.samples > counts[index].samples and 0 <= raised.ms() - counts[index].ms() <= spare_ms
  }

  claim if result is none {
    every count in counts { not has_room(count, spare_ms) }
  }

  var best: (Size, Count)? = none, best_worth = 0.0
  for index, count in counts {
    raised = count.step_up(spare_ms) else continue
    worth = count.worth_of(raised)
    if best is none or worth > best_worth { (best, best_worth) = ((index, raised), worth) }
  }

  best
}

// Large counts go up by a hundredth at a time, which keeps the search short and loses very little.
fn Count.step_up(self, spare_ms: Size) -> Count? {
  if @samples == @most { return none }
  stride = min(@samples + max(@samples / large_count, 1), @most)
  if @pass.ms_at(stride) - @ms() <= spare_ms { return Count { ..self, samples: stride } }
  if @pass.ms_at(@samples + 1) - @ms() > spare_ms { return none }
  Count { ..self, samples: @samples + 1 }
}

// The noise that's removed for each millisecond.
fn Count.worth_of(self, raised: Count) -> F64 {
  sample_ms = F64(@pass.test_ms) / F64(@pass.test_samples)
  (@noise() - raised.noise()) / (F64(raised.samples - @samples) * sample_ms)
}
