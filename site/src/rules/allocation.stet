// Divides one frame's time among its layers.
import ./count { Count, frame_noise }
import ./pass { Samples }

// From this count up, a single sample makes little difference to a layer's grain.
const large_count = 100

// Whether the layer has a use for one more sample, and there's time for it.
pub spec fn has_room(count: Count, spare_ms: Int) -> Bool {
  count.samples < count.most and count.pass.ms_at(count.samples + 1) - count.ms() <= spare_ms
}

pub spec fn is_raised(before: Count, after: Count) -> Bool {
  after.pass == before.pass and after.most == before.most and after.samples >= before.samples
}

// Whether the counts were only raised, at a cost of `extra_ms` at most, and no layer could still be
// helped with what's left.
pub spec fn is_spent(before: [Count], after: [Count], extra_ms: Int) -> Bool {
  spare_ms = before.sum(it => it.ms()) + extra_ms - after.sum(it => it.ms())
  spare_ms >= 0
    and after.size == before.size
    and (every i, count in before { is_raised(count, after[i]) })
    and (every count in after { not has_room(count, spare_ms) })
}

// Cheap samples that are better value can leave too little for a dear one that would help more than
// they do. So this also tries giving each layer that one sample first, and keeps the cleanest.
pub fn spend(edit counts: List<Count>, extra_ms: Size) {
  claim is_spent(old counts, counts, extra_ms)
  claim never panics
  claim terminates

  start = copy counts
  var by_value = copy counts
  fill(edit by_value, extra_ms)
  counts = copy by_value
  for index, reached in by_value {
    invariant is_spent(start, counts, extra_ms)

    if reached.samples >= min(reached.most, large_count) { continue }
    raised = Count { ..reached, samples: reached.samples + 1 }
    cost_ms = raised.ms() - start[index].ms()
    if cost_ms > extra_ms { continue }
    var other = copy start
    other[index] = raised
    fill(edit other, extra_ms - cost_ms)
    if frame_noise(other) < frame_noise(counts) { counts = other }
  }
}

// Raises the counts a step at a time, always where a second of rendering removes the most noise.
fn fill(edit counts: List<Count>, extra_ms: Size) {
  claim is_spent(old counts, counts, extra_ms)
  claim never panics
  claim terminates

  var spare_ms = extra_ms
  while best_step(counts, spare_ms) is some((index, raised)) {
    // Each step moves time from what's spare into one layer, and only raises that layer's count.
    invariant counts.sum(it => it.ms()) + spare_ms == (old counts).sum(it => it.ms()) + extra_ms

    // This is what keeps a clean layer at its ceiling, which is its test count.
    invariant every i, before in old counts { is_raised(before, counts[i]) }

    decreases counts.sum(it => it.most - it.samples)

    spare_ms -= raised.ms() - counts[index].ms()
    counts[index] = raised
  }
}

fn best_step(counts: [Count], spare_ms: Size) -> (Size, Count)? {
  claim if result is some((index, raised)) {
    index < counts.size and is_raised(counts[index], raised)
  }

  // A step adds at least one sample, and takes only time that's spare.
  claim if result is some((index, raised)) {
    raised.samples > counts[index].samples and 0 <= raised.ms() - counts[index].ms() <= spare_ms
  }

  claim if result is none {
    every count in counts { not has_room(count, spare_ms) }
  }

  var best: (Size, Count)? = none, best_worth = 0.0
  for index, count in counts {
    raised = step_up(count, spare_ms) else continue
    worth = worth_of(count, raised)
    if best is none or worth > best_worth { (best, best_worth) = ((index, raised), worth) }
  }

  best
}

// Large counts go up by a hundredth at a time, which keeps the search short and loses very little.
fn step_up(count: Count, spare_ms: Size) -> Count? {
  if count.samples == count.most { return none }
  stride = min(count.samples + max(count.samples / large_count, 1), count.most)
  if count.pass.ms_at(stride) - count.ms() <= spare_ms { return Count { ..count, samples: stride } }
  if count.pass.ms_at(count.samples + 1) - count.ms() > spare_ms { return none }
  Count { ..count, samples: count.samples + 1 }
}

// The noise that's removed for each millisecond.
fn worth_of(count: Count, raised: Count) -> F64 {
  sample_ms = F64(count.pass.test_ms) / F64(count.pass.test_samples)
  (count.noise() - raised.noise()) / (F64(raised.samples - count.samples) * sample_ms)
}
