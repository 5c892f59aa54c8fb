// Turns a test frame and a farm into sample counts. The brief's rules are the claims on Plan, so
// the page can't get hold of a plan that breaks one.
import ./allocation { has_room, is_spent }
import ./count { Count, fewer_leave_room, frame_noise, raising_adds_no_noise }
import ./farm { Farm, fits }
import ./pass { Pass, hour_ms, max_samples }
import ./shot { Shot }

part plan_proofs

pub type Plan { pub readonly shot: Shot, pub readonly counts: List<Count> }
  // There's a count for each layer of the shot.
  claim @counts.size == @shot.passes.size
  claim every i, count in @counts { count.pass == @shot.passes[i] }
  // All the frames fit the budget and the deadline.
  claim fits(@shot.farm, @shot.setup_ms + @counts.sum(it => it.ms()))
  // A layer that was reported as clean never gets more samples.
  claim every count in @counts {
    if count.pass.grain == :clean { count.samples <= count.pass.test_samples }
  }
  // No layer is given a sample after its grain has gone.
  claim every count in @counts {
    if count.samples > count.pass.test_samples { count.pass.is_grainy_at(count.samples - 1) }
  }
  // With the switch on, no layer has more grain than its cap.
  claim if @shot.moves_samples { keep_caps(@counts) }

pub fn keep_caps(counts: [Count]) -> Bool {
  claim result == every count in counts { count.pass.keeps_cap_at(count.samples) }

  counts.all(it => it.pass.samples_for_cap() is some(fewest) and it.samples >= fewest)
}

// Returns none if not even one sample in each layer would fit, or if samples are moved and the caps
// can't be kept.
pub fn Plan.of(shot: Shot) -> Plan? {
  claim never panics
  claim terminates
  claim (result is not none) == shot.is_possible()
  claim if result is some(plan) { plan.shot == shot }

  // Unless samples are moved, no layer loses any if the test's settings fit, and otherwise none
  // gains any.
  claim if result is some(plan) {
    every count in plan.counts {
      if shot.moves_samples {
        count.most == count.pass.enough_samples()
      } else if fits(shot.farm, shot.test_ms()) {
        count.pass.test_samples <= count.samples and count.most == count.pass.enough_samples()
      } else {
        count.most == count.pass.test_samples
      }
    }
  }

  // No time is left over that could buy a useful sample.
  claim if result is some(plan) {
    every count in plan.counts {
      not has_room(count, shot.farm.allowance_ms() - plan.frame_ms())
    }
  }

  // The same from the artist's side, with no word of a ceiling: a layer keeps visible grain, or
  // loses samples, only if one more sample wouldn't fit.
  claim if result is some(plan) {
    every count in plan.counts {
      if wants_more(count, shot) {
        not fits(shot.farm, plan.frame_ms() - count.ms() + count.pass.ms_at(count.samples + 1))
      }
    }
  }

  if shot.moves_samples { moved(shot) } else { unmoved(shot) }
}

fn unmoved(shot: Shot) -> Plan? {
  proved require not shot.moves_samples

  if shot.least_ms() > shot.farm.allowance_ms() { return none }
  counts = if shot.needs_cuts() { shot.passes.map(cut) } else { shot.passes.map(as_tested) }
  Plan { shot, counts: topped_up(counts, shot) }
}

fn moved(shot: Shot) -> Plan? {
  proved require shot.moves_samples
  claim never panics
  claim terminates
  claim (result is not none) == shot.is_possible()
  claim if result is some(plan) { plan.shot == shot and is_filled(plan) }
  claim if unmoved(shot.switched()) is some(off) and keep_caps(off.counts) {
    result is some(on) and on.noise() <= off.noise()
  }

  least = try shot.at_caps()
  unmoved_plan = unmoved(shot.switched())
  proof if unmoved_plan is some(off) and keep_caps(off.counts) {
    fewer_leave_room(least, off.counts)
  }

  if shot.frame_ms(least) > shot.farm.allowance_ms() { return none }
  plan = raised_from(least, shot)

  // The search isn't exact, so starting from the plan with the switch off can come out cleaner.
  off = unmoved_plan else return plan
  if not keep_caps(off.counts) { return plan }
  other = raised_from(off.counts, shot)
  if plan.noise() < other.noise() { plan } else { other }
}

// The plan that starts from these counts, and may raise each layer until its grain has gone.
fn raised_from(start: [Count], shot: Shot) -> Plan {
  proved require start.size == shot.passes.size, keep_caps(start)
  proved require shot.setup_ms + start.sum(it => it.ms()) <= shot.farm.allowance_ms()
  proved require every i, count in start {
    count.pass == shot.passes[i] and count.samples <= count.pass.enough_samples()
  }

  claim never panics
  claim terminates
  claim result.shot == shot and is_filled(result)
  claim result.noise() <= frame_noise(start)

  var counts = List<Count>()
  for count in start {
    counts.push(Count { ..count, most: count.pass.enough_samples() })
  }

  proof fewer_leave_room(counts, start)
  plan = Plan { shot, counts: topped_up(counts, shot) }
  proof raising_adds_no_noise(start, plan.counts)
  plan
}

// Whether each layer was free to rise, and none could with the time that's left.
spec fn is_filled(plan: Plan) -> Bool {
  every count in plan.counts {
    count.most == count.pass.enough_samples()
      and not has_room(count, plan.shot.farm.allowance_ms() - plan.frame_ms())
  }
}

// Spends the time that these counts leave.
fn topped_up(take counts: List<Count>, shot: Shot) -> List<Count> {
  proved require counts.size == shot.passes.size
  proved require counts.sum(it => it.ms()) <= shot.farm.allowance_ms() - shot.setup_ms
  spec extra_ms = shot.farm.allowance_ms() - shot.setup_ms - (old counts).sum(it => it.ms())
  claim is_spent(old counts, result, extra_ms)
  claim never panics
  claim terminates

  spare_ms = shot.farm.allowance_ms() - shot.setup_ms - counts.sum(it => it.ms())
  allocation.spend(edit counts, spare_ms)
  counts
}

spec fn wants_more(count: Count, shot: Shot) -> Bool {
  if shot.moves_samples {
    count.samples < count.pass.test_samples
      or (count.samples < max_samples and count.pass.is_grainy_at(count.samples))
  } else if fits(shot.farm, shot.test_ms()) {
    count.samples < max_samples and count.pass.is_grainy_at(count.samples)
  } else {
    count.samples < count.pass.test_samples
  }
}

fn as_tested(pass: Pass) -> Count {
  Count { pass, samples: pass.test_samples, most: pass.enough_samples() }
}

fn cut(pass: Pass) -> Count { Count { pass, samples: 1, most: pass.test_samples } }

fn Plan.noise(self) -> F64 { frame_noise(@counts) }
pub fn Plan.grain(self) -> F64 { @noise().sqrt() }
pub fn Plan.frame_ms(self) -> Int { @shot.frame_ms(@counts) }

pub fn Plan.farm_ms(self) -> Int {
  claim result == @shot.farm_ms(@counts)
  claim never panics

  @shot.farm_ms(@counts)
}

pub fn Plan.finish(self) -> Moment {
  claim result == @shot.finish(@counts)
  claim never panics

  @shot.finish(@counts)
}

// The most that the budget could be lowered by, in whole hundredths of an hour, with these counts
// still fitting and the reserve still kept.
pub fn Plan.spare_ms(self) -> Int {
  spec farm = @shot.farm
  claim 0 <= result < farm.budget_ms and result % 36_000 == 0
  claim 100 * @farm_ms() <= (100 - farm.reserve) * (farm.budget_ms - result)
  claim 100 * @farm_ms() > (100 - farm.reserve) * (farm.budget_ms - result - 36_000)

  unneeded_ms = @shot.farm.budget_ms - Int(@shot.farm.budget_needed_ms(@frame_ms()))
  unneeded_ms - unneeded_ms % (hour_ms / 100)
}

// Whether every layer has all the samples that it can use.
pub fn Plan.is_saturated(self) -> Bool {
  claim result == @counts.all(
    it => it.samples >= it.pass.test_samples
      and (it.samples == max_samples or not it.pass.is_grainy_at(it.samples))
  )

  @counts.all(it => it.samples == it.pass.enough_samples())
}
