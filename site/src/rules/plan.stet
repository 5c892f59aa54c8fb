// Turns a test frame and a farm into sample counts. The brief's rules are the claims on Plan, so
// the page can't get hold of a plan that breaks one.
import ./allocation { Count, has_room, is_spent }
import ./farm { Farm, fits }
import ./layers { Layer }
import ./pass { Pass, hour_ms, max_samples, max_test_ms, more_samples_add_no_noise }

// The part of a frame's time that samples don't change, such as loading the scene.
pub type SetupMs = Int where 0 <= it <= max_test_ms

// The layers' caps count only if `moves_samples` is on.
pub data Shot { passes: List<Pass>, setup_ms: SetupMs, farm: Farm, moves_samples: Bool = false }
  where 1 <= passes.size <= Layer.all.size

pub fn Shot.test_ms(self) -> Int { @setup_ms + @passes.sum(pass => pass.test_ms) }

// A frame's time with one sample in each layer.
pub fn Shot.least_ms(self) -> Int {
  claim result == @setup_ms + @passes.sum(pass => pass.test_ms.ceil_div(pass.test_samples))

  @setup_ms + @passes.sum(pass => pass.ms_at(1))
}

// Each layer with the fewest samples that keep its cap. It's none if a cap needs more samples than
// a layer may have.
fn Shot.at_caps(self) -> List<Count>? {
  claim (result is none) == @passes.any(pass => pass.samples_for_cap() is none)
  claim if result is some(counts) {
    counts.size == @passes.size and every i, count in counts {
      count.pass == @passes[i]
        and count.pass.samples_for_cap() == count.samples
        and count.most == count.pass.enough_samples()
    }
  }

  claim never panics
  claim terminates

  var counts = List<Count>()
  for pass in @passes {
    counts.push(Count { pass, samples: try pass.samples_for_cap(), most: pass.enough_samples() })
  }

  counts
}

pub fn Shot.capped_ms(self) -> Int? { @frame_ms(try @at_caps()) }

fn Shot.frame_ms(self, counts: [Count]) -> Int {
  proved require counts.size == @passes.size
  claim result == @setup_ms + counts.sum(it => it.ms())
  claim never panics
  claim terminates

  @setup_ms + counts.sum(it => it.ms())
}

// Whether the fewest samples that a plan may have would fit.
pub spec fn Shot.is_possible(self) -> Bool {
  if not @moves_samples { return fits(@farm, @least_ms()) }
  @capped_ms() is some(frame_ms) and fits(@farm, frame_ms)
}

pub fn Shot.switched(self) -> Shot { Shot { ..self, moves_samples: not @moves_samples } }

pub fn Shot.needs_cuts(self) -> Bool {
  claim result == not fits(@farm, @setup_ms + @passes.sum(pass => pass.test_ms))

  @test_ms() > @farm.allowance_ms()
}

pub type Plan { pub readonly shot: Shot, pub readonly counts: List<Count> }
  // There's a count for each layer of the shot.
  claim @counts.size == @shot.passes.size
  claim every i, count in @counts { count.pass == @shot.passes[i] }
  // All the frames fit the budget and the deadline.
  claim fits(@shot.farm, @shot.setup_ms + @counts.sum(it => it.ms()))
  // A layer that was reported as clean never gets more samples.
  claim every count in @counts {
    if count.pass.grain == :clean { count.samples <= count.pass.test_samples }
  }
  // No layer is given a sample after its grain has gone.
  claim every count in @counts {
    if count.samples > count.pass.test_samples { count.pass.is_grainy_at(count.samples - 1) }
  }
  // With the switch on, no layer has more grain than its cap.
  claim if @shot.moves_samples { keep_caps(@counts) }

pub fn keep_caps(counts: [Count]) -> Bool {
  claim result == every count in counts { count.pass.keeps_cap_at(count.samples) }

  counts.all(it => it.pass.samples_for_cap() is some(fewest) and it.samples >= fewest)
}

// Returns none if not even one sample in each layer would fit, or if samples are moved and the caps
// can't be kept.
pub fn Plan.of(shot: Shot) -> Plan? {
  claim never panics
  claim terminates
  claim (result is not none) == shot.is_possible()
  claim if result is some(plan) { plan.shot == shot }

  // Unless samples are moved, no layer loses any if the test's settings fit, and otherwise none
  // gains any.
  claim if result is some(plan) {
    every count in plan.counts {
      if shot.moves_samples {
        count.most == count.pass.enough_samples()
      } else if fits(shot.farm, shot.test_ms()) {
        count.pass.test_samples <= count.samples and count.most == count.pass.enough_samples()
      } else {
        count.most == count.pass.test_samples
      }
    }
  }

  // No time is left over that could buy a useful sample.
  claim if result is some(plan) {
    every count in plan.counts {
      not has_room(count, shot.farm.allowance_ms() - plan.frame_ms())
    }
  }

  // The same from the artist's side, with no word of a ceiling: a layer keeps visible grain, or
  // loses samples, only if one more sample wouldn't fit.
  claim if result is some(plan) {
    every count in plan.counts {
      if wants_more(count, shot) {
        not fits(shot.farm, plan.frame_ms() - count.ms() + count.pass.ms_at(count.samples + 1))
      }
    }
  }

  if shot.moves_samples { moved(shot) } else { unmoved(shot) }
}

fn unmoved(shot: Shot) -> Plan? {
  proved require not shot.moves_samples

  if shot.least_ms() > shot.farm.allowance_ms() { return none }
  counts = if shot.needs_cuts() { shot.passes.map(cut) } else { shot.passes.map(as_tested) }
  Plan { shot, counts: topped_up(counts, shot) }
}

fn moved(shot: Shot) -> Plan? {
  proved require shot.moves_samples
  claim never panics
  claim terminates
  claim (result is not none) == shot.is_possible()
  claim if result is some(plan) { plan.shot == shot and is_filled(plan) }
  claim if unmoved(shot.switched()) is some(off) and keep_caps(off.counts) {
    result is some(on) and on.noise() <= off.noise()
  }

  least = try shot.at_caps()
  unmoved_plan = unmoved(shot.switched())
  proof if unmoved_plan is some(off) and keep_caps(off.counts) {
    fewer_leave_room(least, off.counts)
  }

  if shot.frame_ms(least) > shot.farm.allowance_ms() { return none }
  plan = raised_from(least, shot)

  // The search isn't exact, so starting from the plan with the switch off can come out cleaner.
  off = unmoved_plan else return plan
  if not keep_caps(off.counts) { return plan }
  other = raised_from(off.counts, shot)
  if plan.noise() < other.noise() { plan } else { other }
}

// The plan that starts from these counts, and may raise each layer until its grain has gone.
fn raised_from(start: [Count], shot: Shot) -> Plan {
  proved require start.size == shot.passes.size, keep_caps(start)
  proved require shot.setup_ms + start.sum(it => it.ms()) <= shot.farm.allowance_ms()
  proved require every i, count in start {
    count.pass == shot.passes[i] and count.samples <= count.pass.enough_samples()
  }

  claim never panics
  claim terminates
  claim result.shot == shot and is_filled(result)
  claim result.noise() <= start.sum(it => it.noise())

  var counts = List<Count>()
  for count in start {
    counts.push(Count { ..count, most: count.pass.enough_samples() })
  }

  proof fewer_leave_room(counts, start)
  plan = Plan { shot, counts: topped_up(counts, shot) }
  proof raising_adds_no_noise(start, plan.counts)
  plan
}

// Whether each layer was free to rise, and none could with the time that's left.
spec fn is_filled(plan: Plan) -> Bool {
  every count in plan.counts {
    count.most == count.pass.enough_samples()
      and not has_room(count, plan.shot.farm.allowance_ms() - plan.frame_ms())
  }
}

// Spends the time that these counts leave.
fn topped_up(take counts: List<Count>, shot: Shot) -> List<Count> {
  proved require counts.size == shot.passes.size
  proved require counts.sum(it => it.ms()) <= shot.farm.allowance_ms() - shot.setup_ms
  spec extra_ms = shot.farm.allowance_ms() - shot.setup_ms - (old counts).sum(it => it.ms())
  claim is_spent(old counts, result, extra_ms)
  claim never panics
  claim terminates

  spare_ms = shot.farm.allowance_ms() - shot.setup_ms - counts.sum(it => it.ms())
  allocation.spend(edit counts, spare_ms)
  counts
}

spec fn wants_more(count: Count, shot: Shot) -> Bool {
  if shot.moves_samples {
    count.samples < count.pass.test_samples
      or (count.samples < max_samples and count.pass.is_grainy_at(count.samples))
  } else if fits(shot.farm, shot.test_ms()) {
    count.samples < max_samples and count.pass.is_grainy_at(count.samples)
  } else {
    count.samples < count.pass.test_samples
  }
}

fn as_tested(pass: Pass) -> Count {
  Count { pass, samples: pass.test_samples, most: pass.enough_samples() }
}

fn cut(pass: Pass) -> Count { Count { pass, samples: 1, most: pass.test_samples } }

pub fn Plan.frame_ms(self) -> Int { @shot.frame_ms(@counts) }

// The time of all the frames added together.
pub fn Plan.farm_ms(self) -> Int {
  claim result == @shot.farm.frames * (@shot.setup_ms + @counts.sum(it => it.ms()))
  claim result <= @shot.farm.budget_ms
  claim never panics

  // The reserve is left unspent.
  claim 100 * (@shot.farm.budget_ms - result) >= @shot.farm.reserve * @shot.farm.budget_ms

  @shot.farm.frames * @frame_ms()
}

// The most that the budget could be lowered by, in whole hundredths of an hour, with these counts
// still fitting and the reserve still kept.
pub fn Plan.spare_ms(self) -> Int {
  spec farm = @shot.farm
  claim 0 <= result < farm.budget_ms and result % 36_000 == 0
  claim 100 * @farm_ms() <= (100 - farm.reserve) * (farm.budget_ms - result)
  claim 100 * @farm_ms() > (100 - farm.reserve) * (farm.budget_ms - result - 36_000)

  unneeded_ms = @shot.farm.budget_ms - Int(@shot.farm.budget_needed_ms(@frame_ms()))
  unneeded_ms - unneeded_ms % (hour_ms / 100)
}

// When the busiest machine is done.
pub fn Plan.finish(self) -> Moment {
  spec farm = @shot.farm
  claim result.micros() - farm.start.micros()
    == 1000 * farm.rounds() * (@shot.setup_ms + @counts.sum(it => it.ms()))
  claim farm.start < result <= farm.deadline
  claim never panics

  // The reserve is left unspent.
  claim 100 * (farm.deadline.micros() - result.micros())
    >= farm.reserve * (farm.deadline.micros() - farm.start.micros())

  @shot.farm.start + Duration.from_ms(@shot.farm.rounds() * @frame_ms())
}

// Whether every layer has all the samples that it can use.
pub fn Plan.is_saturated(self) -> Bool {
  claim result == @counts.all(
    it => it.samples >= it.pass.test_samples
      and (it.samples == max_samples or not it.pass.is_grainy_at(it.samples))
  )

  @counts.all(it => it.samples == it.pass.enough_samples())
}

// The noise is the square of the frame's grain.
pub proof fn switching_on_never_adds_grain(shot: Shot) {
  require not shot.moves_samples
  claim if Plan.of(shot) is some(off) and keep_caps(off.counts) {
    Plan.of(shot.switched()) is some(on) and on.noise() <= off.noise()
  }
}

proof fn raising_adds_no_noise(fewer: [Count], more: [Count]) {
  require fewer.size == more.size, more.size <= Layer.all.size
  require every i, count in fewer {
    count.pass == more[i].pass and count.samples <= more[i].samples
  }

  claim 0.0 <= more.sum(it => it.noise()) <= fewer.sum(it => it.noise())
  claim fewer.sum(it => it.noise()) <= 2e8 * F64(fewer.size)

  if fewer.is_empty() { return }
  last = fewer.size - 1
  raising_adds_no_noise(fewer[..last], more[..last])
  more_samples_add_no_noise(fewer[last].pass, fewer[last].samples, more[last].samples)
  prove fewer.sum(it => it.noise()) == fewer[..last].sum(it => it.noise()) + fewer[last].noise()
  prove more.sum(it => it.noise()) == more[..last].sum(it => it.noise()) + more[last].noise()
  sums_keep_order(
    more[..last].sum(it => it.noise()),
    fewer[..last].sum(it => it.noise()),
    more[last].noise(),
    fewer[last].noise(),
  )
}

pub proof fn sums_keep_order(a: F64, larger_a: F64, b: F64, larger_b: F64) {
  require 0.0 <= a <= larger_a <= 2e9, 0.0 <= b <= larger_b <= 2e9
  claim 0.0 <= a + b <= larger_a + larger_b
}

// The notes offer hours back only when a plan is saturated. Planning again without those hours
// gives the same counts.
pub proof fn giving_back_changes_no_count(plan: Plan, lowered: Shot) {
  require plan.is_saturated()
  require lowered.passes == plan.shot.passes, lowered.setup_ms == plan.shot.setup_ms
  require lowered.moves_samples == plan.shot.moves_samples
  require lowered.farm == Farm { ..plan.shot.farm, budget_ms: lowered.farm.budget_ms }
  require lowered.farm.budget_ms >= plan.shot.farm.budget_ms - plan.spare_ms()
  claim Plan.of(lowered) is some(again)
    and every i, count in plan.counts { again.counts[i].samples == count.samples }

  // The old counts still fit, and so the test's do, and no layer is cut.
  prove fits(lowered.farm, plan.frame_ms())

  no_cheaper_than_the_test(lowered.passes, plan.counts)
  prove lowered.least_ms() <= lowered.test_ms() <= plan.frame_ms()
  if lowered.moves_samples and lowered.at_caps() is some(least) {
    fewer_leave_room(least, plan.counts)
  }

  prove fits(lowered.farm, lowered.test_ms()), fits(lowered.farm, lowered.least_ms())
  again = Plan.of(lowered) else return

  // A layer that had fewer samples than before would have room for another.
  prove every i, count in plan.counts { again.counts[i].most == count.samples }
  fewer_leave_room(again.counts, plan.counts)

  // No plan leaves such room, so each layer is at its ceiling again.
  prove every count in again.counts {
    count.samples == count.most or has_room(count, lowered.farm.allowance_ms() - again.frame_ms())
  }
}

proof fn no_cheaper_than_the_test(passes: [Pass], counts: [Count]) {
  require passes.size == counts.size
  require every i, count in counts {
    count.pass == passes[i] and count.samples >= count.pass.test_samples
  }

  claim passes.sum(pass => pass.test_ms.ceil_div(pass.test_samples))
    <= passes.sum(pass => pass.test_ms)
  claim passes.sum(pass => pass.test_ms) <= counts.sum(it => it.ms())

  if passes.size > 0 { no_cheaper_than_the_test(passes[1..], counts[1..]) }
}

proof fn fewer_leave_room(fewer: [Count], more: [Count]) {
  require fewer.size == more.size
  require every i, count in fewer {
    count.pass == more[i].pass and count.samples <= more[i].samples
  }

  spec saved_ms = more.sum(it => it.ms()) - fewer.sum(it => it.ms())
  claim saved_ms >= 0
  claim every i, count in fewer {
    if count.samples < more[i].samples {
      count.pass.ms_at(count.samples + 1) - count.ms() <= saved_ms
    }
  }

  if fewer.is_empty() { return }
  fewer_leave_room(fewer[1..], more[1..])
  prove if fewer[0].samples < more[0].samples {
    fewer[0].pass.ms_at(fewer[0].samples + 1) <= more[0].ms()
  }
}

// The layers' noise is independent, so it's the squares of their grain that add up.
fn Plan.noise(self) -> F64 { @counts.sum(it => it.noise()) }

pub fn Plan.grain(self) -> F64 { @noise().sqrt() }

pub fn Shot.grain(self) -> F64 { @passes.sum(pass => pass.noise_at(pass.test_samples)).sqrt() }
