// The rules that compare one plan with another.
part of plan

// The noise is the square of the frame's grain.
pub proof fn switching_on_never_adds_grain(shot: Shot) {
  require not shot.moves_samples
  claim if Plan.of(shot) is some(off) and keep_caps(off.counts) {
    Plan.of(shot.switched()) is some(on) and on.noise() <= off.noise()
  }
}

// The notes offer hours back only when a plan is saturated. Planning again without those hours
// gives the same counts.
pub proof fn giving_back_changes_no_count(plan: Plan, lowered: Shot) {
  require plan.is_saturated()
  require lowered.passes == plan.shot.passes, lowered.setup_ms == plan.shot.setup_ms
  require lowered.moves_samples == plan.shot.moves_samples
  require lowered.farm == Farm { ..plan.shot.farm, budget_ms: lowered.farm.budget_ms }
  require lowered.farm.budget_ms >= plan.shot.farm.budget_ms - plan.spare_ms()
  claim Plan.of(lowered) is some(again)
    and every i, count in plan.counts { again.counts[i].samples == count.samples }

  // The old counts still fit, and so the test's do, and no layer is cut.
  prove fits(lowered.farm, plan.frame_ms())

  no_cheaper_than_the_test(lowered.passes, plan.counts)
  if lowered.moves_samples and lowered.at_caps() is some(least) {
    fewer_leave_room(least, plan.counts)
  }

  prove fits(lowered.farm, lowered.test_ms()), fits(lowered.farm, lowered.least_ms())
  again = Plan.of(lowered) else return

  // A layer that had fewer samples than before would have room for another.
  prove every i, count in plan.counts { again.counts[i].most == count.samples }
  fewer_leave_room(again.counts, plan.counts)

  // No plan leaves such room, so each layer is at its ceiling again.
  prove every count in again.counts {
    count.samples == count.most or has_room(count, lowered.farm.allowance_ms() - again.frame_ms())
  }
}

proof fn no_cheaper_than_the_test(passes: [Pass], counts: [Count]) {
  require passes.size == counts.size
  require every i, count in counts {
    count.pass == passes[i] and count.samples >= count.pass.test_samples
  }

  claim passes.sum(pass => pass.test_ms.ceil_div(pass.test_samples))
    <= passes.sum(pass => pass.test_ms)
  claim passes.sum(pass => pass.test_ms) <= counts.sum(it => it.ms())

  if passes.size > 0 { no_cheaper_than_the_test(passes[1..], counts[1..]) }
}
