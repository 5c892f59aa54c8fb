// The whole way from the answers to a plan. The harms that the brief rules out are claimed here of
// what was typed, in sums of their own, so they don't rest on the planner's idea of what fits.
import ./count { Count }
import ./farm { fits }
import ./layers { Cap, Layer }
import ./pass { keeping_a_cap_limits_the_grain }
import ./plan { Plan }
import ./shot { Shot }
import ./specks { Sighting }
import ./worksheet { DateField, Worksheet }

// Returns none while there are gaps, or if not even the fewest samples that are allowed would fit.
pub fn plan_for(sheet: Worksheet, now: Moment) -> Plan? {
  claim (result is not none) == (sheet.shot(now) is some(shot) and shot.is_possible())
  claim if result is some(plan) { sheet.describes(plan.shot, now) }
  claim if result is some(plan) { keeps_budget(sheet, frame_ms(sheet, plan.counts)) }
  claim if result is some(plan) { keeps_deadline(sheet, frame_ms(sheet, plan.counts), now) }

  // A date that's half typed is never taken for a blank, or for the date that it used to be.
  claim every field: DateField {
    if sheet.date(field) == :half_typed { result is none }
  }

  // Each layer in the shot gets one count, and a layer that was left out gets none.
  claim if result is some(plan) { plan.counts.map(it => it.pass.layer) == sheet.layers() }

  // A layer that was matched to Clean gets no more samples than were typed for it.
  claim if result is some(plan) {
    every count in plan.counts {
      if sheet.grains.get(count.pass.layer) == :clean {
        sheet.typed_in(:samples(count.pass.layer)) is some(tested) and count.samples <= tested
      }
    }
  }

  // With the switch on, no layer has more grain than the cap that was chosen for it.
  claim if sheet.moves_samples and result is some(plan) {
    every count in plan.counts {
      is_acceptable(count, sheet.caps.get(count.pass.layer) else :uncapped)
    }
  }

  // So all that `Plan.of` claims is true of this plan too.
  claim if result is some(plan) { Plan.of(plan.shot) == plan }

  claim never panics
  claim terminates

  plan = try Plan.of(try sheet.shot(now))
  spec each_ms = plan.shot.setup_ms + plan.counts.sum(it => it.ms())
  prove frame_ms(sheet, plan.counts) == each_ms
  prove every count in plan.counts {
    not sheet.moves_samples or is_acceptable(count, count.pass.cap)
  } by {
    if sheet.moves_samples { keeping_a_cap_limits_the_grain(count.pass, count.samples) }
  }

  proof fitting_keeps_to_the_answers(sheet, plan.shot, each_ms, now)
  plan
}

// This goes by the figure that the page shows, before it's rounded.
spec fn is_acceptable(count: Count, cap: Cap) -> Bool {
  most = match cap {
    :uncapped => return true
    :as_tested => return count.samples >= count.pass.test_samples
    :invisible => 0.5
    :trace => 1.0
    :faint => 2.0
    :mild => 3.0
    :medium => 4.0
    :coarse => 6.0
    :heavy => 8.0
    :severe => 12.0
  }

  count.grain() <= most + 1e-9
}

// A frame's estimated time, going by the typed times and the planned counts.
spec fn frame_ms(sheet: Worksheet, counts: [Count]) -> Int {
  (sheet.typed_in(:setup) else 0) + counts.sum(it => layer_ms(sheet, it.pass.layer, it.samples))
}

spec fn layer_ms(sheet: Worksheet, layer: Layer, samples: Int) -> Int {
  test_ms = sheet.typed_in(:time(layer)) else 0
  test_samples = sheet.typed_in(:samples(layer)) else 0
  if test_samples > 0 { (test_ms * samples).ceil_div(test_samples) } else { 0 }
}

spec fn keeps_budget(sheet: Worksheet, each_ms: Int) -> Bool {
  sheet.typed_in(:frames) is some(frames)
    and sheet.typed_in(:hours) is some(budget_ms)
    and sheet.typed_in(:reserve) is some(reserve)
    and 100 * frames * each_ms <= (100 - reserve) * budget_ms
}

// The busiest machine is done in time, whether it's counted from now or from a start that was
// typed.
spec fn keeps_deadline(sheet: Worksheet, each_ms: Int, now: Moment) -> Bool {
  start = max(now, sheet.start else now)
  sheet.typed_in(:frames) is some(frames)
    and sheet.typed_in(:machines) is some(machines)
    and machines > 0
    and sheet.typed_in(:reserve) is some(reserve)
    and sheet.deadline is some(deadline)
    and 100 * frames.ceil_div(machines) * each_ms * 1000
      <= (100 - reserve) * (deadline.micros() - start.micros())
}

proof fn fitting_keeps_to_the_answers(sheet: Worksheet, shot: Shot, each_ms: Int, now: Moment) {
  require sheet.describes(shot, now), each_ms > 0, fits(shot.farm, each_ms)
  claim keeps_budget(sheet, each_ms), keeps_deadline(sheet, each_ms, now)

  farm = shot.farm
  prove 100 * farm.frames.ceil_div(farm.machines) * each_ms * 1000
    <= (100 - farm.reserve) * (farm.deadline.micros() - farm.start.micros())
}

pub proof fn specks_never_change_the_plan(
  sheet: Worksheet,
  sightings: Map<Layer, Sighting>,
  now: Moment,
) {
  claim plan_for(Worksheet { ..sheet, sightings }, now) == plan_for(sheet, now)
}
