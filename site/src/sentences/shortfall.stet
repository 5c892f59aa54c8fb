// Why a shot that has all of its answers has no plan, and what it would take.
import ../rules/farm { Farm }
import ../rules/pass { Pass }
import ../rules/shot { Shot }
import ../words

pub fn why_no_plan(shot: Shot) -> Text {
  binding = shot.passes.filter(it => shot.moves_samples and it.samples_for_cap() != 1)
  hopeless = binding.filter(it => it.samples_for_cap() is none)
  var reasons = List<Text>()
  if shot.farm.window_ms() == 0 {
    reasons.push("The deadline isn't after the start, so there's no time to render in.")
  }

  if not hopeless.is_empty() {
    verb = if hopeless.size == 1 { "needs" } else { "each need" }
    reasons.push("{caps_on(hopeless)} {verb} over {pass.max_samples.with_commas()} samples.")
  }

  if not reasons.is_empty() { return reasons.join(" ") }
  if binding.is_empty() {
    return "Not even one sample in each layer fits. That would take {needs_of(shot.farm, shot.least_ms())}."
  }

  needs = needs_of(shot.farm, shot.capped_ms() else panic("no cap needs too many samples"))
  verb = if binding.size == 1 { "doesn't" } else { "don't" }
  "{caps_on(binding)} {verb} fit. That would take {needs}."
}

pub fn caps_on(passes: [Pass]) -> Text {
  names = words.series(passes.map(it => it.layer.noun))
  if passes.size == 1 { "The cap on {names}" } else { "The caps on {names}" }
}

// Names only what the farm lacks. The figures include the reserve.
pub fn needs_of(farm: Farm, frame_ms: Size) -> Text {
  var needs = List<Text>()
  if frame_ms > farm.allowance_by_hours() {
    needs.push("{words.hours(farm.budget_needed_ms(frame_ms))} farm hours")
  }

  if frame_ms > farm.allowance_by_deadline() {
    whole_minutes = (farm.window_needed_ms(frame_ms) + 59_999) / 60_000
    needs.push("a deadline {words.span(60_000 * whole_minutes)} after the start")
  }

  words.series(needs)
}
