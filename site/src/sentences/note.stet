// The note beside a plan.
import ../rules/pass
import ../rules/plan { Plan }
import ../rules/shown
import ../rules/tradeoff
import ../words
import ./shortfall { needs_of }

// `suggestion` is for turning the switch on.
pub data Note { text: Text, is_warning: Bool, suggestion: Text? = none }

pub fn beside(plan: Plan, is_trial: Bool = false) -> Note {
  opening = why_it_stops(plan, is_trial: is_trial)
  other = tradeoff.grain_if_switched(plan.shot)
  if not plan.shot.moves_samples {
    return Note {
      text: opening,
      is_warning: plan.shot.needs_cuts(),
      suggestion: suggestion_for(plan, other),
    }
  }

  off = other else panic("one sample in each layer fits if the caps do")
  is_worse = shown.is_grainier(plan.grain(), off)
  figure = words.percent(off)
  var sentences: List<Text> = [opening]
  if is_worse {
    worse = if shown.tenths(plan.grain()) == shown.tenths(off) { "slightly worse" } else { "worse" }
    sentences.push(
      "Your caps make the frame's grain {worse} than the {figure} with the switch off."
    )
  } else {
    sentences.push("With the switch off, the frame's grain would be {figure}.")
  }

  if lowered(plan) is some(sentence) { sentences.push(sentence) }
  Note { text: sentences.join(" "), is_warning: is_worse }
}

// The switch is suggested if it would remove at least a tenth of the plan's grain.
fn suggestion_for(plan: Plan, moved_grain: F64?) -> Text? {
  grain = try moved_grain
  if plan.grain() == 0.0 or shown.is_grainier(grain, 0.9 * plan.grain()) { return none }
  "Moving samples between layers would leave {words.percent(grain)} grain."
}

// Names each layer that has fewer samples than in its test. It's none if none has.
pub fn lowered(plan: Plan) -> Text? {
  layers = plan.counts
    .filter(it => it.samples < it.pass.test_samples)
    .map(it => "{it.pass.layer.noun} ({words.percent(it.grain())} grain)")
  if layers.is_empty() { none } else { "Samples are lowered in {words.series(layers)}." }
}

// The note's opening, which says why the plan spends no more, and what would let it do better.
fn why_it_stops(plan: Plan, is_trial: Bool = false) -> Text {
  // It never says this beside a figure above 0.5%.
  claim if result.starts_with("No grain is left to see") { plan.grain() < 0.55 }

  farm = plan.shot.farm
  if plan.shot.needs_cuts() {
    needs = needs_of(farm, plan.shot.test_ms())
    if plan.shot.moves_samples {
      return "The test's own settings don't fit, and would take {needs}."
    }

    return "The test's own settings don't fit, so samples are cut where it will show least. Keeping them would take {needs}."
  }

  if plan.shot.passes.all(it => it.grain == :clean) {
    return "There's no grain to remove, so the test's settings stay."
  }

  if plan.is_saturated() {
    offer = offer_back(plan.spare_ms(), is_trial)
    if plan.counts.any(it => it.samples == pass.max_samples) {
      return "No layer can be raised any further{offer.map(it => ", so {it}") else ""}."
    }

    // Each layer stops where its own grain can't be seen, but the layers' grain adds up.
    if shown.tenths(plan.grain()) <= shown.tenths(pass.invisible_percent) {
      return "No grain is left to see{offer.map(it => ", so {it}") else ""}."
    }

    return "No layer has visible grain by itself, but together they leave {words.percent(plan.grain())}. The plan stops there{offer.map(it => ", and {it}") else ""}."
  }

  match farm.limit() {
    :hours => "The farm hours are the limit, so a later deadline wouldn't help."
    :deadline if farm.rounds() == 1 =>
      "The deadline is the limit, so more hours or machines wouldn't help."
    :deadline => "The deadline is the limit, so more hours won't help without more machines."
  }
}

// A trial's hours aren't the artist's to give.
fn offer_back(spare_ms: Int, is_trial: Bool) -> Text? {
  if spare_ms == 0 { return none }
  (noun, verb) = if spare_ms == pass.hour_ms { ("hour", "is") } else { ("hours", "are") }
  hours = "{words.hours(spare_ms)} {noun}"
  if is_trial { "the trial has {hours} to spare" } else { "{hours} {verb} yours to give back" }
}
