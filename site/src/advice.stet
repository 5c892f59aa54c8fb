// What the page says about a plan, or about why there's none.
import ./rules/count { Count }
import ./rules/farm { Farm }
import ./rules/plan { Plan }
import ./rules/shot { Shot }
import ./rules/shown
import ./rules/tradeoff
import ./rules/worksheet { Gap, Worksheet }
import ./words
import ./rules/pass { Pass }

// Two figures for grain that are this close differ only in how their sums were rounded.
const rounding_error = 1e-12

// All that's said beside a plan.
pub data Comment { note: Text, is_warning: Bool, suggestion: Text? = none }

pub fn comment_on(plan: Plan, is_trial: Bool = false) -> Comment {
  note = about(plan, is_trial: is_trial)
  other = tradeoff.grain_if_switched(plan.shot)
  if not plan.shot.moves_samples {
    return Comment { note, is_warning: plan.shot.needs_cuts(), suggestion: suggest(plan, other) }
  }

  off = other else panic("one sample in each layer fits if the caps do")
  is_worse = plan.grain() > off * (1.0 + rounding_error)
  figure = words.percent(off)
  var sentences: List<Text> = [note]
  if is_worse {
    worse = if shown.tenths(plan.grain()) == shown.tenths(off) { "slightly worse" } else { "worse" }
    sentences.push(
      "Your caps make the frame's grain {worse} than the {figure} with the switch off."
    )
  } else {
    sentences.push("With the switch off, the frame's grain would be {figure}.")
  }

  if lowered(plan) is some(sentence) { sentences.push(sentence) }
  Comment { note: sentences.join(" "), is_warning: is_worse }
}

// The switch is suggested if it would remove at least a tenth of the plan's grain.
fn suggest(plan: Plan, moved_grain: F64?) -> Text? {
  grain = try moved_grain
  if plan.grain() == 0.0 or grain > 0.9 * plan.grain() * (1.0 + rounding_error) { return none }
  "Moving samples between layers would leave {words.percent(grain)} grain."
}

fn lowered(plan: Plan) -> Text? {
  layers = plan.counts
    .filter(it => it.samples < it.pass.test_samples)
    .map(it => "{it.pass.layer.noun} ({words.percent(it.grain())} grain)")
  if layers.is_empty() { none } else { "Samples are lowered in {words.series(layers)}." }
}

// Why the plan spends what it does, and what would let it do better.
pub fn about(plan: Plan, is_trial: Bool = false) -> Text {
  // It never says this beside a figure above 0.5%.
  claim if result.starts_with("No grain is left to see") { plan.grain() < 0.55 }

  farm = plan.shot.farm
  if plan.shot.needs_cuts() {
    needs = needs_of(farm, plan.shot.test_ms())
    if plan.shot.moves_samples {
      return "The test's own settings don't fit, and would take {needs}."
    }

    return "The test's own settings don't fit, so samples are cut where it will show least. Keeping them would take {needs}."
  }

  if plan.shot.passes.all(it => it.grain == :clean) {
    return "There's no grain to remove, so the test's settings stay."
  }

  if plan.is_saturated() {
    offer = offer_back(plan.spare_ms(), is_trial)
    if plan.counts.any(it => it.samples == pass.max_samples) {
      return "No layer can be raised any further{offer.map(it => ", so {it}") else ""}."
    }

    // Each layer stops where its own grain can't be seen, but the layers' grain adds up.
    if shown.tenths(plan.grain()) <= shown.tenths(pass.invisible_percent) {
      return "No grain is left to see{offer.map(it => ", so {it}") else ""}."
    }

    return "No layer has visible grain by itself, but together they leave {words.percent(plan.grain())}. The plan stops there{offer.map(it => ", and {it}") else ""}."
  }

  match farm.limit() {
    :hours => "The farm hours are the limit, so a later deadline wouldn't help."
    :deadline if farm.rounds() == 1 =>
      "The deadline is the limit, so more hours or machines wouldn't help."
    :deadline => "The deadline is the limit, so more hours won't help without more machines."
  }
}

// A trial's hours aren't the artist's to give.
fn offer_back(spare_ms: Int, is_trial: Bool) -> Text? {
  if spare_ms == 0 { return none }
  (noun, verb) = if spare_ms == pass.hour_ms { ("hour", "is") } else { ("hours", "are") }
  hours = "{words.hours(spare_ms)} {noun}"
  if is_trial { "the trial has {hours} to spare" } else { "{hours} {verb} yours to give back" }
}

// How the plan compares with raising every layer alike, which would take `even_ms`.
pub fn against_even(plan: Plan, even_ms: Int) -> Text {
  opening = "Raising every layer alike would take about {words.rough_hours(even_ms)} farm hours"
  hours = words.hours(plan.farm_ms())
  if even_ms < plan.farm_ms() and left_grainiest(plan) is some((count, even)) {
    layer =
      "{count.pass.layer.noun} at {words.percent(even)}, against {words.percent(count.grain())}"
    return "{opening}, and this plan takes {hours}. But that would match only the frame's grain, and leave {layer} in this plan."
  }

  "{opening} to look this clean. This plan takes {hours}."
}

// The first of the layers whose figure would be furthest above the plan's, and its grain then.
fn left_grainiest(plan: Plan) -> (Count, F64)? {
  var worst: (Count, F64)? = none, worst_tenths = 0
  for count in plan.counts {
    even = tradeoff.even_grain(plan, count.pass)
    tenths = shown.tenths(even) - shown.tenths(count.grain())
    if tenths > worst_tenths and even > count.grain() * (1.0 + rounding_error) {
      (worst, worst_tenths) = ((count, even), tenths)
    }
  }

  worst
}

// Why a shot has no plan.
pub fn shortfall(shot: Shot) -> Text {
  binding = shot.passes.filter(it => shot.moves_samples and it.samples_for_cap() != 1)
  hopeless = binding.filter(it => it.samples_for_cap() is none)
  var reasons = List<Text>()
  if shot.farm.window_ms() == 0 {
    reasons.push("The deadline isn't after the start, so there's no time to render in.")
  }

  if not hopeless.is_empty() {
    verb = if hopeless.size == 1 { "needs" } else { "each need" }
    reasons.push("{caps_on(hopeless)} {verb} over {pass.max_samples.with_commas()} samples.")
  }

  if not reasons.is_empty() { return reasons.join(" ") }
  if binding.is_empty() {
    return "Not even one sample in each layer fits. That would take {needs_of(shot.farm, shot.least_ms())}."
  }

  needs = needs_of(shot.farm, shot.capped_ms() else panic("no cap needs too many samples"))
  verb = if binding.size == 1 { "doesn't" } else { "don't" }
  "{caps_on(binding)} {verb} fit. That would take {needs}."
}

pub fn caps_on(passes: [Pass]) -> Text {
  names = words.series(passes.map(it => it.layer.noun))
  if passes.size == 1 { "The cap on {names}" } else { "The caps on {names}" }
}

// Names only what the farm lacks. The figures include the reserve.
pub fn needs_of(farm: Farm, frame_ms: Size) -> Text {
  var needs = List<Text>()
  if frame_ms > farm.allowance_by_hours() {
    needs.push("{words.hours(farm.budget_needed_ms(frame_ms))} farm hours")
  }

  if frame_ms > farm.allowance_by_deadline() {
    whole_minutes = (farm.window_needed_ms(frame_ms) + 59_999) / 60_000
    needs.push("a deadline {words.span(60_000 * whole_minutes)} after the start")
  }

  words.series(needs)
}

// The gaps in a worksheet, as a short list of things to do.
pub fn to_do(gaps: [Gap]) -> List<Text> {
  var unmatched = List<Text>(), untimed = List<Text>(), others = List<Text>()
  for gap in gaps {
    match gap {
      :any_layer => return ["Put at least one layer in the shot."]
      :swatch(layer) => unmatched.push(layer.noun)
      :entry(:samples(layer)) | :entry(:time(layer)) => if not untimed.has(layer.noun) {
        untimed.push(layer.noun)
      }
      :entry(field) => others.push("the {words.field_name(field).lower_ascii()}")
      :date(field) => others.push("the {field.label.lower_ascii()}")
    }
  }

  [
    ("Choose a swatch for", in_short(unmatched)),
    ("Give the test's samples and time for", in_short(untimed)),
    ("Give", others),
  ]
    .filter(((_, items)) => not items.is_empty())
    .map(((verb, items)) => "{verb} {words.series(items)}.")
}

fn in_short(layers: [Text]) -> List<Text> {
  if layers.size > 3 { ["{layers.size} layers"] } else { layers }
}

pub fn schedule(plan: Plan) -> Text {
  farm = plan.shot.farm
  frames = farm.frames.with_noun("frame", "frames")
  machines = min(farm.machines, farm.frames).with_noun("machine", "machines")
  "{frames} at {words.span(plan.frame_ms())} each, on {machines}: {words.hours(plan.farm_ms())} farm hours."
}

// The plan as plain text, to paste into a ticket or a message.
pub fn summary(sheet: Worksheet, plan: Plan) -> Text {
  claim result.starts_with(listed(plan))

  var text = "Samples per pixel\n"
  for count in plan.counts {
    text.add("  {count.pass.layer.label}: {count.samples} (was {count.pass.test_samples})\n")
  }

  text + remarks(sheet, plan)
}

// A heading, and then a line for each of the plan's layers.
pub spec fn listed(plan: Plan) -> [u8] {
  "Samples per pixel\n".bytes + plan.counts.flat_map(
    it => "  {it.pass.layer.label}: {it.samples} (was {it.pass.test_samples})\n".bytes
  )
}

fn remarks(sheet: Worksheet, plan: Plan) -> Text {
  var lines = List<Text>()
  if plan.shot.moves_samples {
    if lowered(plan) is some(sentence) { lines.push(sentence) }
    for tested in plan.shot.passes {
      if tested.cap != :uncapped { lines.push("{tested.layer.label} cap: {tested.cap.label}.") }
    }
  }

  lines.append(remedies(sheet))
  lines.push(schedule(plan))
  lines.push("Expected to finish {words.day_and_time(plan.finish())}.")
  lines.join("\n")
}

// A line for each layer that has specks.
pub fn remedies(sheet: Worksheet) -> List<Text> {
  sheet.diagnoses().map(
    ((
      layer,
      diagnosis,
    )) => "{layer.label}: {diagnosis.title.lower_ascii()}. {diagnosis.remedy(layer)}"
  )
}
