// What the page says to someone whose renderer squares its settings.
import ../rules/pass { max_samples }
import ../rules/plan { Plan }
import ../rules/shown
import ../rules/squares { Square, Squares, least_frame_ms, least_root, most_root }
import ../rules/worksheet { Worksheet }
import ../words
import ./shortfall { caps_on, needs_of }
import ./summary { remedies }

pub fn line(square: Square) -> Text { "{square.pass.layer.label}: {with_samples(square.root)}" }

fn with_samples(root: Int) -> Text { "{root} ({(root * root).with_noun("sample")})" }

// Each figure has its name.
pub fn figures(given: Squares) -> List<(Text, Text)> {
  [
    ("Frame's grain", words.percent(given.grain())),
    ("Farm hours", words.hours(given.farm_ms())),
    ("Finishes", words.day_and_time(given.finish())),
  ]
}

// It's none unless the settings' figure for grain is higher than the test frame's.
pub fn warning(given: Squares) -> Text? {
  tested = given.shot.grain()
  if shown.tenths(given.grain()) <= shown.tenths(tested) { return none }
  "These settings are grainier than the test frame's {words.percent(tested)}."
}

// The passage as plain text, with any remedies for specks.
pub fn copied_text(sheet: Worksheet, given: Squares) -> Text {
  claim result.starts_with(listed(given))

  var text = "Settings for a renderer that squares them\n"
  for square in given.layers { text.add("{line(square)}\n") }
  var rest = remedies(sheet) + figures(given).map(((name, figure)) => "{name}: {figure}")
  if warning(given) is some(sentence) { rest.push(sentence) }
  text + rest.join("\n")
}

// A heading, and then a line for each layer.
pub spec fn listed(given: Squares) -> [u8] {
  "Settings for a renderer that squares them\n".bytes
    + given.layers.flat_map(it => "{line(it)}\n".bytes)
}

// Why a setting isn't the nearest square root. It's none if it is.
pub fn departure(square: Square) -> Text? {
  nearest = square.nearest()
  if square.root == nearest { return none }
  reason = if square.root > nearest {
    "to keep its cap"
  } else if square.root == most_root(square.pass) {
    "since a clean layer gets no more samples than in its test"
  } else {
    "so that the frames fit the farm hours and the deadline"
  }

  "{square.pass.layer.label} is set to {square.root} and not {nearest}, {reason}."
}

pub fn why_no_settings(plan: Plan) -> Text {
  shot = plan.shot
  var reasons = List<Text>()
  for tested in shot.passes {
    least = least_root(tested, shot)
    if least <= most_root(tested) { continue }
    limit = if tested.grain == :clean {
      "a clean layer gets no more samples than in its test"
    } else {
      "a layer gets no more than {max_samples.with_commas()} samples"
    }

    reasons.push("{caps_on([tested])} needs a setting of {with_samples(least)}, but {limit}.")
  }

  if not reasons.is_empty() { return reasons.join(" ") }
  binding = shot.passes.filter(it => least_root(it, shot) > 1)
  frame_ms = least_frame_ms(plan) else panic("each layer can have the setting that its cap needs")
  verb = if binding.size == 1 { "doesn't" } else { "don't" }
  "{caps_on(binding)} {verb} fit with squared settings. That would take {needs_of(shot.farm, frame_ms)}."
}
