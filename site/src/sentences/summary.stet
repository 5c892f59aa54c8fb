// The plan as plain text, to paste into a ticket or a message.
import ../rules/plan { Plan }
import ../rules/worksheet { Worksheet }
import ../words
import ./note

pub fn copied_text(sheet: Worksheet, plan: Plan) -> Text {
  claim result.starts_with(listed(plan))

  var text = "Samples per pixel\n"
  for count in plan.counts {
    text.add("  {count.pass.layer.label}: {count.samples} (was {count.pass.test_samples})\n")
  }

  text + remarks(sheet, plan)
}

// A heading, and then a line for each of the plan's layers.
pub spec fn listed(plan: Plan) -> [u8] {
  "Samples per pixel\n".bytes + plan.counts.flat_map(
    it => "  {it.pass.layer.label}: {it.samples} (was {it.pass.test_samples})\n".bytes
  )
}

fn remarks(sheet: Worksheet, plan: Plan) -> Text {
  var lines = List<Text>()
  if plan.shot.moves_samples {
    if note.lowered(plan) is some(sentence) { lines.push(sentence) }
    for tested in plan.shot.passes {
      if tested.cap != :uncapped { lines.push("{tested.layer.label} cap: {tested.cap.label}.") }
    }
  }

  lines.append(remedies(sheet))
  lines.push(schedule(plan))
  lines.push("Expected to finish {words.day_and_time(plan.finish())}.")
  lines.join("\n")
}

// A line for each layer that has specks.
pub fn remedies(sheet: Worksheet) -> List<Text> {
  sheet.diagnoses().map(
    ((
      layer,
      diagnosis,
    )) => "{layer.label}: {diagnosis.title.lower_ascii()}. {diagnosis.remedy(layer)}"
  )
}

// The page shows this line too.
pub fn schedule(plan: Plan) -> Text {
  farm = plan.shot.farm
  frames = farm.frames.with_noun("frame", "frames")
  machines = min(farm.machines, farm.frames).with_noun("machine", "machines")
  "{frames} at {words.span(plan.frame_ms())} each, on {machines}: {words.hours(plan.farm_ms())} farm hours."
}
