import ../rules/farm { Farm, Reserve, max_farm_hours }
import ../rules/helpers as rule_helpers { one_frame_of, plan_of, tested }
import ../rules/layers { Cap, Grain, Layer, Reach }
import ../rules/pass { Pass, hour_ms }
import ../rules/worksheet { Worksheet }
import ./helpers { FewFrames, Hundredths, capped, counts_with }
import ./summary

// Few enough that no layer needs more samples than it may have.
type FewSamples = Int where 1 <= it <= 128
type Answers = List<(Grain, Reach, FewSamples)> where 1 <= it.size <= 6

fn plan_for(answers: Answers, budget_ms: Int = max_farm_hours * hour_ms) -> Plan? {
  var passes = List<Pass>()
  for i, (grain, reach, test_samples) in answers {
    passes.push(Pass { ..tested(Layer.all[i], grain, test_samples), reach })
  }

  Plan.of(one_frame_of(passes, budget_ms))
}

fn shown_grain(plan: Plan) -> F64 {
  words.percent(plan.grain()).replace("%", "").to_float() else panic("it's a number")
}

test "no note denies grain that the figure beside it shows" (answers: Answers, minutes: u16) {
  plan = plan_for(answers, budget_ms: 1 + 60_000 * Int(minutes)) else return
  expect shown_grain(plan) <= 0.5 or not why_it_stops(plan).lower_ascii().contains("no grain")
}

// Each layer ends at 0.5%, so the frame shows 0.5% while they light up to 1.2 frames between them.
fn expect_note_for(answers: Answers) {
  plan = plan_for(answers) else panic("there are hours to spare")
  lit_percent = answers.sum(((grain, reach, _)) => if grain == :clean { 0 } else { reach.percent })
  spare = words.hours((max_farm_hours * hour_ms - plan.frame_ms()) / 36_000 * 36_000)
  expect why_it_stops(plan) == match lit_percent {
    0 => "There's no grain to remove, so the test's settings stay."
    1..=120 => "No grain is left to see, so {spare} hours are yours to give back."
    else => "No layer has visible grain by itself, but together they leave {words.percent(plan.grain())}. The plan stops there, and {spare} hours are yours to give back."
  }
}

test "with hours to spare, the note goes by the whole frame's grain" (answers: Answers) {
  expect_note_for(answers)
}

test "the note goes by the figure as it's shown, so 0.548% can't be seen and 0.559% can" {
  expect_note_for([(:heavy, :all_over, 4), (:faint, :tenth, 4), (:faint, :tenth, 4)])
  expect_note_for([(:heavy, :all_over, 4), (:faint, :quarter, 4)])
}

test "a layer that runs out of samples isn't said to have no visible grain" {
  plan = plan_for([(:severe, :all_over, 128)]) else panic("there are hours to spare")
  var shot = plan.shot
  shot.passes[0].test_samples = 1000

  // The 100,000 samples take 3.56 hours.
  expect Plan.of(shot).map(it => why_it_stops(it))
    == "No layer can be raised any further, so 9,999,996.44 hours are yours to give back."
}

// The hundredths of an hour that a note offers. If it speaks of giving any back, it has to say how
// many.
fn offered_by(note: Str) -> Int {
  if not note.contains("give back") { return 0 }
  said = note.words().list()
  figure =
    said[(said.find_last_where(it => it.starts_with("hour")) else panic("it's of hours")) - 1]
  hundredths = Hundredths.read(figure.replace(",", ""))?.units else 0
  expect hundredths > 0
  hundredths
}

// The budgets are near what the ceilings cost, where the reserve is most of what's left over.
test "giving back the hours that a note names changes no count, and a hundredth more would" (
  answers: Answers,
  frames: FewFrames,
  reserve: Reserve,
  extra: u8,
  runs_out_of_samples: Bool,
) {
  var shot = (plan_for(answers) else panic("there are hours to spare")).shot
  if runs_out_of_samples { shot.passes[0].test_samples = 90_000 }
  shot.farm = Farm { ..shot.farm, frames, machines: frames, reserve }
  ample = Plan.of(shot) else panic("there are hours to spare")
  budget = max(ample.farm_ms() * 100 / (100 - reserve) / 36_000 + Int(extra) - 2, 1)
  shot.farm.budget_ms = 36_000 * budget
  plan = Plan.of(shot) else return

  counts = counts_with(shot, budget)
  offered = offered_by(why_it_stops(plan))
  expect counts_with(shot, budget - offered) == counts
  if plan.is_saturated() and shot.passes.any(it => it.grain != :clean) {
    expect counts_with(shot, budget - offered - 1) != counts
  }
}

test "the switch is suggested for exactly a tenth of the grain, and not for less" (
  answers: Answers,
  minutes: u8,
) {
  plan = plan_for(answers, budget_ms: 6000 + 60_000 * Int(minutes)) else panic("one sample fits")
  expect (suggestion_for(plan, plan.grain() * 9.0 / 10.0) is not none) == (plan.grain() > 0.0)
  expect suggestion_for(plan, plan.grain() * 0.900_001) is none

  moved = plan_of(plan.shot.switched())
  if beside(plan).suggestion is some(said) {
    expect said == "Moving samples between layers would leave {words.percent(moved.grain())} grain."
    expect moved.grain() < 0.900_001 * plan.grain()
  } else {
    expect moved.grain() >= 0.9 * plan.grain()
  }
}

test "the suggestion goes by the caps that are remembered, and there's none if they don't fit" {
  expect beside(plan_of(capped([:as_tested, :uncapped, :uncapped], "21.3").switched())).suggestion
    == "Moving samples between layers would leave 3.5% grain."
  expect beside(plan_of(capped([:uncapped, :uncapped, :trace]).switched())).suggestion is none
}

// With the switch off, the fog has 254 samples and the bounce light 318, which leave 1.505%.
test "caps that make the frame worse are warned of, even if the figures look the same" {
  var shot = capped([:as_tested, :uncapped, :trace], "67.7")
  shot.farm.deadline += 9h
  said = beside(plan_of(shot))
  expect said.is_warning
  expect said.text.ends_with("grain slightly worse than the 1.5% with the switch off.")
}

// Outside a page, a date's text is made up at random.
fn undated_summary(plan: Plan) -> Text {
  text = summary.copied_text(Worksheet {}, plan)
  text.cut_text("Expected to finish").0
}

test "with the switch on, the note and what's copied say just what's true of the counts" (
  caps: [Cap; 3],
  tenths: u16,
) {
  var shot = capped(caps)
  shot.farm.budget_ms = 360_000 * (8 + Int(tenths) % each(300, 3000))
  shot.farm.deadline += 99h
  plan = Plan.of(shot) else return
  off = plan_of(shot.switched())
  Note { text: note, is_warning, suggestion } = beside(plan)
  expect suggestion is none and note.contains(words.percent(off.grain()))
  expect is_warning == (plan.grain() > off.grain() + 1e-9) and note.contains("worse") == is_warning
  expect not note.contains("are cut") and (plan.is_saturated() or not note.contains("give back"))

  copied = undated_summary(plan)
  for count in plan.counts {
    (layer, cap) = (count.pass.layer, count.pass.cap)
    named = "{layer.noun} ({words.percent(count.grain())} grain)"
    is_lowered = count.samples < count.pass.test_samples
    expect note.contains(layer.noun) == is_lowered and note.contains(named) == is_lowered
    expect copied.contains(named) == is_lowered
    expect copied.contains("\n{layer.label} cap: {cap.label}.\n") == (cap != :uncapped)
  }

  copied_off = undated_summary(off)
  expect not copied_off.contains("cap") and not copied_off.contains("lowered")
}
