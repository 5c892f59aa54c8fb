// The flaws that the preview shows on each side, with an item for each of `Layer.all`.
import ../rules/layers { Layer }
import ../rules/plan { Plan }
import ../rules/worksheet { Worksheet }
import ./simulate { Flaws }

pub fn as_reported(sheet: Worksheet, layer: Layer) -> Flaws {
  if not sheet.has(layer) { return Flaws {} }
  Flaws { grain: F64(sheet.grain(layer)?.percent else 0), specks: sheet.sighting(layer).amount }
}

pub fn before(sheet: Worksheet) -> List<Flaws> { Layer.all.map(layer => as_reported(sheet, layer)) }

// Samples change only the grain. Specks stay unless they're fireflies and those are fixed.
pub fn after(sheet: Worksheet, plan: Plan, fixes_fireflies: Bool) -> List<Flaws> {
  var flaws = before(sheet)
  for count in plan.counts { flaws[Int(count.pass.layer)].grain = count.grain() }
  for (layer, diagnosis) in sheet.diagnoses() {
    if fixes_fireflies and diagnosis.is_fireflies() { flaws[Int(layer)].specks = :no_specks }
  }

  flaws
}
