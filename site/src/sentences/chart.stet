// The sentence above the chart.
import ../rules/count { Count }
import ../rules/plan { Plan }
import ../rules/shown
import ../rules/tradeoff
import ../words

// How the plan compares with raising every layer alike, which would take `even_ms`.
pub fn against_even(plan: Plan, even_ms: Int) -> Text {
  opening = "Raising every layer alike would take about {words.rough_hours(even_ms)} farm hours"
  hours = words.hours(plan.farm_ms())
  if even_ms < plan.farm_ms() and left_grainiest(plan) is some((count, even)) {
    layer =
      "{count.pass.layer.noun} at {words.percent(even)}, against {words.percent(count.grain())}"
    return "{opening}, and this plan takes {hours}. But that would match only the frame's grain, and leave {layer} in this plan."
  }

  "{opening} to look this clean. This plan takes {hours}."
}

// The first of the layers whose figure would be furthest above the plan's, and its grain then.
fn left_grainiest(plan: Plan) -> (Count, F64)? {
  var worst: (Count, F64)? = none, worst_tenths = 0
  for count in plan.counts {
    even = tradeoff.even_grain(plan, count.pass)
    tenths = shown.tenths(even) - shown.tenths(count.grain())
    if tenths > worst_tenths and shown.is_grainier(even, count.grain()) {
      (worst, worst_tenths) = ((count, even), tenths)
    }
  }

  worst
}
