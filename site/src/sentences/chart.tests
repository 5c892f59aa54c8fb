import random
import ../helpers { shot_of }
import ../rules/layers { Grain, Layer, Reach }
import ../rules/planner

fn tenths_in(grain: F64) -> Int { (10.0 * grain).round().to_int() else panic("it's small") }
fn as_percent(tenths: Int) -> Text { "{tenths / 10}.{tenths % 10}%" }

// The second and third layers are often alike, so that they tie.
fn drawn_plan(seed: Int) -> Plan {
  var rng = random.new(seed)
  drawn = List.filled_by(
    3,
    _ => (Grain.all[rng.below(8)], 4 + rng.below(30), 5 + rng.below(60), Reach.all[rng.below(4)]),
  )

  layers = [(Layer.bounce, drawn[0]), (Layer.glass, drawn[1]), (Layer.fog, drawn[1 + rng.below(2)])]
  var sheet = shot_of(
    240,
    ["40", "300", "3000"][rng.below(3)],
    layers.map(((layer, it)) => (layer, it.0, it.1, it.2)),
  )

  for (layer, it) in layers { sheet.reaches[layer] = it.3 }
  sheet.moves_samples = rng.below(2) == 0
  planner.plan_for(sheet, Clock.now()) else panic("the test's settings fit")
}

// This raises every layer by sums of its own.
test "the chart's sentence never offers fewer hours that leave a layer grainier, without naming it" {
  set_time_limit(120s)
  var named = 0, unnamed = 0
  for seed in 0..600 {
    plan = drawn_plan(seed)
    said = against_even(plan, tradeoff.compare(plan)?.even_ms else continue)
    factor = (plan.shot.grain() / plan.grain()).powi(2)
    is_cheaper = factor * F64(plan.shot.test_ms()) < F64(plan.frame_ms())
    var furthest = 0, expected = "to look this clean."
    for count in plan.counts {
      (even, own) =
        (tenths_in(F64(count.pass.grain.percent) / factor.sqrt()), tenths_in(count.grain()))
      if is_cheaper and even - own > furthest {
        furthest = even - own
        expected =
          "leave {count.pass.layer.noun} at {as_percent(even)}, against {as_percent(own)} in"
      }
    }

    expect said.contains(expected) and said.contains("look this clean") == (furthest == 0)
    if furthest > 0 { named += 1 } else { unnamed += 1 }
  }

  expect named > 50 and unnamed > 50
}
