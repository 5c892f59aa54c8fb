import ../rules/farm { Reserve }
import ../rules/layers { Cap, Layer }
import ../rules/pass { max_test_ms }
import ./helpers { FewFrames, Hundredths, capped, counts_with }

// One sample leaves 4.97% of grain in the direct light, which keeps a cap of 6%.
test "caps that don't fit are named only if they need more than one sample" {
  expect why_no_plan(capped([:coarse, :uncapped, :trace]))
    == "The cap on the fog doesn't fit. That would take 26.3 farm hours and a deadline 2 h 12 min after the start."
  expect why_no_plan(capped([:medium, :as_tested, :uncapped], hours: "0.1"))
    == "The caps on the direct light and the bounce light don't fit. That would take 10.8 farm hours."

  one_each = "Not even one sample in each layer fits. That would take 0.8 farm hours."
  expect why_no_plan(capped([:coarse, :uncapped, :uncapped], hours: "0.1")) == one_each
  expect why_no_plan(capped([:coarse, :uncapped, :trace], hours: "0.1").switched()) == one_each
}

test "a cap that needs too many samples is named, and no hours are asked for" {
  var shot = capped([:as_tested, :invisible, :invisible])
  shot.passes[2].test_samples = 1000
  expect why_no_plan(shot) == "The cap on the fog needs over 100,000 samples."
  shot.passes[1].test_samples = 6251
  shot.farm.deadline = shot.farm.start
  expect why_no_plan(shot)
    == "The deadline isn't after the start, so there's no time to render in. The caps on the bounce light and the fog each need over 100,000 samples."
}

// Six layers take 576,000 hours each, for a million frames, and nine tenths is kept in reserve.
test "the most that caps can need is given exactly" {
  var shot = capped([:invisible, :invisible, :invisible])
  slowest = Pass { ..shot.passes[0], grain: :severe, test_samples: 1, test_ms: max_test_ms }
  shot.passes = Layer.all.map(layer => Pass { ..slowest, layer })
  shot.setup_ms = max_test_ms
  shot.farm = Farm { ..shot.farm, frames: 1_000_000, machines: 1, reserve: 90 }
  expect why_no_plan(shot)
    .ends_with("34,570,000,000,000 farm hours and a deadline 34,570,000,000,000 h after the start.")
}

test "the hours that caps ask for are enough, and a hundredth less isn't" (
  caps: [Cap; 3],
  frames: FewFrames,
  reserve: Reserve,
) {
  var shot = capped(caps)
  shot.farm = Farm { ..shot.farm, frames, reserve, budget_ms: 1, deadline: shot.farm.start + 9999h }
  said = why_no_plan(shot).words().list()
  expect said[said.size - 2..].join(" ") == "farm hours."
  asked = Hundredths.read(said[said.size - 3].replace(",", ""))?.units else 0
  expect counts_with(shot, asked) is not none and counts_with(shot, asked - 1) is none
}
