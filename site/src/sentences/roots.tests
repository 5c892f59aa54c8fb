import ../helpers { lopsided_shot, nine }
import ../rules/layers { Layer }
import ../rules/planner
import ../rules/worksheet { Worksheet }

// All that's said of the sheet's squared settings, apart from their figures.
fn said_of(sheet: Worksheet) -> List<Text> {
  plan = planner.plan_for(sheet, nine) else panic("the shot has a plan")
  given = Squares.of(plan) else return [why_no_settings(plan)]
  given.layers.map(line) + given.layers.filter_map(departure)
}

test "nearest settings need no reason" {
  expect said_of(lopsided_shot("16.9", moves_samples: true))
    == ["Direct light: 4 (16 samples)", "Bounce light: 9 (81 samples)", "Fog: 8 (64 samples)"]
}

// The plan is 100, 100 and 7. Nine samples of fog would take 21.4 hours.
test "a setting that's rounded down for the budget says so" {
  expect said_of(lopsided_shot("21.2"))[2..] == [
    "Fog: 2 (4 samples)",
    "Fog is set to 2 and not 3, so that the frames fit the farm hours and the deadline.",
  ]
}

test "so does a clean layer that's rounded down" {
  var sheet = lopsided_shot()
  sheet.typed[:samples(:direct)] = "80"
  expect said_of(sheet)[3..] == [
    "Direct light is set to 8 and not 9, since a clean layer gets no more samples than in its test.",
  ]
}

// The plan is 50, 86 and 69, and 49 samples would leave the direct light just over its cap. The
// fog pays, which leaves a noise of 400/81 + 256/49, where the bounce light would leave 656/64.
test "so does a layer that's rounded up for its cap, and one that pays for it" {
  var sheet = lopsided_shot(moves_samples: true)
  sheet.caps[:direct] = :invisible
  expect said_of(sheet) == [
    "Direct light: 8 (64 samples)",
    "Bounce light: 9 (81 samples)",
    "Fog: 7 (49 samples)",
    "Direct light is set to 8 and not 7, to keep its cap.",
    "Fog is set to 7 and not 8, so that the frames fit the farm hours and the deadline.",
  ]
}

// Mild needs 29 samples of fog, and the next square is 36.
test "caps that fit only without squaring ask for just enough" {
  var sheet = lopsided_shot("4.29", moves_samples: true)
  sheet.caps[:fog] = :mild
  expect said_of(sheet)
    == ["The cap on the fog doesn't fit with squared settings. That would take 4.3 farm hours."]
  sheet.typed[:hours] = "4.3"
  expect said_of(sheet)[..3]
    == ["Direct light: 1 (1 sample)", "Bounce light: 1 (1 sample)", "Fog: 6 (36 samples)"]
  sheet.caps[:bounce] = :severe
  sheet.deadline = sheet.start.map(it => it + 22m)
  expect said_of(sheet) == [
    "The caps on the bounce light and the fog don't fit with squared settings. That would take 4.6 farm hours and a deadline 23 min after the start.",
  ]
}

test "a cap that needs a square that its layer can't have is named" {
  var sheet = lopsided_shot(moves_samples: true)
  for (layer, count) in [(Layer.direct, "50"), (:fog, "100000")] {
    sheet.typed[:samples(layer)] = count
    sheet.caps[layer] = :as_tested
  }

  expect said_of(sheet) == [
    "The cap on the direct light needs a setting of 8 (64 samples), but a clean layer gets no more samples than in its test. The cap on the fog needs a setting of 317 (100,489 samples), but a layer gets no more than 100,000 samples.",
  ]
}
