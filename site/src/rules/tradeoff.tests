import ./pass { Pass }

// The clean layer takes 30 s of the test's 50, and the fog 10 s. A frame may take 80 s.
fn foggy_shot() -> Shot {
  fog = Pass { layer: :fog, grain: :heavy, reach: :all_over, test_samples: 100, test_ms: 10_000 }
  start = Moment.epoch()
  Shot {
    passes: [Pass { ..fog, layer: :direct, grain: :clean, test_ms: 30_000 }, fog],
    setup_ms: 10_000,
    farm: Farm {
      frames: 90,
      machines: 9,
      budget_ms: 2 * hour_ms,
      reserve: 0,
      start,
      deadline: start + 9h,
    },
  }
}

test "halving the grain evenly takes four times the samples in every layer" {
  comparison = compare(Plan.of(foggy_shot()) else panic("it fits")) else panic("it helps")
  expect comparison.even_ms == 90 * 170_000
  expect comparison.even[0] == Point { hours: 1.25, grain: 8.0 }
  for i, even in comparison.even {
    frame_seconds = even.hours * 40.0
    expect even.grain.is_near(8.0 * (40.0 / (frame_seconds - 10.0)).sqrt(), 1e-9)
    expect comparison.targeted[i].grain.is_near(8.0 * (10.0 / (frame_seconds - 40.0)).sqrt(), 0.04)
  }
}

test "the stops begin just below the test's own cost" {
  expect budget_stops(foggy_shot())[..4] == [10, 12, 15, 20].map(tenths => tenths * 360_000)
}

test "any shot has stops, and a comparison if its plan helps" (
  first: Pass,
  second: Pass,
  given: Farm,
) {
  shot = Shot { passes: [first, second], setup_ms: 0, farm: given }
  round = budget_stops(Shot { ..shot, farm: Farm { ..given, budget_ms: 1 } })[1..]
  expect round.size == stop_count
  expect budget_stops(shot)
    == (round.filter(it => it != given.budget_ms) + [given.budget_ms]).sorted()
  plan = Plan.of(shot) else return
  expect (compare(plan) is not none) == plan.settings.any(it => it.samples > it.pass.test_samples)
}
