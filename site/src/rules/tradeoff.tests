import ./pass { Pass }

// The clean layer takes 30 s of the test's 50, and the fog 10 s. A frame may take 80 s.
fn foggy_shot() -> Shot {
  fog = Pass { layer: :fog, grain: :heavy, reach: :all_over, test_samples: 100, test_ms: 10_000 }
  start = Moment.epoch()
  Shot {
    passes: [Pass { ..fog, layer: :direct, grain: :clean, test_ms: 30_000 }, fog],
    setup_ms: 10_000,
    farm: Farm {
      frames: 90,
      machines: 9,
      budget_ms: 2 * hour_ms,
      reserve: 0,
      start,
      deadline: start + 9h,
    },
  }
}

test "halving the grain evenly takes four times the samples in every layer" {
  comparison = compare(Plan.of(foggy_shot()) else panic("it fits")) else panic("it helps")
  expect comparison.even_ms == 90 * 170_000
  expect comparison.even[0] == Point { hours: 1.25, grain: 8.0 }
  for i, even in comparison.even {
    frame_seconds = even.hours * 40.0
    expect even.grain.is_near(8.0 * (40.0 / (frame_seconds - 10.0)).sqrt(), 1e-9)
    expect comparison.targeted[i].grain.is_near(8.0 * (10.0 / (frame_seconds - 40.0)).sqrt(), 0.04)
  }
}

test "the stops begin just below the test's own cost" {
  expect budget_stops(foggy_shot())[..4] == [10, 12, 15, 20].map(tenths => tenths * 360_000)
}

test "any shot has stops, and a comparison if its plan helps" (
  first: Pass,
  second: Pass,
  given: Farm,
) {
  shot = Shot { passes: [first, second], setup_ms: 0, farm: given }
  round = budget_stops(Shot { ..shot, farm: Farm { ..given, budget_ms: 1 } })[1..]
  expect round.size == stop_count
  expect budget_stops(shot)
    == (round.filter(it => it != given.budget_ms) + [given.budget_ms]).sorted()
  plan = Plan.of(shot) else return
  expect (compare(plan) is not none) == plan.counts.any(it => it.samples > it.pass.test_samples)
}

test "with the switch on, the curve has the plan, and no point that's short of the caps" (
  first: Pass,
  second: Pass,
  given: Farm,
) {
  start = Moment.epoch()
  roomy = Farm { ..given, start, deadline: start + 60_000_000h }
  shot = Shot { passes: [first, second], setup_ms: 0, farm: roomy, moves_samples: true }
  plan = Plan.of(shot) else return
  expect (compare(plan) is not none) == (plan.grain() < shot.grain())
  points = compare(plan)?.targeted else return
  own_hours = F64(plan.farm_ms()) / F64(hour_ms)
  expect points.any(it => it.grain == plan.grain() and it.hours.is_near(own_hours, 1e-6))
  least_hours = F64(given.frames * (shot.capped_ms() else panic("there's a plan"))) / F64(hour_ms)
  for i, point in points {
    expect point.hours >= least_hours - 1e-6 and point.grain <= shot.grain()
    expect i == 0 or points[i - 1].hours <= point.hours
  }
}

// Samples take 0.3 s in the clean layer and 0.1 s in the fog, and the best split gives the fog
// 27.7 of them for each of the other's, until that has its 100.
test "with the switch on, the curve is that of moved samples, from before the test's hours" {
  plan = Plan.of(foggy_shot().switched()) else panic("it fits")
  points = compare(plan)?.targeted else panic("it helps")
  expect points[0].hours < 0.6 and points[0].grain > 7.0
  for point in points {
    best = ((640.0.sqrt() + 7.5.sqrt()).powi(2) / (point.hours * 40.0 - 10.0) - 0.25).sqrt()
    if point.hours < 7.0 { expect point.grain.is_near(best, 0.01 * best) }
  }
}
