const fog = Pass { layer: :fog, grain: :heavy, reach: :half, test_samples: 4, test_ms: 10_001 }

test "four times the samples halve the grain" {
  expect fog.grain_at(4) == 8.0
  expect fog.grain_at(16) == 4.0
  expect fog.grain_at(1) == 16.0
}

test "a layer's noise counts only for the part of the frame that it lights" {
  expect fog.noise_at(4) == 32.0
}

test "time is rounded up" {
  expect fog.ms_at(8) == 20_002
  expect fog.ms_at(1) == 2501
}

test "enough samples bring the grain down to where it can't be seen" {
  expect fog.enough_samples() == 1024
  expect fog.grain_at(1024) == invisible_percent
  expect Pass { ..fog, test_samples: 1000 }.enough_samples() == max_samples
}

test "a clean layer shows grain only if it loses samples" {
  clean = Pass { ..fog, grain: :clean, test_samples: 10 }
  expect clean.grain_at(10) == 0.0
  expect clean.grain_at(2) == 1.0
}

test "exactly on a cap keeps it, however little of the frame the layer lights" {
  expect Pass { ..fog, cap: :trace, reach: :tenth }.samples_for_cap() == 256
  expect Pass { ..fog, cap: :heavy }.samples_for_cap() == 4
  expect Pass { ..fog, cap: :invisible, grain: :clean, test_samples: 100 }.samples_for_cap() == 50
}

// Seven samples leave 6.047%, which is shown as 6.0%.
test "a cap goes by the unrounded grain" {
  expect Pass { ..fog, cap: :coarse }.samples_for_cap() == 8
}

test "no cap needs one sample, and As tested needs the test's" {
  expect fog.samples_for_cap() == 1
  expect Pass { ..fog, cap: :as_tested, grain: each(:clean, :heavy) }.samples_for_cap() == 4
}

test "a cap can need 100,000 samples, but no more" {
  faint = Pass { ..fog, grain: :faint, cap: :trace, test_samples: 25_000 }
  expect faint.samples_for_cap() == max_samples
  expect Pass { ..faint, test_samples: 25_001 }.samples_for_cap() is none
}

test "each swatch is a cap, whose count is the first with no more grain than that" (drawn: Pass) {
  var limits: List<(Cap, F64)> = [(:invisible, 0.5)]
  for swatch in Grain.all[1..] {
    cap = Cap.from_name(swatch.name) else panic("each swatch is a cap")
    expect cap.label == "{swatch.label} ({swatch.percent}%)"
    limits.push((cap, F64(swatch.percent)))
  }

  for (cap, percent) in limits {
    fewest = Pass { ..drawn, cap }.samples_for_cap() else (max_samples + 1)
    if fewest <= max_samples { expect drawn.grain_at(fewest) <= percent + 1e-9 }
    if fewest > 1 { expect drawn.grain_at(fewest - 1) > percent + 1e-9 }
  }
}
