const fog = Pass { layer: :fog, grain: :heavy, reach: :half, test_samples: 4, test_ms: 10_001 }

test "four times the samples halve the grain" {
  expect fog.grain_at(4) == 8.0
  expect fog.grain_at(16) == 4.0
  expect fog.grain_at(1) == 16.0
}

test "a layer's noise counts only for the part of the frame that it lights" {
  expect fog.noise_at(4) == 32.0
}

test "time is rounded up" {
  expect fog.ms_at(8) == 20_002
  expect fog.ms_at(1) == 2501
}

test "enough samples bring the grain down to where it can't be seen" {
  expect fog.enough_samples() == 1024
  expect fog.grain_at(1024) == invisible_percent
  expect Pass { ..fog, test_samples: 1000 }.enough_samples() == max_samples
}

test "a clean layer shows grain only if it loses samples" {
  clean = Pass { ..fog, grain: :clean, test_samples: 10 }
  expect clean.grain_at(10) == 0.0
  expect clean.grain_at(2) == 1.0
}
