import ./helpers {
  Backdrop, Filter, is_close, painted, reading, verdict, with_grain, with_scatter, with_squares,
}
import ./picture { Picture }

// The standard deviation of what was added to `clean`, in percent of white.
fn true_grain(patch: Picture, clean: Picture) -> F64 {
  changes =
    List.filled_by(4096, i => patch.at(i % 64, i / 64).luma() - clean.at(i % 64, i / 64).luma())
  average = changes.sum() / 4096.0
  (changes.sum(it => (it - average).powi(2)) / 4096.0).sqrt() / 2.55
}

// Grain of any shape has to read as its standard deviation, if that's from 1% to 12%.
fn expect_reads_truly(patch: Picture, clean: Picture) {
  percent = true_grain(patch, clean)
  if 1.0 <= percent <= 12.0 { expect is_close(reading(patch).grain, percent) }
}

test "the sparse grain at a soft shadow's edge is measured, and has no specks" {
  (level, percent, other, about) =
    each((160.0, 6, 120.0, 3.7), (100.0, 6, 135.0, 3.3), (160.0, 4, 120.0, 3.1))
  clean = painted((_, _) => level)
  for seed in 0..20 {
    patch = with_scatter(clean, percent, other - level, :sharp, seed)
    found = reading(patch)
    expect is_close(found.grain, true_grain(patch, clean)) and is_close(found.grain, about)
    expect found.specks == 0
  }
}

test "scattered pixels, darker or brighter, from 3% of the loupe to half of it, are grain" {
  set_time_limit(120s)
  backdrop = Backdrop.all[each(0..Backdrop.all.size)]
  var seed = 1000 * Int(backdrop)
  for filter in Filter.all {
    for percent in [3, 4, 6, 8, 10, 13, 17, 25, 50] {
      for change in [-55.0, -30.0, -16.0, 10.0, 20.0, 35.0] {
        seed += 1
        patch = with_scatter(backdrop.picture(), percent, change, filter, seed)
        expect_reads_truly(patch, backdrop.picture())
        found = reading(patch)
        expect found.grain is not none and (change > 20.0 or found.specks == 0)
      }
    }
  }
}

test "scattered pixels add to other grain, and to each other, and may be black" {
  set_time_limit(120s)
  clean = Backdrop.plain.picture()
  var seed = 0
  for percent in [3, 5, 9] {
    for change in [-120.0, -60.0, -30.0, -15.0, 15.0, 30.0] {
      seed += 1
      patch = with_scatter(clean, percent, change, :sharp, seed)
      expect_reads_truly(patch, clean)
      expect_reads_truly(with_scatter(patch, percent, -change / 4.0, :sharp, 100 + seed), clean)
      for grain in [0.5, 1.0, 2.0, 4.0, 8.0] {
        expect_reads_truly(with_grain(patch, grain, Filter.all[seed % 2], 200 + seed), clean)
      }
    }
  }
}

test "black and flat areas don't water scattered pixels down" {
  clean = painted((_, _) => 160.0)
  for level in [0.0, 160.0, 255.0] {
    for (covered, percent) in [(12, 4), (21, 6), (32, 6), (42, 9)] {
      patch = with_scatter(clean, percent, -40.0, :sharp, covered)
      found = reading(painted((x, y) => if y < covered { level } else { patch.at(x, y).luma() }))
      expect is_close(found.grain, true_grain(patch, clean))
    }
  }
}

test "specks among scattered pixels are all counted, and add no grain" {
  set_time_limit(120s)
  clean = painted((_, _) => 100.0)
  for width in 1..=4 {
    for (percent, change) in [(3, -40.0), (3, 35.0), (6, -40.0), (6, 35.0), (12, 20.0)] {
      patch = with_scatter(clean, percent, change, :sharp, 10 * width + percent)
      found = reading(with_squares(patch, width))
      expect is_close(found.grain, true_grain(patch, clean)) and found.specks == 9
    }
  }
}

test "a swarm of pixels that stand out as specks do isn't grain" {
  for percent in 1..=6 {
    for change in [60.0, 155.0] {
      found = reading(with_scatter(painted((_, _) => 100.0), percent, change, :sharp, percent))
      expect found.grain == 0.0 and found.specks > 20
    }
  }
}

test "thin lines, corners and small squares aren't scattered pixels" {
  for level in [60.0, 90.0, 150.0] {
    for (across, down) in [(1, 0), (0, 1), (1, 1), (1, -1)] {
      lines = painted((x, y) => if (across * x + down * y + 64) % 24 == 0 { level } else { 120.0 })
      expect verdict(lines) == (:clean, 0)
    }

    for width in 5..=8 {
      tiles = painted((x, y) => if x % 16 < width and y % 16 < width { level } else { 120.0 })
      expect verdict(tiles) == (:clean, 0)
    }
  }
}
