import random
import ./helpers {
  Backdrop, Filter, flat, grainy_grey, grey, is_close, painted, reading, verdict, with_grain,
  with_squares,
}
import ./measure { Reading }

test "nine white squares up to 4 pixels across are nine specks, on grey, in grain and on black" {
  width = each(1..=4)
  on_grey = with_squares(painted((_, _) => 90.0), width)
  expect verdict(on_grey) == (:clean, 9)
  expect verdict(with_grain(on_grey, 4.0, :sharp, width)) == (:medium, 9)
  on_black = with_squares(Picture.black(64, 64), width)
  expect reading(on_black) == Reading { grain: none, specks: 9 }
}

test "wider squares are neither specks nor grain" {
  expect verdict(with_squares(painted((_, _) => 90.0), each(5..=8))) == (:clean, 0)
}

// Scatters up to nine spots, each in a place of its own, and returns how many. `level_in` is given
// a pixel's place in a spot's square of 4 × 4, and the level that was there.
fn add_spots(edit patch: Picture, seed: Int, level_in: fn(Int, Int, F64) -> F64) -> Int {
  var rng = random.new(seed)
  count = 1 + rng.below(9)
  for spot in 0..count {
    (left, top) = (1 + spot % 3 * 22 + rng.below(15), 1 + spot / 3 * 22 + rng.below(15))
    for i in 0..16 {
      (x, y) = (left + i % 4, top + i / 4)
      patch.set(x, y, grey(level_in(i % 4, i / 4, patch.at(x, y).luma())))
    }
  }

  count
}

// Whether the pixel is part of a shape that fits in 4 × 4. Some are round, slanted or bent.
fn is_in_shape(shape: Int, x: Int, y: Int) -> Bool {
  match shape {
    16 => not (x % 3 == 0 and y % 3 == 0)
    17 => (x - 1).abs() + (y - 1).abs() <= 1
    18 => x == y
    19 => x + y == 3
    20 => x == 3 or y == 3
    21 => x / 2 != y / 2
    else => x <= shape % 4 and y <= shape / 4
  }
}

test "a bright spot of any shape up to 4 pixels across is one speck, and adds no grain" {
  set_time_limit(120s)
  var seed = 0
  for shape in 0..22 {
    for backdrop in Backdrop.all {
      for percent in [0.0, 1.0, 2.0] {
        seed += 1
        var patch = with_grain(backdrop.picture(), percent, Filter.all[seed % 2], seed)
        before = reading(patch).grain else panic("the backdrop is lit")
        count = add_spots(edit patch, seed, (x, y, was) => if is_in_shape(shape, x, y) {
          255.0
        } else {
          was
        })

        found = reading(patch)
        expect found.specks == count and is_close(found.grain, before)
      }
    }

    for (around, level) in [(0.0, 43.0), (0.0, 255.0), (90.0, 131.0), (210.0, 255.0)] {
      var patch = painted((_, _) => around)
      count = add_spots(edit patch, shape, (x, y, was) => if is_in_shape(shape, x, y) {
        level
      } else {
        was
      })

      found = reading(patch)
      expect found.specks == count and (found.grain else 0.0) == 0.0
    }
  }
}

// The share of a firefly's light that the soft filter gives to each of four pixels in a row, if it
// fell in one pixel or was split between two.
const firefly_shares: List<List<F64>> = [[1.0, 5.0, 1.0, 0.0], [0.5, 3.0, 3.0, 0.5]]

test "a firefly that a pixel filter has spread is one speck, however bright" {
  set_time_limit(120s)
  var seed = 0
  for times_white in [3.0, 5.0, 8.0, 9.0, 10.0, 30.0, 100.0, 1e3, 1e6] {
    for shares in firefly_shares {
      for (around, percent) in [(0.0, 0.0), (30.0, 0.0), (90.0, 0.0), (90.0, 2.0), (120.0, 6.0)] {
        seed += 1
        var patch = with_grain(painted((_, _) => around), percent, :soft, seed)
        count = add_spots(edit patch, seed, (x, y, was) => {
          light = (was / 255.0).pow(2.2) + times_white * shares[x] * shares[y] / 49.0
          255.0 * light.pow(1.0 / 2.2)
        })

        found = reading(patch)
        expect found.specks == count and is_close(found.grain else 0.0, percent)
      }
    }
  }
}

test "white pixels in soft grain are specks" {
  var patch = grainy_grey(4.0, :soft)
  for (x, y) in [(10, 12), (45, 20), (30, 50)] { patch.set(x, y, grey(255.0)) }
  expect verdict(patch) == (:medium, 3)
}

test "specks in grain up to Heavy, sharp or soft, are all counted and add no grain" {
  set_time_limit(120s)
  for filter in Filter.all {
    for percent in 1..=8 {
      for width in 1..=2 {
        var patch = grainy_grey(F64(percent), filter, 10 * percent + width)
        for speck in 0..9 {
          (left, top) = (10 + speck % 3 * 20, 10 + speck / 3 * 20)
          for i in 0..width * width { patch.set(left + i % width, top + i / width, grey(255.0)) }
        }

        found = reading(patch)
        expect is_close(found.grain, F64(percent)) and found.specks == 9
      }
    }
  }
}

// White is only 6.2 times this grain above the grey, so the grain round a speck can still hide it.
test "in Heavy grain on mid-grey, 99 in 100 white specks of each width are counted" {
  set_time_limit(120s)
  width = each(1..=4)
  var specks = 0
  for seed in 0..100 {
    grainy = with_grain(painted((_, _) => 128.0), 8.0, Filter.all[seed % 2], seed)
    found = reading(with_squares(grainy, width))
    expect found.grain is not none
    specks += found.specks
  }

  expect 891 <= specks <= 900
}

test "the brightest pixels of real grain aren't specks" {
  set_time_limit(120s)
  for filter in Filter.all {
    for seed in 0..100 {
      found = reading(grainy_grey(F64(5 + seed % 8), filter, seed))
      expect found.grain is not none and found.specks == 0
    }
  }
}

test "on black a dim speck counts, and so does a bright one with a glow round it" {
  dim = painted((x, y) => if (x, y) == (9, 9) { 43.0 } else { 0.0 })
  expect reading(dim) == Reading { grain: none, specks: 1 }
  glow = painted((x, y) => 255.0 * (-F64((x - 30).pow(2) + (y - 30).pow(2)) / 2.0).exp())
  expect reading(glow) == Reading { grain: none, specks: 1 }
}

// The lit strip has grain, and runs from far too narrow to measure to wide enough.
test "specks in the dark are all counted, however little is lit, and grain isn't taken for one" {
  set_time_limit(120s)
  var rng = random.new(1)
  for lit_rows in [0, 3, 6, 9, 12, 24] {
    for percent in [0.0, 4.0, 8.0, 12.0] {
      for filter in Filter.all {
        grainy = grainy_grey(percent, filter, rng.below(1000))
        dark = F64(rng.below(6))
        var patch = painted((x, y) => if y < lit_rows { grainy.at(x, y).luma() } else { dark })
        expect reading(patch).specks == 0

        count = 1 + rng.below(8)
        for speck in 0..count {
          (left, top, width) = (8 * speck, 30 + rng.below(33), 1 + rng.below(2))
          for i in 0..width * width { patch.set(left + i % width, top + i / width, grey(255.0)) }
        }

        expect reading(patch).specks == count
      }
    }
  }
}

test "a speck is up to 2 pixels across in a corner of the picture, and up to 4 on its edge" {
  for (left, width, specks) in [(0, 2, 1), (0, 3, 0), (30, 4, 1)] {
    patch = painted((x, y) => if left <= x < left + width and y < width { 255.0 } else { 90.0 })
    expect verdict(patch) == (:clean, specks)
  }
}

test "an edge that cuts off a corner of the picture isn't a speck, and nor is a wider square's corner" {
  (across, down, size) = (each(0, 63), each(0, 63), each(2..=8))
  triangle =
    painted((x, y) => if (x - across).abs() + (y - down).abs() <= size { 255.0 } else { 90.0 })
  square =
    painted((x, y) => if max((x - across).abs(), (y - down).abs()) <= size { 255.0 } else { 90.0 })
  expect verdict(triangle) == (:clean, 0) and verdict(square) == (:clean, 0)
}

test "a wider shape isn't a speck wherever the loupe cuts it, and a speck counts only inside it" {
  var picture = flat(grey(90.0), size: 160)
  for y in 0..160 {
    for x in 0..160 {
      if (x - 80).abs() + (y - 80).abs() <= 4 or (x / 3, y / 3) == (20, 30) {
        picture.set(x, y, grey(255.0))
      }
    }
  }

  for x in 40..=120 {
    specks = if x - 32 <= 60 { 1 } else { 0 }
    expect measure.measure(picture, Spot { x, y: 80 }, 64) == Reading { grain: 0.0, specks }
  }
}
