import random
import ../rules/specks { Amount }
import ./helpers {
  Filter, brown, flat, grainy_grey, grey, painted, with_grain, with_scatter, with_squares,
}
import ./simulate { Flaws }
import ./tracer

// The picture is the loupe's own size.
fn reading(picture: Picture) -> Reading { measure(picture, Spot { x: 32, y: 32 }, 64) }

fn Reading.swatch(self) -> Grain? { @grain.map(nearest_swatch) }

fn Reading.shows(self, swatch: Grain, specks: Int) -> Bool {
  @swatch() == swatch and @specks == specks
}

fn flawed(grain: Grain, specks: Amount = :no_specks, seed: u32 = 1) -> Picture {
  simulate.swatch(flat(brown, size: 64), Flaws { grain: F64(grain.percent), specks }, seed)
}

test "each swatch measures as itself, and its grain is never taken for specks" {
  for grain in Grain.all {
    for seed in 0..8 {
      found = reading(flawed(grain, seed: u32(seed)))
      expect found.shows(grain, 0)
    }
  }
}

test "specks are counted, and aren't taken for grain" {
  expect reading(flawed(:clean, :few, simulate.swatch_seed)) == Reading { grain: 0.0, specks: 2 }

  // Of this swatch's sixteen specks, four are in pairs that touch, and each pair is one spot.
  for grain in [Grain.clean, :faint, :medium] {
    found = reading(flawed(grain, :many, simulate.swatch_seed))
    expect found.shows(grain, 14)
  }
}

test "a slanted edge and a bright line are neither grain nor specks" {
  var patch = flat(brown, size: 64)
  for y in 0..64 {
    for x in 0..y { patch.set(x, y, Color { red: 40, green: 40, blue: 40 }) }
    patch.set(50, y, Color { red: 255, green: 255, blue: 255 })
  }

  expect reading(patch) == Reading { grain: 0.0, specks: 0 }
}

test "black doesn't water the grain down, and a patch that's all black has no figure for it" {
  var patch = flawed(:coarse)
  for y in 0..40 {
    for x in 0..64 { patch.set(x, y, Color { red: 0, green: 0, blue: 0 }) }
  }

  expect reading(patch).swatch() == :coarse
  expect reading(Picture.black(64, 64)).grain is none
}

test "heavy grain beside a blown highlight isn't called clean" {
  var patch = flawed(:heavy)
  for y in 0..32 {
    for x in 0..64 { patch.set(x, y, grey(255.0)) }
  }

  expect reading(patch).swatch() == :heavy
}

test "the search finds the one grainy part of a picture" {
  var picture = flat(brown, size: 320)
  grainy = flawed(:heavy)
  for y in 0..64 {
    for x in 0..64 { picture.set(192 + x, 32 + y, grainy.at(x, y)) }
  }

  expect grainiest_spot(picture, 64) == Spot { x: 224, y: 64 }
}

fn lit_pixels(patch: Picture) -> Int {
  var count = 0
  for y in 0..patch.height {
    for x in 0..patch.width {
      if patch.at(x, y).luma() >= darkest_lit_luma { count += 1 }
    }
  }

  count
}

test "the search ends inside a grainy ball, and not on its edge" {
  var ball = Picture.black(320, 320)
  for y in 0..320 {
    for x in 0..320 {
      if (x - 160).pow(2) + (y - 160).pow(2) < 120 * 120 { ball.set(x, y, brown) }
    }
  }

  grainy = simulate.layer(ball, Flaws { grain: 4.0 }, 1)
  expect lit_pixels(grainy.patch(grainiest_spot(grainy, 64), 64, 64)) > 64 * 60
}

test "a smoothed patch is clean" {
  expect reading(smoothed(flawed(:severe, :many))).swatch() == :clean
}

test "soft grain is measured in full" {
  expect reading(grainy_grey(4.0, :soft)).grain is some(medium) and 3.4 <= medium <= 4.6
  expect reading(grainy_grey(1.0, :soft)).grain is some(trace) and 0.8 <= trace <= 1.2
}

test "sharp and soft grain are nearest to their own swatch, with no specks" {
  for filter in Filter.all {
    for grain in [Grain.trace, :medium, :heavy, :severe] {
      expect reading(grainy_grey(F64(grain.percent), filter)).shows(grain, 0)
    }
  }
}

test "white pixels in soft grain are specks" {
  var patch = grainy_grey(4.0, :soft)
  for (x, y) in [(10, 12), (45, 20), (30, 50)] { patch.set(x, y, grey(255.0)) }
  expect reading(patch).shows(:medium, 3)
}

test "a ramp and a diagonal edge are clean" {
  expect reading(painted((x, _) => F64(60 + 2 * x))).shows(:clean, 0)
  expect reading(painted((x, y) => if x > y { 180.0 } else { 60.0 })).shows(:clean, 0)
}

// What may lie under the grain, and mustn't change the reading.
type Backdrop = plain | ramp | waves | edge | soft_edge | band | disk

fn Backdrop.picture(self) -> Picture {
  painted((x, y) => match self {
    :plain => 120.0
    :ramp => F64(90 + x)
    :waves => 120.0 + 40.0 * (F64(x + y) / 6.0).sin()
    :edge => if x > y { 180.0 } else { 60.0 }
    :soft_edge => 120.0 + 50.0 * (F64(x - y) / 4.0).tanh()
    :band => if (x - y).abs() < 14 { 170.0 } else { 80.0 }
    :disk => if (x - 32).pow(2) + (y - 32).pow(2) < 22 * 22 { 170.0 } else { 80.0 }
  })
}

// Whether there's a figure, and it's as near to the true one as the README promises.
fn is_close(found: F64?, percent: F64) -> Bool {
  found is some(grain) and grain.is_near(percent, max(0.15 * percent, 0.2))
}

// Any measure of random grain is wrong once in a long while, so these tests fix their seeds.
test "grain from 1% to 12%, sharp or soft and on any backdrop, reads as itself" {
  set_time_limit(120s)
  var seed = 0
  for backdrop in Backdrop.all {
    for filter in Filter.all {
      for halves in 2..=24 {
        seed += 1
        percent = F64(halves) / 2.0
        found = reading(with_grain(backdrop.picture(), percent, filter, seed))
        expect is_close(found.grain, percent)
        expect found.specks == 0
      }
    }
  }
}

test "grain from Faint up reads as itself beside a flat area that fills up to two thirds" {
  set_time_limit(120s)
  var seed = 0
  for filter in Filter.all {
    for percent in [2.0, 4.0, 12.0] {
      for level in [0.0, 40.0, 120.0, 255.0] {
        for covered in 4..=42 by 6 {
          for lean in [0, 1] {
            seed += 1
            grainy = grainy_grey(percent, filter, seed)
            found = reading(painted((x, y) => if y + lean * (x - 32) / 2 < covered {
              level
            } else {
              grainy.at(x, y).luma()
            }))

            expect is_close(found.grain, percent)
          }
        }
      }
    }
  }
}

test "the brightest pixels of real grain aren't specks" {
  set_time_limit(120s)
  for filter in Filter.all {
    for seed in 0..100 {
      found = reading(grainy_grey(F64(5 + seed % 8), filter, seed))
      expect found.grain is not none and found.specks == 0
    }
  }
}

test "specks in grain up to Heavy, sharp or soft, are all counted and add no grain" {
  set_time_limit(120s)
  for filter in Filter.all {
    for percent in 1..=8 {
      for width in 1..=2 {
        var patch = grainy_grey(F64(percent), filter, 10 * percent + width)
        for speck in 0..9 {
          (left, top) = (10 + speck % 3 * 20, 10 + speck / 3 * 20)
          for i in 0..width * width { patch.set(left + i % width, top + i / width, grey(255.0)) }
        }

        found = reading(patch)
        expect is_close(found.grain, F64(percent)) and found.specks == 9
      }
    }
  }
}

// The lit strip has grain, and runs from far too narrow to measure to wide enough.
test "specks in the dark are all counted, however little is lit, and grain isn't taken for one" {
  set_time_limit(120s)
  var rng = random.new(1)
  for lit_rows in [0, 3, 6, 9, 12, 24] {
    for percent in [0.0, 4.0, 8.0, 12.0] {
      for filter in Filter.all {
        grainy = grainy_grey(percent, filter, rng.below(1000))
        dark = F64(rng.below(6))
        var patch = painted((x, y) => if y < lit_rows { grainy.at(x, y).luma() } else { dark })
        expect reading(patch).specks == 0

        count = 1 + rng.below(8)
        for speck in 0..count {
          (left, top, width) = (8 * speck, 30 + rng.below(33), 1 + rng.below(2))
          for i in 0..width * width { patch.set(left + i % width, top + i / width, grey(255.0)) }
        }

        expect reading(patch).specks == count
      }
    }
  }
}

test "on black a dim speck counts, and so does a bright one with a glow round it" {
  dim = painted((x, y) => if (x, y) == (9, 9) { 43.0 } else { 0.0 })
  expect reading(dim) == Reading { grain: none, specks: 1 }
  glow = painted((x, y) => 255.0 * (-F64((x - 30).pow(2) + (y - 30).pow(2)) / 2.0).exp())
  expect reading(glow) == Reading { grain: none, specks: 1 }
}

test "gradients and edges are clean, even when the edges are close together" {
  for backdrop in Backdrop.all { expect reading(backdrop.picture()).shows(:clean, 0) }
  for width in 9..32 {
    stripes = painted((x, y) => if (x + y) / width % 2 == 0 { 170.0 } else { 80.0 })
    expect reading(stripes).swatch() == :clean
  }
}

test "the search prefers soft grain to less grain that's sharp" {
  var picture = flat(grey(120.0), size: 320)
  (soft, sharp) = (grainy_grey(8.0, :soft), grainy_grey(6.0, :sharp))
  for y in 0..64 {
    for x in 0..64 {
      picture.set(192 + x, 32 + y, soft.at(x, y))
      picture.set(32 + x, 192 + y, sharp.at(x, y))
    }
  }

  expect grainiest_spot(picture, 64) == Spot { x: 224, y: 64 }
}

test "the shadows and shading of a traced frame are clean" {
  set_time_limit(120s)
  frame = tracer.trace_frame()
  for picture in [frame.layer(:direct), frame.whole] {
    for y in 32..picture.height by 32 {
      for x in 32..picture.width by 32 {
        found = measure(picture, Spot { x, y }, 64)
        expect found.grain is none or found.shows(:clean, 0)
      }
    }
  }
}

test "nine white squares up to 4 pixels across are nine specks, on grey, in grain and on black" {
  width = each(1..=4)
  on_grey = with_squares(painted((_, _) => 90.0), width)
  expect reading(on_grey).shows(:clean, 9)
  expect reading(with_grain(on_grey, 4.0, :sharp, width)).shows(:medium, 9)
  on_black = with_squares(Picture.black(64, 64), width)
  expect reading(on_black) == Reading { grain: none, specks: 9 }
}

test "wider squares are neither specks nor grain" {
  expect reading(with_squares(painted((_, _) => 90.0), each(5..=8))).shows(:clean, 0)
}

// Scatters up to nine spots, each in a place of its own, and returns how many. `level_in` is given
// a pixel's place in a spot's square of 4 × 4, and the level that was there.
fn add_spots(edit patch: Picture, seed: Int, level_in: fn(Int, Int, F64) -> F64) -> Int {
  var rng = random.new(seed)
  count = 1 + rng.below(9)
  for spot in 0..count {
    (left, top) = (1 + spot % 3 * 22 + rng.below(15), 1 + spot / 3 * 22 + rng.below(15))
    for i in 0..16 {
      (x, y) = (left + i % 4, top + i / 4)
      patch.set(x, y, grey(level_in(i % 4, i / 4, patch.at(x, y).luma())))
    }
  }

  count
}

// Whether the pixel is part of a shape that fits in 4 × 4. Some are round, slanted or bent.
fn is_in_shape(shape: Int, x: Int, y: Int) -> Bool {
  match shape {
    16 => not (x % 3 == 0 and y % 3 == 0)
    17 => (x - 1).abs() + (y - 1).abs() <= 1
    18 => x == y
    19 => x + y == 3
    20 => x == 3 or y == 3
    21 => x / 2 != y / 2
    else => x <= shape % 4 and y <= shape / 4
  }
}

test "a bright spot of any shape up to 4 pixels across is one speck, and adds no grain" {
  set_time_limit(120s)
  var seed = 0
  for shape in 0..22 {
    for backdrop in Backdrop.all {
      for percent in [0.0, 1.0, 2.0] {
        seed += 1
        var patch = with_grain(backdrop.picture(), percent, Filter.all[seed % 2], seed)
        before = reading(patch).grain else panic("the backdrop is lit")
        count = add_spots(edit patch, seed, (x, y, was) => if is_in_shape(shape, x, y) {
          255.0
        } else {
          was
        })

        found = reading(patch)
        expect found.specks == count and is_close(found.grain, before)
      }
    }

    for (around, level) in [(0.0, 43.0), (0.0, 255.0), (90.0, 131.0), (210.0, 255.0)] {
      var patch = painted((_, _) => around)
      count = add_spots(edit patch, shape, (x, y, was) => if is_in_shape(shape, x, y) {
        level
      } else {
        was
      })

      found = reading(patch)
      expect found.specks == count and (found.grain else 0.0) == 0.0
    }
  }
}

// The share of a firefly's light that the soft filter gives to each of four pixels in a row, if it
// fell in one pixel or was split between two.
const firefly_shares: List<List<F64>> = [[1.0, 5.0, 1.0, 0.0], [0.5, 3.0, 3.0, 0.5]]

test "a firefly that a pixel filter has spread is one speck, however bright" {
  set_time_limit(120s)
  var seed = 0
  for times_white in [3.0, 5.0, 8.0, 9.0, 10.0, 30.0, 100.0, 1e3, 1e6] {
    for shares in firefly_shares {
      for (around, percent) in [(0.0, 0.0), (30.0, 0.0), (90.0, 0.0), (90.0, 2.0), (120.0, 6.0)] {
        seed += 1
        var patch = with_grain(painted((_, _) => around), percent, :soft, seed)
        count = add_spots(edit patch, seed, (x, y, was) => {
          light = (was / 255.0).pow(2.2) + times_white * shares[x] * shares[y] / 49.0
          255.0 * light.pow(1.0 / 2.2)
        })

        found = reading(patch)
        expect found.specks == count and is_close(found.grain else 0.0, percent)
      }
    }
  }
}

test "an edge that cuts off a corner of the picture isn't a speck, and nor is a wider square's corner" {
  (across, down, size) = (each(0, 63), each(0, 63), each(2..=8))
  triangle =
    painted((x, y) => if (x - across).abs() + (y - down).abs() <= size { 255.0 } else { 90.0 })
  square =
    painted((x, y) => if max((x - across).abs(), (y - down).abs()) <= size { 255.0 } else { 90.0 })
  expect reading(triangle).shows(:clean, 0) and reading(square).shows(:clean, 0)
}

test "a speck is up to 2 pixels across in a corner of the picture, and up to 4 on its edge" {
  for (left, width, specks) in [(0, 2, 1), (0, 3, 0), (30, 4, 1)] {
    patch = painted((x, y) => if left <= x < left + width and y < width { 255.0 } else { 90.0 })
    expect reading(patch).shows(:clean, specks)
  }
}

test "a wider shape isn't a speck wherever the loupe cuts it, and a speck counts only inside it" {
  var picture = flat(grey(90.0), size: 160)
  for y in 0..160 {
    for x in 0..160 {
      if (x - 80).abs() + (y - 80).abs() <= 4 or (x / 3, y / 3) == (20, 30) {
        picture.set(x, y, grey(255.0))
      }
    }
  }

  for x in 40..=120 {
    specks = if x - 32 <= 60 { 1 } else { 0 }
    expect measure(picture, Spot { x, y: 80 }, 64) == Reading { grain: 0.0, specks }
  }
}

// White is only 6.2 times this grain above the grey, so the grain round a speck can still hide it.
test "in Heavy grain on mid-grey, 99 in 100 white specks of each width are counted" {
  set_time_limit(120s)
  width = each(1..=4)
  var specks = 0
  for seed in 0..100 {
    grainy = with_grain(painted((_, _) => 128.0), 8.0, Filter.all[seed % 2], seed)
    found = reading(with_squares(grainy, width))
    expect found.grain is not none
    specks += found.specks
  }

  expect 891 <= specks <= 900
}

// The standard deviation of what was added to `clean`, in percent of white.
fn true_grain(patch: Picture, clean: Picture) -> F64 {
  changes =
    List.filled_by(4096, i => patch.at(i % 64, i / 64).luma() - clean.at(i % 64, i / 64).luma())
  average = changes.sum() / 4096.0
  (changes.sum(it => (it - average).powi(2)) / 4096.0).sqrt() / 2.55
}

test "the sparse grain at a soft shadow's edge is measured, and has no specks" {
  (level, percent, other, about) =
    each((160.0, 6, 120.0, 3.7), (100.0, 6, 135.0, 3.3), (160.0, 4, 120.0, 3.1))
  clean = painted((_, _) => level)
  for seed in 0..20 {
    patch = with_scatter(clean, percent, other - level, :sharp, seed)
    found = reading(patch)
    expect is_close(found.grain, true_grain(patch, clean)) and is_close(found.grain, about)
    expect found.specks == 0
  }
}

test "a checkerboard of 8-pixel squares is clean, wherever its lines fall" {
  (right, down) = (each(0..8), each(0, 3, 4))
  for (dark, light) in [(100.0, 130.0), (60.0, 180.0)] {
    board =
      painted((x, y) => if ((x + right) / 8 + (y + down) / 8) % 2 == 0 { light } else { dark })
    expect reading(board).shows(:clean, 0)
  }
}

// Grain of any shape has to read as its standard deviation, if that's from 1% to 12%.
fn expect_reads_truly(patch: Picture, clean: Picture) {
  percent = true_grain(patch, clean)
  if 1.0 <= percent <= 12.0 { expect is_close(reading(patch).grain, percent) }
}

test "scattered pixels, darker or brighter, from 3% of the loupe to half of it, are grain" {
  set_time_limit(120s)
  backdrop = Backdrop.all[each(0..Backdrop.all.size)]
  var seed = 1000 * Int(backdrop)
  for filter in Filter.all {
    for percent in [3, 4, 6, 8, 10, 13, 17, 25, 50] {
      for change in [-55.0, -30.0, -16.0, 10.0, 20.0, 35.0] {
        seed += 1
        patch = with_scatter(backdrop.picture(), percent, change, filter, seed)
        expect_reads_truly(patch, backdrop.picture())
        found = reading(patch)
        expect found.grain is not none and (change > 20.0 or found.specks == 0)
      }
    }
  }
}

test "scattered pixels add to other grain, and to each other, and may be black" {
  set_time_limit(120s)
  clean = Backdrop.plain.picture()
  var seed = 0
  for percent in [3, 5, 9] {
    for change in [-120.0, -60.0, -30.0, -15.0, 15.0, 30.0] {
      seed += 1
      patch = with_scatter(clean, percent, change, :sharp, seed)
      expect_reads_truly(patch, clean)
      expect_reads_truly(with_scatter(patch, percent, -change / 4.0, :sharp, 100 + seed), clean)
      for grain in [0.5, 1.0, 2.0, 4.0, 8.0] {
        expect_reads_truly(with_grain(patch, grain, Filter.all[seed % 2], 200 + seed), clean)
      }
    }
  }
}

test "specks among scattered pixels are all counted, and add no grain" {
  set_time_limit(120s)
  clean = painted((_, _) => 100.0)
  for width in 1..=4 {
    for (percent, change) in [(3, -40.0), (3, 35.0), (6, -40.0), (6, 35.0), (12, 20.0)] {
      patch = with_scatter(clean, percent, change, :sharp, 10 * width + percent)
      found = reading(with_squares(patch, width))
      expect is_close(found.grain, true_grain(patch, clean)) and found.specks == 9
    }
  }
}

test "a swarm of pixels that stand out as specks do isn't grain" {
  for percent in 1..=6 {
    for change in [60.0, 155.0] {
      found = reading(with_scatter(painted((_, _) => 100.0), percent, change, :sharp, percent))
      expect found.grain == 0.0 and found.specks > 20
    }
  }
}

test "black and flat areas don't water scattered pixels down" {
  clean = painted((_, _) => 160.0)
  for level in [0.0, 160.0, 255.0] {
    for (covered, percent) in [(12, 4), (21, 6), (32, 6), (42, 9)] {
      patch = with_scatter(clean, percent, -40.0, :sharp, covered)
      found = reading(painted((x, y) => if y < covered { level } else { patch.at(x, y).luma() }))
      expect is_close(found.grain, true_grain(patch, clean))
    }
  }
}

test "the search finds the one part of a picture that has scattered pixels" {
  var picture = flat(grey(160.0), size: 320)
  grainy = with_scatter(flat(grey(160.0), size: 64), 6, -40.0, :sharp, 1)
  for y in 0..64 {
    for x in 0..64 { picture.set(192 + x, 32 + y, grainy.at(x, y)) }
  }

  expect grainiest_spot(picture, 64) == Spot { x: 224, y: 64 }
}

test "thin lines, corners and small squares aren't scattered pixels" {
  for level in [60.0, 90.0, 150.0] {
    for (across, down) in [(1, 0), (0, 1), (1, 1), (1, -1)] {
      lines = painted((x, y) => if (across * x + down * y + 64) % 24 == 0 { level } else { 120.0 })
      expect reading(lines).shows(:clean, 0)
    }

    for width in 5..=8 {
      tiles = painted((x, y) => if x % 16 < width and y % 16 < width { level } else { 120.0 })
      expect reading(tiles).shows(:clean, 0)
    }
  }
}
