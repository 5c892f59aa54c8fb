import ../rules/specks { Amount }
import ./helpers { Filter, brown, flat, grainy_grey, grey, painted }
import ./simulate { Flaws }

fn flawed(grain: Grain, specks: Amount = :no_specks, seed: u32 = 1) -> Picture {
  simulate.swatch(flat(brown, size: 64), Flaws { grain: F64(grain.percent), specks }, seed)
}

fn reading(patch: Picture) -> Reading { measure(patch) else panic("the patch is lit") }

test "each swatch measures as itself, and its grain is never taken for specks" {
  for grain in Grain.all {
    for seed in 0..8 {
      found = reading(flawed(grain, seed: u32(seed)))
      expect found.nearest_swatch() == grain and found.specks == 0
    }
  }
}

test "specks are counted, and aren't taken for grain" {
  expect reading(flawed(:clean, :few, simulate.swatch_seed)) == Reading { grain: 0.0, specks: 2 }

  // Of this swatch's sixteen specks, four are in pairs that touch, and so aren't isolated.
  for grain in [Grain.clean, :faint, :medium] {
    found = reading(flawed(grain, :many, simulate.swatch_seed))
    expect found.nearest_swatch() == grain and found.specks == 12
  }
}

test "a slanted edge and a bright line are neither grain nor specks" {
  var patch = flat(brown, size: 64)
  for y in 0..64 {
    for x in 0..y { patch.set(x, y, Color { red: 40, green: 40, blue: 40 }) }
    patch.set(50, y, Color { red: 255, green: 255, blue: 255 })
  }

  expect reading(patch) == Reading { grain: 0.0, specks: 0 }
}

test "black doesn't water the grain down, and a patch that's all black has no reading" {
  var patch = flawed(:coarse)
  for y in 0..40 {
    for x in 0..64 { patch.set(x, y, Color { red: 0, green: 0, blue: 0 }) }
  }

  expect reading(patch).nearest_swatch() == :coarse
  expect measure(Picture.black(64, 64)) is none
}

test "the search finds the one grainy part of a picture" {
  var picture = flat(brown, size: 320)
  grainy = flawed(:heavy)
  for y in 0..64 {
    for x in 0..64 { picture.set(192 + x, 32 + y, grainy.at(x, y)) }
  }

  expect grainiest_spot(picture, 64) == Spot { x: 224, y: 64 }
}

test "the search ends inside a grainy ball, and not on its edge" {
  var ball = Picture.black(320, 320)
  for y in 0..320 {
    for x in 0..320 {
      if (x - 160).pow(2) + (y - 160).pow(2) < 120 * 120 { ball.set(x, y, brown) }
    }
  }

  grainy = simulate.layer(ball, Flaws { grain: 4.0 }, 1)
  expect lit_pixels(grainy.patch(grainiest_spot(grainy, 64), 64, 64)) > 64 * 60
}

test "a smoothed patch is clean" {
  expect reading(smoothed(flawed(:severe, :many))).nearest_swatch() == :clean
}

fn verdict(patch: Picture) -> (Grain, Int) {
  found = reading(patch)
  (found.nearest_swatch(), found.specks)
}

test "soft grain is measured in full" {
  expect 3.4 <= reading(grainy_grey(4.0, :soft)).grain <= 4.6
  expect 0.8 <= reading(grainy_grey(1.0, :soft)).grain <= 1.2
}

test "sharp and soft grain are nearest to their own swatch, with no specks" {
  for filter in Filter.all {
    found = [1.0, 4.0, 8.0, 12.0].map(percent => verdict(grainy_grey(percent, filter)))
    expect found == [(:trace, 0), (:medium, 0), (:heavy, 0), (:severe, 0)]
  }
}

test "white pixels in soft grain are specks" {
  var patch = grainy_grey(4.0, :soft)
  for (x, y) in [(10, 12), (45, 20), (30, 50)] { patch.set(x, y, grey(255.0)) }
  expect verdict(patch) == (:medium, 3)
}

test "a ramp and a diagonal edge are clean" {
  expect verdict(painted((x, _) => F64(60 + 2 * x))) == (:clean, 0)
  expect verdict(painted((x, y) => if x > y { 180.0 } else { 60.0 })) == (:clean, 0)
}
