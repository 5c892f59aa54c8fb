import ./grey_patch { darkest_lit_luma }
import ./helpers { brown, flat, flawed, grainy_grey, grey, with_scatter }
import ./simulate { Flaws }

fn paste(edit picture: Picture, patch: Picture, center: Spot) {
  for y in 0..64 {
    for x in 0..64 {
      picture.set(center.x - 32 + x, center.y - 32 + y, patch.at(x, y))
    }
  }
}

test "the search finds the one grainy part of a picture" {
  var picture = flat(brown, size: 320)
  paste(edit picture, flawed(:heavy), Spot { x: 224, y: 64 })
  expect grainiest_spot(picture, 64) == Spot { x: 224, y: 64 }
}

test "the search finds the one part of a picture that has scattered pixels" {
  var picture = flat(grey(160.0), size: 320)
  grainy = with_scatter(flat(grey(160.0), size: 64), 6, -40.0, :sharp, 1)
  paste(edit picture, grainy, Spot { x: 224, y: 64 })
  expect grainiest_spot(picture, 64) == Spot { x: 224, y: 64 }
}

test "the search prefers soft grain to less grain that's sharp" {
  var picture = flat(grey(120.0), size: 320)
  paste(edit picture, grainy_grey(8.0, :soft), Spot { x: 224, y: 64 })
  paste(edit picture, grainy_grey(6.0, :sharp), Spot { x: 64, y: 224 })
  expect grainiest_spot(picture, 64) == Spot { x: 224, y: 64 }
}

fn lit_pixels(patch: Picture) -> Int {
  var count = 0
  for y in 0..patch.height {
    for x in 0..patch.width {
      if patch.at(x, y).luma() >= darkest_lit_luma { count += 1 }
    }
  }

  count
}

test "the search ends inside a grainy ball, and not on its edge" {
  var ball = Picture.black(320, 320)
  for y in 0..320 {
    for x in 0..320 {
      if (x - 160).pow(2) + (y - 160).pow(2) < 120 * 120 { ball.set(x, y, brown) }
    }
  }

  grainy = simulate.layer(ball, Flaws { grain: 4.0 }, 1)
  expect lit_pixels(grainy.patch(grainiest_spot(grainy, 64), 64, 64)) > 64 * 60
}
