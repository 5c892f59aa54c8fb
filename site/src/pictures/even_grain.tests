import ../rules/layers { Grain }
import ./helpers {
  Backdrop, Filter, flawed, grainy_grey, grey, is_close, painted, reading, verdict, with_grain,
}
import ./picture { Color, Picture }

test "soft grain is measured in full" {
  expect reading(grainy_grey(4.0, :soft)).grain is some(medium) and 3.4 <= medium <= 4.6
  expect reading(grainy_grey(1.0, :soft)).grain is some(trace) and 0.8 <= trace <= 1.2
}

test "sharp and soft grain are nearest to their own swatch, with no specks" {
  for filter in Filter.all {
    for grain in [Grain.trace, :medium, :heavy, :severe] {
      expect verdict(grainy_grey(F64(grain.percent), filter)) == (grain, 0)
    }
  }
}

// Any measure of random grain is wrong once in a long while, so these tests fix their seeds.
test "grain from 1% to 12%, sharp or soft and on any backdrop, reads as itself" {
  set_time_limit(120s)
  var seed = 0
  for backdrop in Backdrop.all {
    for filter in Filter.all {
      for halves in 2..=24 {
        seed += 1
        percent = F64(halves) / 2.0
        found = reading(with_grain(backdrop.picture(), percent, filter, seed))
        expect is_close(found.grain, percent)
        expect found.specks == 0
      }
    }
  }
}

test "black doesn't water the grain down, and a patch that's all black has no figure for it" {
  var patch = flawed(:coarse)
  for y in 0..40 {
    for x in 0..64 { patch.set(x, y, Color { red: 0, green: 0, blue: 0 }) }
  }

  expect verdict(patch).0 == :coarse
  expect reading(Picture.black(64, 64)).grain is none
}

test "heavy grain beside a blown highlight isn't called clean" {
  var patch = flawed(:heavy)
  for y in 0..32 {
    for x in 0..64 { patch.set(x, y, grey(255.0)) }
  }

  expect verdict(patch).0 == :heavy
}

test "grain from Faint up reads as itself beside a flat area that fills up to two thirds" {
  set_time_limit(120s)
  var seed = 0
  for filter in Filter.all {
    for percent in [2.0, 4.0, 12.0] {
      for level in [0.0, 40.0, 120.0, 255.0] {
        for covered in 4..=42 by 6 {
          for lean in [0, 1] {
            seed += 1
            grainy = grainy_grey(percent, filter, seed)
            found = reading(painted((x, y) => if y + lean * (x - 32) / 2 < covered {
              level
            } else {
              grainy.at(x, y).luma()
            }))

            expect is_close(found.grain, percent)
          }
        }
      }
    }
  }
}
