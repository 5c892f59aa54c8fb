import ../rules/layers { Grain }
import ./helpers { brown, flat }

fn lumas(picture: Picture) -> List<F64> {
  List.filled_by(
    picture.width * picture.height,
    i => picture.at(i % picture.width, i / picture.width).luma(),
  )
}

// The standard deviation from plain brown, in percent of white.
fn spread(picture: Picture) -> F64 {
  all = lumas(picture)
  (all.sum(luma => (luma - brown.luma()).powi(2)) / F64(all.size)).sqrt() / 2.55
}

test "each swatch has the grain that its label says" (grain: Grain) {
  percent = F64(grain.percent)
  expect spread(swatch(flat(brown), Flaws { grain: percent }, 1))
    .is_near(percent, 0.02 * percent + 1e-9)
}

test "layers' grain adds in squares, and only where each is lit" {
  frame = Frame { whole: flat(brown), layers: [flat(brown), flat(brown), Picture.black(128, 128)] }
  flaws = [Flaws { grain: 3.0 }, Flaws { grain: 4.0 }, Flaws { grain: 12.0, specks: :many }]
  expect spread(whole(frame, flaws)).is_near(5.0, 0.1)
}

test "a layer has no flaws where it has no light" {
  dark = Picture.black(64, 64)
  expect layer(dark, Flaws { grain: 12.0, specks: :many }, 1) == dark
}

test "specks leave the other pixels alone, and move with the seed" {
  specked = swatch(flat(brown), Flaws { specks: :many }, 1)
  changed = lumas(specked).filter(luma => luma != brown.luma())
  expect 150 < changed.size < 320 and changed.all(luma => luma > 250.0)
  expect specked != swatch(flat(brown), Flaws { specks: :many }, 2)
}

test "the swatch for a few specks has a few, and the one for many has many" {
  counts = Amount.all.map(specks => {
    lumas(swatch(flat(brown, size: 64), Flaws { specks }, swatch_seed)).count(luma => luma > 250.0)
      / 4
  })

  expect counts == [0, 2, 16]
}
