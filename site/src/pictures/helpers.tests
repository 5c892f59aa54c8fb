import random
import ../rules/layers { Grain }
import ../rules/specks { Amount }
import ./measure { Reading, nearest_swatch }
import ./picture { Color, Picture, Spot }
import ./simulate { Flaws }

pub fn flat(color: Color, size: Size = 128) -> Picture {
  var filled = Picture.black(size, size)
  for y in 0..size {
    for x in 0..size { filled.set(x, y, color) }
  }

  filled
}

pub const brown = Color { red: 150, green: 120, blue: 80 }

pub fn grey(level: F64) -> Color { Color.nearest(level, level, level) }

// A grey picture of the loupe's size.
pub fn painted(level_at: fn(Int, Int) -> F64) -> Picture {
  var picture = Picture.black(64, 64)
  for y in 0..64 {
    for x in 0..64 { picture.set(x, y, grey(level_at(x, y))) }
  }

  picture
}

// How a renderer's pixel filter blends a pixel with its neighbors, across and then down.
pub table Filter | side: F64 | middle: F64 {
  sharp          | 0.0       | 1.0
  soft           | 1.0       | 5.0
}

// Adds normally distributed grain to a grey picture. It shares nothing with the page's swatches.
pub fn with_grain(clean: Picture, percent: F64, filter: Filter, seed: Int) -> Picture {
  var rng = random.new(seed)
  noise = List.filled_by(66 * 66, _ => rng.normal())
  across = blended(noise, 1, filter)
  both_ways = blended(across, 66, filter)
  painted((x, y) => clean.at(x, y).luma() + 2.55 * percent * both_ways[66 * y + x])
}

// The result has the standard deviation that `noise` had.
fn blended(noise: [F64], step: Int, filter: Filter) -> List<F64> {
  scale = (filter.middle.powi(2) + 2.0 * filter.side.powi(2)).sqrt()
  List.filled_by(
    noise.size - 2 * step,
    i => (filter.side * (noise[i] + noise[i + 2 * step]) + filter.middle * noise[i + step]) / scale,
  )
}

pub fn grainy_grey(percent: F64, filter: Filter, seed: Int = 1) -> Picture {
  with_grain(flat(grey(120.0), size: 64), percent, filter, seed)
}

// Nine white squares, 20 pixels apart.
pub fn with_squares(picture: Picture, width: Int) -> Picture {
  painted((x, y) => if x >= 10 and y >= 10 and (x - 10) % 20 < width and (y - 10) % 20 < width {
    255.0
  } else {
    picture.at(x, y).luma()
  })
}

// Makes about `percent` of a grey picture's pixels brighter by `change` levels, or darker.
pub fn with_scatter(
  clean: Picture,
  percent: Int,
  change: F64,
  filter: Filter,
  seed: Int,
) -> Picture {
  var rng = random.new(seed)
  changes = List.filled_by(66 * 66, _ => if rng.below(100) < percent { change } else { 0.0 })
  both_ways = blended(blended(changes, 1, filter), 66, filter)
  painted((x, y) => clean.at(x, y).luma() + both_ways[66 * y + x])
}

// A swatch of the loupe's size.
pub fn flawed(grain: Grain, specks: Amount = :no_specks, seed: u32 = 1) -> Picture {
  simulate.swatch(flat(brown, size: 64), Flaws { grain: F64(grain.percent), specks }, seed)
}

// What may lie under the grain, and mustn't change the reading.
pub type Backdrop = plain | ramp | waves | edge | soft_edge | band | disk

pub fn Backdrop.picture(self) -> Picture {
  painted((x, y) => match self {
    :plain => 120.0
    :ramp => F64(90 + x)
    :waves => 120.0 + 40.0 * (F64(x + y) / 6.0).sin()
    :edge => if x > y { 180.0 } else { 60.0 }
    :soft_edge => 120.0 + 50.0 * (F64(x - y) / 4.0).tanh()
    :band => if (x - y).abs() < 14 { 170.0 } else { 80.0 }
    :disk => if (x - 32).pow(2) + (y - 32).pow(2) < 22 * 22 { 170.0 } else { 80.0 }
  })
}

// Whether there's a figure, and it's as near to the true one as the README promises.
pub fn is_close(found: F64?, percent: F64) -> Bool {
  found is some(grain) and grain.is_near(percent, max(0.15 * percent, 0.2))
}

// The picture is the loupe's own size.
pub fn reading(picture: Picture) -> Reading { measure.measure(picture, Spot { x: 32, y: 32 }, 64) }

// The nearest swatch, unless it's too dark to tell, and the specks.
pub fn verdict(picture: Picture) -> (Grain?, Int) {
  found = reading(picture)
  (found.grain.map(nearest_swatch), found.specks)
}
