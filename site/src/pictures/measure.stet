// Measures the grain and counts the specks in a patch of an artist's own picture. Each measure is
// built to ignore the other.
import sorted
import ../rules/layers { Grain }
import ./picture { Color, Picture, Spot }

// A layer is black wherever it has no light, which says nothing about its grain.
const darkest_lit_luma = 6.0

// The share of grain that's measured is about 0.98 if it's sharp, and 0.94 if it's soft.
const measured_share = 0.96

// In grain whose standard deviation is 1, the median size of the roughness between neighbors is
// 0.67 if it's sharp, and 0.35 if it's soft. This leaves a little room.
const softest_roughness = 0.33

// A speck has to be this many levels brighter than what's around it, even where there's no grain.
const least_speck_contrast = 40.0

// A flat area is left out in squares this many pixels wide, which take its edge with them.
const cell_size = 8

// What's left of a clean picture without its flat areas can measure as nearly this much grain.
const most_from_detail = 1.5

// How many places are tried along each side of a picture, in the search for its worst grain.
const search_steps = 10

// `grain` is in percent of white.
pub data Reading { grain: F64, specks: Int }

// Returns none if too little of the patch is lit.
pub fn measure(patch: Picture) -> Reading? {
  (grain, _) = try grain_of(patch)
  Reading { grain, specks: count_specks(patch, grain) }
}

// `grain` is none if the patch is too dark to measure it.
pub fn count_specks(patch: Picture, grain: F64?) -> Int {
  var specks = 0
  for y in 0..patch.height {
    for x in 0..patch.width {
      if is_speck(patch, x, y, grain) { specks += 1 }
    }
  }

  specks
}

pub fn Reading.nearest_swatch(self) -> Grain {
  Grain.all.min_by(it => (F64(it.percent) - @grain).abs()) else panic("there are swatches")
}

// Returns the grain, and how many pixels it was measured on.
fn grain_of(patch: Picture) -> (F64, Int)? {
  width = patch.width
  lumas = List.filled_by(width * patch.height, i => patch.at(i % width, i / width).luma())
  var lit = List<Int>()
  for y in 2..patch.height - 2 {
    for at in y * width + 2..(y + 1) * width - 2 {
      if lumas[at] >= darkest_lit_luma { lit.push(at) }
    }
  }

  if lit.size <= lumas.size / 8 { return none }

  // A flat area, such as a blown highlight, would hide the grain beside it.
  flat_cells = Set.of(lit.filter(at => is_flat(lumas, at, width)).map(at => cell_of(at, width)))
  rest = lit.filter(at => not flat_cells.has(cell_of(at, width)))
  if lumas.size / 8 < rest.size < lit.size {
    beside = grain_among(lumas, rest, width)
    if beside > most_from_detail { return (beside, rest.size) }
  }

  (grain_among(lumas, lit, width), lit.size)
}

// A renderer's pixel filter makes neighbors alike, so grain is measured between pixels that are two
// apart.
fn grain_among(lumas: [F64], pixels: [Int], width: Int) -> F64 {
  // The pixels beside an edge or a speck are far steeper than most. Grain moves the slope
  // independently of the measures, so leaving those pixels out doesn't sway them.
  steepest = 3.0 * quantile(pixels.map(at => slope_squared(lumas, at, width)), 50)
  smooth = pixels.filter(at => slope_squared(lumas, at, width) <= steepest)

  // Detail can only add to a measure, so the smaller is the truer. Twist is misled by curved
  // shading, and roughness reaches more edges.
  by_twist = spread(smooth.map(at => twist(lumas, at, width)))
  by_roughness = spread(smooth.map(at => roughness(lumas, at, width, 2)))

  // Even soft grain shows between neighbors. What's much softer can't be told from detail.
  between_neighbors = quantile(pixels.map(at => roughness(lumas, at, width, 1).abs()), 50)
  min(min(by_twist, by_roughness) / measured_share, between_neighbors / softest_roughness) / 2.55
}

// In these, `at` is a pixel's place in `lumas`, whose rows are `width` long.
fn cell_of(at: Int, width: Int) -> (Int, Int) { (at % width / cell_size, at / width / cell_size) }

fn is_flat(lumas: [F64], at: Int, width: Int) -> Bool {
  [at - width, at, at + width].all(row => lumas[row - 1..row + 2].all(it => it == lumas[at]))
}

fn slope_squared(lumas: [F64], at: Int, width: Int) -> F64 {
  falling = lumas[at + width + 1] - lumas[at - width - 1]
  rising = lumas[at - width + 1] - lumas[at + width - 1]
  across = lumas[at + 1] - lumas[at - 1] + falling + rising
  down = lumas[at + width] - lumas[at - width] + falling - rising
  across * across + down * down
}

// Twist and roughness are zero on a ramp and on an upright or level edge. In sharp grain, each has
// the grain's own standard deviation.
fn twist(lumas: [F64], at: Int, width: Int) -> F64 {
  (above, below) = (at - width, at + width)
  (lumas[above - 1] - lumas[above + 1] - lumas[below - 1] + lumas[below + 1]) / 2.0
}

// Immerkær's operator, on pixels that are `step` apart.
fn roughness(lumas: [F64], at: Int, width: Int, step: Int) -> F64 {
  (above, below) = (at - step * width, at + step * width)
  (bend(lumas, above, step) - 2.0 * bend(lumas, at, step) + bend(lumas, below, step)) / 6.0
}

fn bend(lumas: [F64], at: Int, step: Int) -> F64 {
  lumas[at - step] - 2.0 * lumas[at] + lumas[at + step]
}

// The standard deviation around zero, without the strays that specks and thin lines leave.
fn spread(values: [F64]) -> F64 {
  // In grain, this is three standard deviations.
  largest = 2.6 * quantile(values.map(it => it.abs()), 75)
  mean(values.filter(it => it.abs() <= largest).map(it => it * it)).sqrt()
}

fn quantile(take values: List<F64>, percent: Int) -> F64 {
  at = values.size * percent / 100
  sorted.select_nth(edit values, at, (a, b) => a < b)
  values[at]
}

// A speck is far brighter than the ring two pixels away. Only its first brightest pixel counts.
fn is_speck(patch: Picture, x: Int, y: Int, grain: F64?) -> Bool {
  luma = patch.at(x, y).luma()
  var ring = List<F64>()
  for down in -2..=2 {
    for right in -2..=2 {
      if not (0 <= x + right < patch.width and 0 <= y + down < patch.height) { continue }
      other = patch.at(x + right, y + down).luma()
      is_in_ring = down.abs() == 2 or right.abs() == 2
      if is_in_ring and other > luma - least_speck_contrast { return false }
      if other > luma or (other == luma and (down, right) < (0, 0)) { return false }
      if is_in_ring { ring.push(other) }
    }
  }

  // Grain that couldn't be measured may be the worst there is, but is no larger than the light
  // that it's in. This is in levels.
  ring.sort()
  deviation =
    grain.map(it => 2.55 * it) else min(2.55 * F64(Grain.severe.percent), ring[ring.size - 1])

  // It also has to stand higher than grain does: above the ring's brighter half, as the rest may be
  // across an edge, and above its brightest two pixels, as a thin line may run through them.
  luma - mean(ring[ring.size / 2..]) >= 4.75 * deviation
    and luma - mean(ring[ring.size - 2..]) >= 3.4 * deviation
}

fn mean(values: [F64]) -> F64 { values.sum() / F64(values.size) }

// A patch counts for less if it's partly dark or flat, or the search would end on the edge of an
// object.
pub fn grainiest_spot(picture: Picture, patch_size: Size) -> Spot {
  var worst = Spot { x: picture.width / 2, y: picture.height / 2 }, worst_score = 0.0
  for row in 1..search_steps {
    for column in 1..search_steps {
      spot = Spot {
        x: column * picture.width / search_steps,
        y: row * picture.height / search_steps,
      }

      (grain, pixels) = grain_of(picture.patch(spot, patch_size, patch_size)) else continue
      score = grain * F64(pixels)
      if score > worst_score { (worst, worst_score) = (spot, score) }
    }
  }

  worst
}

// Blurs the flaws out of a patch, so that swatches can be made in its own colors.
pub fn smoothed(patch: Picture) -> Picture {
  blurred(blurred(blurred(blurred(patch, 1, 0), 0, 1), 1, 0), 0, 1)
}

fn blurred(patch: Picture, right: Int, down: Int) -> Picture {
  var smooth = patch
  for y in 0..patch.height {
    for x in 0..patch.width {
      var red = 0.0, green = 0.0, blue = 0.0
      for step in -4..=4 {
        near = patch.at(
          (x + step * right).clamp(0, patch.width - 1),
          (y + step * down).clamp(0, patch.height - 1),
        )
        (red, green, blue) = (red + F64(near.red), green + F64(near.green), blue + F64(near.blue))
      }

      smooth.set(x, y, Color.nearest(red / 9.0, green / 9.0, blue / 9.0))
    }
  }

  smooth
}
