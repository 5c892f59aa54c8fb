// Measures the grain and counts the specks in a patch of an artist's own picture. Each measure is
// built to ignore the other.
import sorted
import ../rules/layers { Grain }
import ./picture { Color, Picture, Spot }

// A layer is black wherever it has no light, which says nothing about its grain.
const darkest_lit_luma = 6.0

// The share of grain that's measured is about 0.98 if it's sharp, and 0.94 if it's soft.
const measured_share = 0.96

// In grain whose standard deviation is 1, the median size of the roughness between neighbors is
// 0.67 if it's sharp, and 0.35 if it's soft. This leaves a little room.
const softest_roughness = 0.33

// A speck has to be this many levels brighter than what's around it, even where there's no grain.
const least_speck_contrast = 40.0

// A pixel filter spreads a very bright firefly this many pixels across.
const widest_speck = 4

// A flat area is left out in squares this many pixels wide, which take its edge with them.
const cell_size = 8

// What's left of a clean picture without its flat areas can measure as nearly this much grain.
const most_from_detail = 1.5

// How many places are tried along each side of a picture, in the search for its worst grain.
const search_steps = 10

// `grain` is in percent of white.
pub data Reading { grain: F64, specks: Int }

// Reads the patch around `center`. Returns none if too little of it is lit.
pub fn measure(picture: Picture, center: Spot, patch_size: Size) -> Reading? {
  (grain, _) = try grain_of(picture.patch(center, patch_size, patch_size))
  Reading { grain, specks: count_specks(picture, center, patch_size, grain) }
}

// `grain` is none if the patch is too dark to measure it. This looks beyond the patch, since the
// tip of something larger would pass for a speck.
pub fn count_specks(picture: Picture, center: Spot, patch_size: Size, grain: F64?) -> Int {
  corner = picture.corner_for(center, patch_size, patch_size)
  var specks = 0
  for y in corner.y..corner.y + patch_size {
    for x in corner.x..corner.x + patch_size {
      if is_speck(picture, Spot { x, y }, grain) { specks += 1 }
    }
  }

  specks
}

pub fn Reading.nearest_swatch(self) -> Grain {
  Grain.all.min_by(it => (F64(it.percent) - @grain).abs()) else panic("there are swatches")
}

// Returns the grain, and how many pixels it was measured on.
fn grain_of(patch: Picture) -> (F64, Int)? {
  width = patch.width
  lumas = List.filled_by(width * patch.height, i => patch.at(i % width, i / width).luma())
  var lit = List<Int>()
  for y in 2..patch.height - 2 {
    for at in y * width + 2..(y + 1) * width - 2 {
      if lumas[at] >= darkest_lit_luma { lit.push(at) }
    }
  }

  if lit.size <= lumas.size / 8 { return none }

  // A flat area, such as a blown highlight, would hide the grain beside it.
  flat_cells = Set.of(lit.filter(at => is_flat(lumas, at, width)).map(at => cell_of(at, width)))
  rest = lit.filter(at => not flat_cells.has(cell_of(at, width)))
  if lumas.size / 8 < rest.size < lit.size {
    beside = grain_among(lumas, rest, width)
    if beside > most_from_detail { return (beside, rest.size) }
  }

  (grain_among(lumas, lit, width), lit.size)
}

// A renderer's pixel filter makes neighbors alike, so grain is measured between pixels that are two
// apart.
fn grain_among(lumas: [F64], pixels: [Int], width: Int) -> F64 {
  // The pixels beside an edge or a speck are far steeper than most. Grain moves the slope
  // independently of the measures, so leaving those pixels out doesn't sway them.
  steepest = 3.0 * quantile(pixels.map(at => slope_squared(lumas, at, width)), 50)
  smooth = pixels.filter(at => slope_squared(lumas, at, width) <= steepest)

  // Detail can only add to a measure, so the smaller is the truer. Twist is misled by curved
  // shading, and roughness reaches more edges.
  by_twist = spread(smooth.map(at => twist(lumas, at, width)))
  by_roughness = spread(smooth.map(at => roughness(lumas, at, width, 2)))

  // Even soft grain shows between neighbors. What's much softer can't be told from detail.
  between_neighbors = quantile(pixels.map(at => roughness(lumas, at, width, 1).abs()), 50)
  min(min(by_twist, by_roughness) / measured_share, between_neighbors / softest_roughness) / 2.55
}

// In these, `at` is a pixel's place in `lumas`, whose rows are `width` long.
fn cell_of(at: Int, width: Int) -> (Int, Int) { (at % width / cell_size, at / width / cell_size) }

fn is_flat(lumas: [F64], at: Int, width: Int) -> Bool {
  [at - width, at, at + width].all(row => lumas[row - 1..row + 2].all(it => it == lumas[at]))
}

fn slope_squared(lumas: [F64], at: Int, width: Int) -> F64 {
  falling = lumas[at + width + 1] - lumas[at - width - 1]
  rising = lumas[at - width + 1] - lumas[at + width - 1]
  across = lumas[at + 1] - lumas[at - 1] + falling + rising
  down = lumas[at + width] - lumas[at - width] + falling - rising
  across * across + down * down
}

// Twist and roughness are zero on a ramp and on an upright or level edge. In sharp grain, each has
// the grain's own standard deviation.
fn twist(lumas: [F64], at: Int, width: Int) -> F64 {
  (above, below) = (at - width, at + width)
  (lumas[above - 1] - lumas[above + 1] - lumas[below - 1] + lumas[below + 1]) / 2.0
}

// Immerkær's operator, on pixels that are `step` apart.
fn roughness(lumas: [F64], at: Int, width: Int, step: Int) -> F64 {
  (above, below) = (at - step * width, at + step * width)
  (bend(lumas, above, step) - 2.0 * bend(lumas, at, step) + bend(lumas, below, step)) / 6.0
}

fn bend(lumas: [F64], at: Int, step: Int) -> F64 {
  lumas[at - step] - 2.0 * lumas[at] + lumas[at + step]
}

// The standard deviation around zero, without the strays that specks and thin lines leave.
fn spread(values: [F64]) -> F64 {
  // In grain, this is three standard deviations.
  largest = 2.6 * quantile(values.map(it => it.abs()), 75)
  mean(values.filter(it => it.abs() <= largest).map(it => it * it)).sqrt()
}

fn quantile(take values: List<F64>, percent: Int) -> F64 {
  at = values.size * percent / 100
  sorted.select_nth(edit values, at, (a, b) => a < b)
  values[at]
}

// A speck is far brighter than the ring two pixels outside it. Only its first brightest pixel
// counts.
fn is_speck(picture: Picture, peak: Spot, grain: F64?) -> Bool {
  luma = picture.luma_at(peak)

  // Anything wider is a speck only if it comes to a point, as one with a glow round it does.
  (first, last) = speck_bounds(picture, peak) else (peak, peak)
  var ring = List<F64>()
  for y in first.y - 2..=last.y + 2 {
    for x in first.x - 2..=last.x + 2 {
      if not picture.has(Spot { x, y }) { continue }
      other = picture.at(x, y).luma()
      is_in_ring = max(first.x - x, x - last.x) == 2 or max(first.y - y, y - last.y) == 2
      if is_in_ring and other > luma - least_speck_contrast { return false }
      if other > luma or (other == luma and (y, x) < (peak.y, peak.x)) { return false }
      if is_in_ring { ring.push(other) }
    }
  }

  // Grain that couldn't be measured may be the worst there is, but is no larger than the light
  // that it's in. This is in levels.
  ring.sort()
  deviation =
    grain.map(it => 2.55 * it) else min(2.55 * F64(Grain.severe.percent), ring[ring.size - 1])

  // It also has to stand higher than grain does: above the ring's brighter half, as the rest may be
  // across an edge, and above its brightest eighth, as a thin line may run through that. A ring
  // with few pixels may be dark by chance, so it takes more to stand out from one.
  luma - mean(ring[ring.size / 2..]) >= (4.0 + 2.0 / F64(ring.size).sqrt()) * deviation
    and luma - mean(ring[ring.size - max(ring.size / 8, 2)..]) >= 3.4 * deviation
}

// The top left and bottom right of the pixels at `peak` that stand more than half as high as it
// does. It's none if they couldn't be a speck.
fn speck_bounds(picture: Picture, peak: Spot) -> (Spot, Spot)? {
  luma = picture.luma_at(peak)
  outside = picture.around(peak, widest_speck).map(it => picture.luma_at(it))
  background = try outside.filter(it => it <= luma - least_speck_contrast).max()
  pixels = try fleck_at(picture, peak, background)
  (columns, rows) = (pixels.map(it => it.x), pixels.map(it => it.y))
  first = Spot { x: try columns.min(), y: try rows.min() }
  last = Spot { x: try columns.max(), y: try rows.max() }
  if max(last.x - first.x, last.y - first.y) >= widest_speck { return none }

  // What fills a corner of the picture is likely to be part of something larger.
  is_in_corner =
    (first.x == 0 or last.x == picture.width - 1) and (first.y == 0 or last.y == picture.height - 1)
  if is_in_corner { none } else { (first, last) }
}

// The pixels that are joined to `start`, and differ from the background more than half as much as
// it does. It's none if they're more than a speck has, as in a line or along an edge.
fn fleck_at(picture: Picture, start: Spot, background: F64) -> List<Spot>? {
  height = picture.luma_at(start) - background
  var pixels: List<Spot> = [start], searched = 0
  while searched < pixels.size {
    for near in picture.around(pixels[searched], 1) {
      if (picture.luma_at(near) - background) / height > 0.5 and not pixels.has(near) {
        pixels.push(near)
      }
    }

    if pixels.size > widest_speck * widest_speck { return none }
    searched += 1
  }

  pixels
}

fn mean(values: [F64]) -> F64 { values.sum() / F64(values.size) }

// A patch counts for less if it's partly dark or flat, or the search would end on the edge of an
// object.
pub fn grainiest_spot(picture: Picture, patch_size: Size) -> Spot {
  var worst = Spot { x: picture.width / 2, y: picture.height / 2 }, worst_score = 0.0
  for row in 1..search_steps {
    for column in 1..search_steps {
      spot = Spot {
        x: column * picture.width / search_steps,
        y: row * picture.height / search_steps,
      }

      (grain, pixels) = grain_of(picture.patch(spot, patch_size, patch_size)) else continue
      score = grain * F64(pixels)
      if score > worst_score { (worst, worst_score) = (spot, score) }
    }
  }

  worst
}

// Blurs the flaws out of a patch, so that swatches can be made in its own colors.
pub fn smoothed(patch: Picture) -> Picture {
  blurred(blurred(blurred(blurred(patch, 1, 0), 0, 1), 1, 0), 0, 1)
}

fn blurred(patch: Picture, right: Int, down: Int) -> Picture {
  var smooth = patch
  for y in 0..patch.height {
    for x in 0..patch.width {
      var red = 0.0, green = 0.0, blue = 0.0
      for step in -4..=4 {
        near = patch.at(
          (x + step * right).clamp(0, patch.width - 1),
          (y + step * down).clamp(0, patch.height - 1),
        )
        (red, green, blue) = (red + F64(near.red), green + F64(near.green), blue + F64(near.blue))
      }

      smooth.set(x, y, Color.nearest(red / 9.0, green / 9.0, blue / 9.0))
    }
  }

  smooth
}
