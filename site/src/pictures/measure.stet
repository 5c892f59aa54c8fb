// Measures the grain and counts the specks in a patch of an artist's own picture. Each measure is
// built to ignore the other.
import sorted
import ../rules/layers { Grain }
import ../rules/shown
import ./picture { Color, Picture, Spot }

// A layer is black wherever it has no light, which says nothing about its grain.
const darkest_lit_luma = 6.0

// The share of grain that's measured is about 0.98 if it's sharp, and 0.94 if it's soft.
const measured_share = 0.96

// In grain whose standard deviation is 1, the median size of the roughness between neighbors is
// 0.67 if it's sharp, and 0.35 if it's soft. This leaves a little room.
const softest_roughness = 0.33

// A speck has to be this many levels brighter than what's around it, even where there's no grain.
const least_speck_contrast = 40.0

// A pixel filter spreads a very bright firefly this many pixels across.
const widest_speck = 4

// Rounding and curved shading can leave a clean pixel this many levels from its background.
const least_scatter_contrast = 3.0

// If 3% of a patch is scattered pixels, about 2% touch no other. Under half that many are detail.
const least_lone_share = 0.01

// Nearly every pixel then has one of those within this distance.
const scatter_reach = 5

// A flat area is left out in squares this many pixels wide, which take its edge with them.
const cell_size = 8

// What's left of a clean picture without its flat areas can measure as nearly this much grain.
const most_from_detail = 1.5

// How many places are tried along each side of a picture, in the search for its worst grain.
const search_steps = 10

// From this many tenths of a percent, grain can hide even a white speck.
const hiding_tenths = 90

// `grain` is in percent of white. It's none if too little of the patch is lit to measure it.
pub data Reading { grain: F64?, specks: Int }

// Reads the patch around `center`.
pub fn measure(picture: Picture, center: Spot, patch_size: Size) -> Reading {
  grain = grain_of(picture.patch(center, patch_size, patch_size)).map(it => it.0)
  Reading { grain, specks: count_specks(picture, center, patch_size, grain) }
}

pub fn nearest_swatch(grain: F64) -> Grain {
  Grain.all.min_by(it => (F64(it.percent) - grain).abs()) else panic("there are swatches")
}

pub fn may_hide_specks(grain: F64) -> Bool { shown.tenths(grain) >= hiding_tenths }

// `grain` is none if the patch is too dark to measure it. This looks beyond the patch, since the
// tip of something larger would pass for a speck.
fn count_specks(picture: Picture, center: Spot, patch_size: Size, grain: F64?) -> Int {
  corner = picture.corner_for(center, patch_size, patch_size)
  var specks = 0
  for y in corner.y..corner.y + patch_size {
    for x in corner.x..corner.x + patch_size {
      if is_speck(picture, Spot { x, y }, grain) { specks += 1 }
    }
  }

  specks
}

// Returns the grain, and how many pixels it was measured on.
fn grain_of(patch: Picture) -> (F64, Int)? {
  width = patch.width
  lumas = List.filled_by(width * patch.height, i => patch.at(i % width, i / width).luma())
  var lit = List<Int>()
  for y in 2..patch.height - 2 {
    for at in y * width + 2..(y + 1) * width - 2 {
      if lumas[at] >= darkest_lit_luma { lit.push(at) }
    }
  }

  if lit.size <= lumas.size / 8 { return none }

  // Each measure reads the other's kind of grain too low.
  even = even_grain_of(lumas, lit, width)
  max(even, sparse_grain_of(patch, lumas, 2.55 * even.0) else even)
}

// This measures grain that's in most of the pixels, and so leaves out the few that differ most.
fn even_grain_of(lumas: [F64], lit: [Int], width: Int) -> (F64, Int) {
  // A flat area, such as a blown highlight, would hide the grain beside it. The gaps between
  // scattered pixels are flat too, but fill little of their cells.
  flat = lit.filter(at => is_flat(lumas, at, width))
  flat_cells = Set.of(flat.map(at => cell_of(at, width)))
  rest = lit.filter(at => not flat_cells.has(cell_of(at, width)))
  if lumas.size / 8 < rest.size and lit.size - rest.size < 4 * flat.size {
    beside = grain_among(lumas, rest, width)
    if beside > most_from_detail { return (beside, rest.size) }
  }

  (grain_among(lumas, lit, width), lit.size)
}

// A renderer's pixel filter makes neighbors alike, so grain is measured between pixels that are two
// apart.
fn grain_among(lumas: [F64], pixels: [Int], width: Int) -> F64 {
  // The pixels beside an edge or a speck are far steeper than most. Grain moves the slope
  // independently of the measures, so leaving those pixels out doesn't sway them.
  steepest = 3.0 * quantile(pixels.map(at => slope_squared(lumas, at, width)), 50)
  smooth = pixels.filter(at => slope_squared(lumas, at, width) <= steepest)

  // Detail can only add to a measure, so the smaller is the truer. Twist is misled by curved
  // shading, and roughness reaches more edges.
  by_twist = spread(smooth.map(at => twist(lumas, at, width)))
  by_roughness = spread(smooth.map(at => roughness(lumas, at, width, 2)))

  // Even soft grain shows between neighbors. What's much softer can't be told from detail.
  between_neighbors = quantile(pixels.map(at => roughness(lumas, at, width, 1).abs()), 50)
  min(min(by_twist, by_roughness) / measured_share, between_neighbors / softest_roughness) / 2.55
}

// In these, `at` is a pixel's place in `lumas`, whose rows are `width` long.
fn cell_of(at: Int, width: Int) -> (Int, Int) { (at % width / cell_size, at / width / cell_size) }

fn is_flat(lumas: [F64], at: Int, width: Int) -> Bool {
  [at - width, at, at + width].all(row => lumas[row - 1..row + 2].all(it => it == lumas[at]))
}

fn slope_squared(lumas: [F64], at: Int, width: Int) -> F64 {
  falling = lumas[at + width + 1] - lumas[at - width - 1]
  rising = lumas[at - width + 1] - lumas[at + width - 1]
  across = lumas[at + 1] - lumas[at - 1] + falling + rising
  down = lumas[at + width] - lumas[at - width] + falling - rising
  across * across + down * down
}

// Twist and roughness are zero on a ramp and on an upright or level edge. In sharp grain, each has
// the grain's own standard deviation.
fn twist(lumas: [F64], at: Int, width: Int) -> F64 {
  (above, below) = (at - width, at + width)
  (lumas[above - 1] - lumas[above + 1] - lumas[below - 1] + lumas[below + 1]) / 2.0
}

// Immerkær's operator, on pixels that are `step` apart.
fn roughness(lumas: [F64], at: Int, width: Int, step: Int) -> F64 {
  (above, below) = (at - step * width, at + step * width)
  (bend(lumas, above, step) - 2.0 * bend(lumas, at, step) + bend(lumas, below, step)) / 6.0
}

fn bend(lumas: [F64], at: Int, step: Int) -> F64 {
  lumas[at - step] - 2.0 * lumas[at] + lumas[at + step]
}

// The standard deviation around zero, without the strays that specks and thin lines leave.
fn spread(values: [F64]) -> F64 {
  // In grain, this is three standard deviations.
  largest = 2.6 * quantile(values.map(it => it.abs()), 75)
  mean(values.filter(it => it.abs() <= largest).map(it => it * it)).sqrt()
}

fn quantile(take values: List<F64>, percent: Int) -> F64 {
  at = values.size * percent / 100
  sorted.select_nth(edit values, at, (a, b) => a < b)
  values[at]
}

// This measures grain that's mostly in scattered pixels, by how far each pixel is from its
// background. It's none if there are too few. `deviation` is that of the even grain, in levels.
fn sparse_grain_of(patch: Picture, lumas: [F64], deviation: F64) -> (F64, Int)? {
  width = patch.width
  least_change = max(2.0 * deviation, least_scatter_contrast)

  // What's this much brighter isn't grain, even if it's too near to others to count as a speck.
  speck_change = max(least_speck_contrast + 2.0 * deviation, 5.0 * deviation)
  var lone = List<(Spot, F64)>()
  for y in 2..patch.height - 2 {
    for x in 2..width - 2 {
      change = lone_change(lumas, y * width + x, width, least_change) else continue
      if change < speck_change and lumas[y * width + x] - change >= darkest_lit_luma {
        lone.push((Spot { x, y }, change))
      }
    }
  }

  // Even grain has lone pixels too, but few that are far out, and as many darker as brighter.
  far_out = lone.count(it => it.1.abs() > 3.0 * deviation)
  imbalance = (lone.count(it => it.1 > 0.0) - lone.count(it => it.1 < 0.0)).abs()
  if F64(max(far_out, imbalance)) < least_lone_share * F64(lumas.size) { return none }

  medians = List.filled_by(
    lumas.size,
    at => median_around(patch, Plane { spot: Spot { x: at % width, y: at / width } }, 2),
  )

  // An area that has none of them, such as a blown highlight, would water the grain down.
  var changes = List<F64>()
  for spot in near_to(patch, lone.map(it => it.0)) {
    background = background_at(patch, medians, spot)
    if background.luma < darkest_lit_luma { continue }
    change = patch.luma_at(spot) - background.luma
    if change.abs() <= least_change or is_scattered(patch, background, speck_change) {
      changes.push(change)
    }
  }

  if changes.size <= lumas.size / 8 { return none }
  average = mean(changes)
  (mean(changes.map(it => (it - average).powi(2))).sqrt() / 2.55, changes.size)
}

// How much brighter a pixel is than its neighbors, or darker. It's none unless it stands out from
// them on every side, which no part of an edge, a corner or a line does.
fn lone_change(lumas: [F64], at: Int, width: Int, least_change: F64) -> F64? {
  steps = [1, width - 1, width, width + 1]
  change = -steps.sum(step => bend(lumas, at, step)) / 8.0
  if change.abs() <= least_change { return none }

  // On a steep gradient, it may only stand out from the way that the neighbors are heading.
  is_lone = steps.all(step => 1.5 < -bend(lumas, at, step) / change < 2.5)
    and [-width, -1, 1, width].all(
      step => (lumas[at] - lumas[at + step]) / change > 0.25
        or bend(lumas, at + step, step) / change > 0.5
    )

  if is_lone { change } else { none }
}

// Whether a pixel that differs from its background is no part of a line, a corner or a speck.
fn is_scattered(patch: Picture, background: Plane, speck_change: F64) -> Bool {
  fleck = fleck_at(patch, background) else return false
  if patch.luma_at(background.spot) < background.luma { return true }
  peak = fleck.max_by(it => patch.luma_at(it)) else panic("a fleck has a pixel")
  patch.luma_at(peak) - median_around(patch, Plane { spot: peak }, widest_speck) < speck_change
}

// The pixels within reach of any of these, apart from those at the patch's border.
fn near_to(patch: Picture, spots: [Spot]) -> List<Spot> {
  var near = List<Spot>(), is_taken = List.filled(patch.width * patch.height, false)
  for spot in spots {
    for y in max(spot.y - scatter_reach, 2)..=min(spot.y + scatter_reach, patch.height - 3) {
      for x in max(spot.x - scatter_reach, 2)..=min(spot.x + scatter_reach, patch.width - 3) {
        if not is_taken[y * patch.width + x] { near.push(Spot { x, y }) }
        is_taken[y * patch.width + x] = true
      }
    }
  }

  near
}

// A background that's `luma` at `spot`, and rises by `across` and `down` with each pixel.
data Plane { spot: Spot, luma: F64 = 0.0, across: F64 = 0.0, down: F64 = 0.0 }

fn Plane.luma_at(self, other: Spot) -> F64 {
  @luma + @across * F64(other.x - @spot.x) + @down * F64(other.y - @spot.y)
}

// `medians` has each pixel's `median_around` for a step of 2, which follows an edge or a gradient.
fn background_at(patch: Picture, medians: [F64], spot: Spot) -> Plane {
  at = spot.y * patch.width + spot.x
  (across, down) = (rise(medians, at, 2) / 2.0, rise(medians, at, 2 * patch.width) / 2.0)
  if across == 0.0 and down == 0.0 { return Plane { spot, luma: medians[at] } }
  Plane { spot, luma: median_around(patch, Plane { spot, across, down }, 2), across, down }
}

// It has to rise on both sides, since an edge isn't a slope.
fn rise(lumas: [F64], at: Int, step: Int) -> F64 {
  (before, after) = (lumas[at] - lumas[at - step], lumas[at + step] - lumas[at])
  before.clamp(min(after, 0.0), max(after, 0.0))
}

// The median height above `plane` of nine pixels that are `step` apart. A spot that's up to two
// steps across doesn't sway it.
fn median_around(patch: Picture, plane: Plane, step: Int) -> F64 {
  quantile(patch.around(plane.spot, step).map(it => patch.luma_at(it) - plane.luma_at(it)), 50)
}

// A speck is far brighter than the ring two pixels outside it. Only its first brightest pixel
// counts.
fn is_speck(picture: Picture, peak: Spot, grain: F64?) -> Bool {
  luma = picture.luma_at(peak)
  if picture.around(peak, 1).any(it => picture.luma_at(it) > luma) { return false }

  // Anything wider is a speck only if it comes to a point, as one with a glow round it does.
  (first, last) = speck_bounds(picture, peak) else (peak, peak)
  var ring = List<F64>()
  for y in first.y - 2..=last.y + 2 {
    for x in first.x - 2..=last.x + 2 {
      if not picture.has(Spot { x, y }) { continue }
      other = picture.at(x, y).luma()
      is_in_ring = max(first.x - x, x - last.x) == 2 or max(first.y - y, y - last.y) == 2
      if is_in_ring and other > luma - least_speck_contrast { return false }
      if other > luma or (other == luma and (y, x) < (peak.y, peak.x)) { return false }
      if is_in_ring { ring.push(other) }
    }
  }

  // Grain that couldn't be measured may be the worst there is, but is no larger than the light
  // that it's in. This is in levels.
  ring.sort()
  deviation =
    grain.map(it => 2.55 * it) else min(2.55 * F64(Grain.severe.percent), ring[ring.size - 1])

  // It also has to stand higher than grain does: above the ring's brighter half, as the rest may be
  // across an edge, and above its brightest eighth, as a thin line may run through that. A ring
  // with few pixels may be dark by chance, so it takes more to stand out from one.
  luma - mean(ring[ring.size / 2..]) >= (4.0 + 2.0 / F64(ring.size).sqrt()) * deviation
    and luma - mean(ring[ring.size - max(ring.size / 8, 2)..]) >= 3.4 * deviation
}

// The top left and bottom right of the pixels at `peak` that stand more than half as high as it
// does. It's none if they couldn't be a speck.
fn speck_bounds(picture: Picture, peak: Spot) -> (Spot, Spot)? {
  luma = picture.luma_at(peak)
  outside = picture.around(peak, widest_speck).map(it => picture.luma_at(it))
  background = try outside.filter(it => it <= luma - least_speck_contrast).max()
  pixels = try fleck_at(picture, Plane { spot: peak, luma: background })
  (columns, rows) = (pixels.map(it => it.x), pixels.map(it => it.y))
  first = Spot { x: try columns.min(), y: try rows.min() }
  last = Spot { x: try columns.max(), y: try rows.max() }
  if max(last.x - first.x, last.y - first.y) >= widest_speck { return none }

  // What fills a corner of the picture is likely to be part of something larger.
  is_in_corner =
    (first.x == 0 or last.x == picture.width - 1) and (first.y == 0 or last.y == picture.height - 1)
  if is_in_corner { none } else { (first, last) }
}

// The pixels that are joined to the background's spot, and differ from the background more than
// half as much as it does. It's none if they're more than a speck has, as in a line or an edge.
fn fleck_at(picture: Picture, background: Plane) -> List<Spot>? {
  height = picture.luma_at(background.spot) - background.luma
  var pixels: List<Spot> = [background.spot], searched = 0
  while searched < pixels.size {
    for near in picture.around(pixels[searched], 1) {
      if (picture.luma_at(near) - background.luma_at(near)) / height > 0.5
          and not pixels.has(near) {
        pixels.push(near)
      }
    }

    if pixels.size > widest_speck * widest_speck { return none }
    searched += 1
  }

  pixels
}

fn mean(values: [F64]) -> F64 { values.sum() / F64(values.size) }

// A patch counts for less if it's partly dark or flat, or the search would end on the edge of an
// object.
pub fn grainiest_spot(picture: Picture, patch_size: Size) -> Spot {
  var worst = Spot { x: picture.width / 2, y: picture.height / 2 }, worst_score = 0.0
  for row in 1..search_steps {
    for column in 1..search_steps {
      spot = Spot {
        x: column * picture.width / search_steps,
        y: row * picture.height / search_steps,
      }

      (grain, pixels) = grain_of(picture.patch(spot, patch_size, patch_size)) else continue
      score = grain * F64(pixels)
      if score > worst_score { (worst, worst_score) = (spot, score) }
    }
  }

  worst
}

// Blurs the flaws out of a patch, so that swatches can be made in its own colors.
pub fn smoothed(patch: Picture) -> Picture {
  blurred(blurred(blurred(blurred(patch, 1, 0), 0, 1), 1, 0), 0, 1)
}

fn blurred(patch: Picture, right: Int, down: Int) -> Picture {
  var smooth = patch
  for y in 0..patch.height {
    for x in 0..patch.width {
      var red = 0.0, green = 0.0, blue = 0.0
      for step in -4..=4 {
        near = patch.at(
          (x + step * right).clamp(0, patch.width - 1),
          (y + step * down).clamp(0, patch.height - 1),
        )
        (red, green, blue) = (red + F64(near.red), green + F64(near.green), blue + F64(near.blue))
      }

      smooth.set(x, y, Color.nearest(red / 9.0, green / 9.0, blue / 9.0))
    }
  }

  smooth
}
