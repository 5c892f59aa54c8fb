// Measures grain that's mostly in scattered pixels, as at the edge of a soft shadow, by how far
// each pixel is from its background.
import ./flecks { Background, Slope, fleck_at, least_speck_contrast, no_slope, widest_speck }
import ./grey_patch { Estimate, GreyPatch, darkest_lit_luma }
import ./picture { Spot, levels_per_percent }
import ./statistics { mean, quantile }

// Rounding and curved shading can leave a clean pixel this many levels from its background.
const least_scatter_contrast = 3.0

// If 3% of a patch is scattered pixels, about 2% touch no other. Under half that many are detail.
const least_lone_share = 0.01

// Nearly every pixel then has one of those within this distance.
const scatter_reach = 5

// The four lines through a pixel, and its four sides, as steps to the right and down.
const lines = [(1, 0), (-1, 1), (0, 1), (1, 1)]
const sides = [(0, -1), (-1, 0), (1, 0), (0, 1)]

// A pixel that's `change` levels brighter than all of its neighbors, or darker.
data Lone { spot: Spot, change: F64 }

// Returns none if there are too few scattered pixels. `even_grain` is the other measure's figure.
pub fn estimate(patch: GreyPatch, even_grain: F64) -> Estimate? {
  deviation = levels_per_percent * even_grain
  least_change = max(2.0 * deviation, least_scatter_contrast)

  // What's this much brighter isn't grain, even if it's too near to others to count as a speck.
  speck_change = max(least_speck_contrast + 2.0 * deviation, 5.0 * deviation)
  var lone = List<Lone>()
  for spot in patch.inner_spots() {
    change = lone_change(patch, spot, least_change) else continue
    if change < speck_change and patch.luma_at(spot) - change >= darkest_lit_luma {
      lone.push(Lone { spot, change })
    }
  }

  // Even grain has lone pixels too, but few that are far out, and as many darker as brighter.
  far_out = lone.count(it => it.change.abs() > 3.0 * deviation)
  imbalance = (lone.count(it => it.change > 0.0) - lone.count(it => it.change < 0.0)).abs()
  if F64(max(far_out, imbalance)) < least_lone_share * F64(patch.area()) { return none }

  // An area that has none of them, such as a blown highlight, would water the grain down.
  medians = GreyPatch.filled_by(patch.width, patch.height, spot => median_around(patch, spot, 2))
  var changes = List<F64>()
  for spot in patch.inner_spots_near(lone.map(it => it.spot), scatter_reach) {
    background = background_at(patch, medians, spot)
    if background.luma < darkest_lit_luma { continue }
    change = patch.luma_at(spot) - background.luma
    if change.abs() <= least_change or is_scattered(patch, background, speck_change) {
      changes.push(change)
    }
  }

  if not patch.is_enough(changes.size) { return none }
  average = mean(changes)
  levels = mean(changes.map(it => (it - average).powi(2))).sqrt()
  Estimate { grain: levels / levels_per_percent, pixels: changes.size }
}

// How much brighter a pixel is than its neighbors, or darker. It's none unless it stands out from
// them on every side, which no part of an edge, a corner or a line does.
fn lone_change(patch: GreyPatch, spot: Spot, least_change: F64) -> F64? {
  change = -lines.sum(((right, down)) => patch.bend(spot, right, down)) / 8.0
  if change.abs() <= least_change { return none }

  // A lone pixel bends each line by twice its change. The limits leave room for other grain, but
  // not for the end of a thin line, which has 1.14 along it, or a square's corner, which has 3.2.
  for (right, down) in lines {
    if not (1.5 < -patch.bend(spot, right, down) / change < 2.5) { return none }
  }

  // A blunter corner bends every line alike, but has a side on which both of these are 0. For a
  // lone pixel they're 1, so the limits only have to part the two. On a steep gradient, it may
  // stand out only by the second, which goes by the way that the neighbors are heading.
  for (right, down) in sides {
    from_neighbor = (patch.luma_at(spot) - patch.luma_at(spot, right, down)) / change
    from_heading = patch.bend(spot.moved(right, down), right, down) / change
    if from_neighbor <= 0.25 and from_heading <= 0.5 { return none }
  }

  change
}

// Whether a pixel that differs from its background is no part of a line, a corner or a speck.
fn is_scattered(patch: GreyPatch, background: Background, speck_change: F64) -> Bool {
  fleck = fleck_at(patch, background) else return false
  if patch.luma_at(background.spot) < background.luma { return true }
  peak = fleck.max_by(it => patch.luma_at(it)) else panic("a fleck has a pixel")
  patch.luma_at(peak) - median_around(patch, peak, widest_speck) < speck_change
}

// `medians` has each pixel's `median_around` for a step of 2, which follows an edge or a gradient.
fn background_at(patch: GreyPatch, medians: GreyPatch, spot: Spot) -> Background {
  slope = Slope { across: rise(medians, spot, 2, 0) / 2.0, down: rise(medians, spot, 0, 2) / 2.0 }
  luma = if slope == no_slope {
    medians.luma_at(spot)
  } else {
    median_around(patch, spot, 2, slope)
  }

  Background { spot, luma, slope }
}

// It has to rise on both sides, since an edge isn't a slope.
fn rise(patch: GreyPatch, spot: Spot, right: Int, down: Int) -> F64 {
  before = patch.luma_at(spot) - patch.luma_at(spot, -right, -down)
  after = patch.luma_at(spot, right, down) - patch.luma_at(spot)
  before.clamp(min(after, 0.0), max(after, 0.0))
}

// The median of nine pixels that are `step` apart, once the slope is taken out of them. A fleck
// that's up to two steps across doesn't sway it.
fn median_around(patch: GreyPatch, spot: Spot, step: Int, slope: Slope = no_slope) -> F64 {
  lumas = patch.around(spot, step).map(
    it => patch.luma_at(it) - (slope.across * F64(it.x - spot.x) + slope.down * F64(it.y - spot.y))
  )

  quantile(lumas, 50)
}
