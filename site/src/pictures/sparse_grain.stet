// Measures grain that's mostly in scattered pixels, as at the edge of a soft shadow.
import ./flecks
import ./measure
import ./picture { Picture, Spot }
import ./statistics
import ./even_grain

// Rounding and curved shading can leave a clean pixel this many levels from its background.
const least_scatter_contrast = 3.0

// If 3% of a patch is scattered pixels, about 2% touch no other. Under half that many are detail.
const least_lone_share = 0.01

// Nearly every pixel then has one of those within this distance.
const scatter_reach = 5

// This measures grain that's mostly in scattered pixels, by how far each pixel is from its
// background. It's none if there are too few. `deviation` is that of the even grain, in levels.
pub fn sparse_grain_of(patch: Picture, lumas: [F64], deviation: F64) -> (F64, Int)? {
  width = patch.width
  least_change = max(2.0 * deviation, least_scatter_contrast)

  // What's this much brighter isn't grain, even if it's too near to others to count as a speck.
  speck_change = max(flecks.least_speck_contrast + 2.0 * deviation, 5.0 * deviation)
  var lone = List<(Spot, F64)>()
  for y in 2..patch.height - 2 {
    for x in 2..width - 2 {
      change = lone_change(lumas, y * width + x, width, least_change) else continue
      if change < speck_change and lumas[y * width + x] - change >= measure.darkest_lit_luma {
        lone.push((Spot { x, y }, change))
      }
    }
  }

  // Even grain has lone pixels too, but few that are far out, and as many darker as brighter.
  far_out = lone.count(it => it.1.abs() > 3.0 * deviation)
  imbalance = (lone.count(it => it.1 > 0.0) - lone.count(it => it.1 < 0.0)).abs()
  if F64(max(far_out, imbalance)) < least_lone_share * F64(lumas.size) { return none }

  medians = List.filled_by(
    lumas.size,
    at => median_around(patch, flecks.Plane { spot: Spot { x: at % width, y: at / width } }, 2),
  )

  // An area that has none of them, such as a blown highlight, would water the grain down.
  var changes = List<F64>()
  for spot in near_to(patch, lone.map(it => it.0)) {
    background = background_at(patch, medians, spot)
    if background.luma < measure.darkest_lit_luma { continue }
    change = patch.luma_at(spot) - background.luma
    if change.abs() <= least_change or is_scattered(patch, background, speck_change) {
      changes.push(change)
    }
  }

  if changes.size <= lumas.size / 8 { return none }
  average = statistics.mean(changes)
  (statistics.mean(changes.map(it => (it - average).powi(2))).sqrt() / 2.55, changes.size)
}

// How much brighter a pixel is than its neighbors, or darker. It's none unless it stands out from
// them on every side, which no part of an edge, a corner or a line does.
fn lone_change(lumas: [F64], at: Int, width: Int, least_change: F64) -> F64? {
  steps = [1, width - 1, width, width + 1]
  change = -steps.sum(step => even_grain.bend(lumas, at, step)) / 8.0
  if change.abs() <= least_change { return none }

  // On a steep gradient, it may only stand out from the way that the neighbors are heading.
  is_lone = steps.all(step => 1.5 < -even_grain.bend(lumas, at, step) / change < 2.5)
    and [-width, -1, 1, width].all(
      step => (lumas[at] - lumas[at + step]) / change > 0.25
        or even_grain.bend(lumas, at + step, step) / change > 0.5
    )

  if is_lone { change } else { none }
}

// Whether a pixel that differs from its background is no part of a line, a corner or a speck.
fn is_scattered(patch: Picture, background: flecks.Plane, speck_change: F64) -> Bool {
  fleck = flecks.fleck_at(patch, background) else return false
  if patch.luma_at(background.spot) < background.luma { return true }
  peak = fleck.max_by(it => patch.luma_at(it)) else panic("a fleck has a pixel")
  patch.luma_at(peak) - median_around(patch, flecks.Plane { spot: peak }, flecks.widest_speck)
    < speck_change
}

// The pixels within reach of any of these, apart from those at the patch's border.
fn near_to(patch: Picture, spots: [Spot]) -> List<Spot> {
  var near = List<Spot>(), is_taken = List.filled(patch.width * patch.height, false)
  for spot in spots {
    for y in max(spot.y - scatter_reach, 2)..=min(spot.y + scatter_reach, patch.height - 3) {
      for x in max(spot.x - scatter_reach, 2)..=min(spot.x + scatter_reach, patch.width - 3) {
        if not is_taken[y * patch.width + x] { near.push(Spot { x, y }) }
        is_taken[y * patch.width + x] = true
      }
    }
  }

  near
}

// `medians` has each pixel's `median_around` for a step of 2, which follows an edge or a gradient.
fn background_at(patch: Picture, medians: [F64], spot: Spot) -> flecks.Plane {
  at = spot.y * patch.width + spot.x
  (across, down) = (rise(medians, at, 2) / 2.0, rise(medians, at, 2 * patch.width) / 2.0)
  if across == 0.0 and down == 0.0 { return flecks.Plane { spot, luma: medians[at] } }
  flecks.Plane {
    spot,
    luma: median_around(patch, flecks.Plane { spot, across, down }, 2),
    across,
    down,
  }
}

// It has to rise on both sides, since an edge isn't a slope.
fn rise(lumas: [F64], at: Int, step: Int) -> F64 {
  (before, after) = (lumas[at] - lumas[at - step], lumas[at + step] - lumas[at])
  before.clamp(min(after, 0.0), max(after, 0.0))
}

// The median height above `plane` of nine pixels that are `step` apart. A spot that's up to two
// steps across doesn't sway it.
fn median_around(patch: Picture, plane: flecks.Plane, step: Int) -> F64 {
  statistics.quantile(
    patch.around(plane.spot, step).map(it => patch.luma_at(it) - plane.luma_at(it)),
    50,
  )
}
