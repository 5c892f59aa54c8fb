// Measures grain that's in most of the pixels, and so leaves out the few that differ most.
import ./grey_patch { Estimate, GreyPatch }
import ./picture { Spot, levels_per_percent }
import ./statistics { quantile }

// The share of grain that's measured is about 0.98 if it's sharp, and 0.94 if it's soft.
const measured_share = 0.96

// In grain whose standard deviation is 1, the median size of the roughness between neighbors is
// 0.67 if it's sharp, and 0.35 if it's soft. This leaves a little room.
const softest_roughness = 0.33

// A flat area is left out in squares this many pixels wide, which take its edge with them.
const cell_size = 8

// What's left of a clean picture without its flat areas can measure as nearly this much grain.
const most_from_detail = 1.5

// `lit` has the patch's inner spots that aren't black.
pub fn estimate(patch: GreyPatch, lit: [Spot]) -> Estimate {
  // A flat area, such as a blown highlight, would hide the grain beside it. The gaps between
  // scattered pixels are flat too, but fill little of their cells.
  flat = lit.filter(spot => is_flat(patch, spot))
  flat_cells = Set.of(flat.map(spot => cell_of(patch, spot)))
  rest = lit.filter(spot => not flat_cells.has(cell_of(patch, spot)))
  if patch.is_enough(rest.size) and lit.size - rest.size < 4 * flat.size {
    beside = estimate_among(patch, rest)
    if beside.grain > most_from_detail { return beside }
  }

  estimate_among(patch, lit)
}

fn is_flat(patch: GreyPatch, spot: Spot) -> Bool {
  for down in -1..=1 {
    for right in -1..=1 {
      if patch.luma_at(spot, right, down) != patch.luma_at(spot) { return false }
    }
  }

  true
}

// Each cell has a number of its own.
fn cell_of(patch: GreyPatch, spot: Spot) -> Int {
  spot.y / cell_size * patch.width + spot.x / cell_size
}

// A renderer's pixel filter makes neighbors alike, so grain is measured between pixels that are two
// apart.
fn estimate_among(patch: GreyPatch, spots: [Spot]) -> Estimate {
  // The pixels beside an edge or a speck are far steeper than most. Grain moves the slope
  // independently of the measures, so leaving those pixels out doesn't sway them.
  slopes = spots.map(spot => slope_squared(patch, spot))
  steepest = 3.0 * quantile(copy slopes, 50)
  var smooth = List<Spot>()
  for i, spot in spots {
    if slopes[i] <= steepest { smooth.push(spot) }
  }

  // Detail can only add to a measure, so the smaller is the truer. Twist is misled by curved
  // shading, and roughness reaches more edges.
  by_twist = spread(smooth.map(spot => twist(patch, spot)))
  by_roughness = spread(smooth.map(spot => roughness(patch, spot, 2)))

  // Even soft grain shows between neighbors. What's much softer can't be told from detail.
  between_neighbors = quantile(spots.map(spot => roughness(patch, spot, 1).abs()), 50)
  levels = min(min(by_twist, by_roughness) / measured_share, between_neighbors / softest_roughness)
  Estimate { grain: levels / levels_per_percent, pixels: spots.size }
}

fn slope_squared(patch: GreyPatch, spot: Spot) -> F64 {
  falling = patch.luma_at(spot, 1, 1) - patch.luma_at(spot, -1, -1)
  rising = patch.luma_at(spot, 1, -1) - patch.luma_at(spot, -1, 1)
  across = patch.luma_at(spot, 1, 0) - patch.luma_at(spot, -1, 0) + falling + rising
  down = patch.luma_at(spot, 0, 1) - patch.luma_at(spot, 0, -1) + falling - rising
  across * across + down * down
}

// Twist and roughness are zero on a ramp and on an upright or level edge. In sharp grain, each has
// the grain's own standard deviation.
fn twist(patch: GreyPatch, spot: Spot) -> F64 {
  above = patch.luma_at(spot, -1, -1) - patch.luma_at(spot, 1, -1)
  (above - patch.luma_at(spot, -1, 1) + patch.luma_at(spot, 1, 1)) / 2.0
}

// Immerkær's operator, on pixels that are `step` apart.
fn roughness(patch: GreyPatch, spot: Spot, step: Int) -> F64 {
  (above, below) = (spot.moved(0, -step), spot.moved(0, step))
  (patch.bend(above, step, 0) - 2.0 * patch.bend(spot, step, 0) + patch.bend(below, step, 0)) / 6.0
}

// The standard deviation around zero, without the strays that specks and thin lines leave.
fn spread(values: [F64]) -> F64 {
  // In grain, this is three standard deviations.
  largest = 2.6 * quantile(values.map(it => it.abs()), 75)
  squares = values.sum(it => if it.abs() <= largest { it * it } else { 0.0 })
  (squares / F64(values.count(it => it.abs() <= largest))).sqrt()
}
