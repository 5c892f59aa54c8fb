// Measures grain that's in most of the pixels, and so leaves out the few that differ most.
import ./statistics

// The share of grain that's measured is about 0.98 if it's sharp, and 0.94 if it's soft.
const measured_share = 0.96

// In grain whose standard deviation is 1, the median size of the roughness between neighbors is
// 0.67 if it's sharp, and 0.35 if it's soft. This leaves a little room.
const softest_roughness = 0.33

// A flat area is left out in squares this many pixels wide, which take its edge with them.
const cell_size = 8

// What's left of a clean picture without its flat areas can measure as nearly this much grain.
const most_from_detail = 1.5

pub fn even_grain_of(lumas: [F64], lit: [Int], width: Int) -> (F64, Int) {
  // A flat area, such as a blown highlight, would hide the grain beside it. The gaps between
  // scattered pixels are flat too, but fill little of their cells.
  flat = lit.filter(at => is_flat(lumas, at, width))
  flat_cells = Set.of(flat.map(at => cell_of(at, width)))
  rest = lit.filter(at => not flat_cells.has(cell_of(at, width)))
  if lumas.size / 8 < rest.size and lit.size - rest.size < 4 * flat.size {
    beside = grain_among(lumas, rest, width)
    if beside > most_from_detail { return (beside, rest.size) }
  }

  (grain_among(lumas, lit, width), lit.size)
}

// A renderer's pixel filter makes neighbors alike, so grain is measured between pixels that are two
// apart.
fn grain_among(lumas: [F64], pixels: [Int], width: Int) -> F64 {
  // The pixels beside an edge or a speck are far steeper than most. Grain moves the slope
  // independently of the measures, so leaving those pixels out doesn't sway them.
  steepest = 3.0 * statistics.quantile(pixels.map(at => slope_squared(lumas, at, width)), 50)
  smooth = pixels.filter(at => slope_squared(lumas, at, width) <= steepest)

  // Detail can only add to a measure, so the smaller is the truer. Twist is misled by curved
  // shading, and roughness reaches more edges.
  by_twist = spread(smooth.map(at => twist(lumas, at, width)))
  by_roughness = spread(smooth.map(at => roughness(lumas, at, width, 2)))

  // Even soft grain shows between neighbors. What's much softer can't be told from detail.
  between_neighbors =
    statistics.quantile(pixels.map(at => roughness(lumas, at, width, 1).abs()), 50)
  min(min(by_twist, by_roughness) / measured_share, between_neighbors / softest_roughness) / 2.55
}

// In these, `at` is a pixel's place in `lumas`, whose rows are `width` long.
fn cell_of(at: Int, width: Int) -> (Int, Int) { (at % width / cell_size, at / width / cell_size) }

fn is_flat(lumas: [F64], at: Int, width: Int) -> Bool {
  [at - width, at, at + width].all(row => lumas[row - 1..row + 2].all(it => it == lumas[at]))
}

fn slope_squared(lumas: [F64], at: Int, width: Int) -> F64 {
  falling = lumas[at + width + 1] - lumas[at - width - 1]
  rising = lumas[at - width + 1] - lumas[at + width - 1]
  across = lumas[at + 1] - lumas[at - 1] + falling + rising
  down = lumas[at + width] - lumas[at - width] + falling - rising
  across * across + down * down
}

// Twist and roughness are zero on a ramp and on an upright or level edge. In sharp grain, each has
// the grain's own standard deviation.
fn twist(lumas: [F64], at: Int, width: Int) -> F64 {
  (above, below) = (at - width, at + width)
  (lumas[above - 1] - lumas[above + 1] - lumas[below - 1] + lumas[below + 1]) / 2.0
}

// Immerkær's operator, on pixels that are `step` apart.
fn roughness(lumas: [F64], at: Int, width: Int, step: Int) -> F64 {
  (above, below) = (at - step * width, at + step * width)
  (bend(lumas, above, step) - 2.0 * bend(lumas, at, step) + bend(lumas, below, step)) / 6.0
}

pub fn bend(lumas: [F64], at: Int, step: Int) -> F64 {
  lumas[at - step] - 2.0 * lumas[at] + lumas[at + step]
}

// The standard deviation around zero, without the strays that specks and thin lines leave.
fn spread(values: [F64]) -> F64 {
  // In grain, this is three standard deviations.
  largest = 2.6 * statistics.quantile(values.map(it => it.abs()), 75)
  statistics.mean(values.filter(it => it.abs() <= largest).map(it => it * it)).sqrt()
}
