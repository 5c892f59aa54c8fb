// Counts the isolated bright spots under the loupe.
import ../rules/layers { Grain }
import ./flecks { Background, fleck_at, least_speck_contrast, no_slope, widest_speck }
import ./grey_patch { GreyPatch }
import ./picture { Picture, Spot, levels_per_percent }
import ./statistics { mean }

// A speck is compared with the ring of pixels that's this far outside it.
const ring_gap = 2

// So nothing further than this from its peak has any bearing on it.
const margin = widest_speck - 1 + ring_gap

// A speck has to stand this many standard deviations of the grain above its ring's brighter half,
// with a little more if the ring is small, and above its brightest eighth. In plain grain, each
// comes to about five above the average. They were set by trial, between two kinds of mistake: one
// white speck in a hundred is missed in Heavy grain on mid-grey, and grain itself passes for a
// speck in one or two views in a thousand.
const above_brighter_half = 4.0
const above_brightest_eighth = 3.4

// Counts those in the patch around `center`. This looks beyond the patch, since the tip of
// something larger would pass for a speck. `grain` is none if it was too dark to measure.
pub fn count(picture: Picture, center: Spot, patch_size: Size, grain: F64?) -> Int {
  width = min(patch_size + 2 * margin, picture.width)
  height = min(patch_size + 2 * margin, picture.height)
  wider = GreyPatch.of(picture.patch(center, width, height))
  outer = picture.corner_for(center, width, height)
  corner = picture.corner_for(center, patch_size, patch_size).moved(-outer.x, -outer.y)
  var specks = 0
  for down in 0..patch_size {
    for right in 0..patch_size {
      if is_speck(wider, corner.moved(right, down), grain) { specks += 1 }
    }
  }

  specks
}

// A speck is far brighter than its ring. Only its first brightest pixel counts.
fn is_speck(patch: GreyPatch, peak: Spot, grain: F64?) -> Bool {
  luma = patch.luma_at(peak)
  if patch.around(peak, 1).any(it => patch.luma_at(it) > luma) { return false }

  // Anything wider is a speck only if it comes to a point, as one with a glow round it does.
  (first, last) = speck_bounds(patch, peak) else (peak, peak)
  var ring = List<F64>()
  for y in first.y - ring_gap..=last.y + ring_gap {
    for x in first.x - ring_gap..=last.x + ring_gap {
      if not patch.has(Spot { x, y }) { continue }
      other = patch.luma_at(Spot { x, y })
      is_in_ring = max(max(first.x - x, x - last.x), max(first.y - y, y - last.y)) == ring_gap
      if is_in_ring and other > luma - least_speck_contrast { return false }
      if other > luma or (other == luma and (y, x) < (peak.y, peak.x)) { return false }
      if is_in_ring { ring.push(other) }
    }
  }

  stands_above_grain(luma, ring, grain)
}

fn stands_above_grain(luma: F64, take ring: List<F64>, grain: F64?) -> Bool {
  ring.sort()

  // Grain that couldn't be measured may be the worst there is, but is no larger than the light
  // that it's in. This is in levels.
  worst = min(levels_per_percent * F64(Grain.severe.percent), ring[ring.size - 1])
  deviation = grain.map(it => levels_per_percent * it) else worst

  // The ring's darker half may be across an edge, and a thin line may run through its brightest
  // eighth. A ring with few pixels may be dark by chance, so it takes more to stand out from one.
  brighter_half = mean(ring[ring.size / 2..])
  brightest_eighth = mean(ring[ring.size - max(ring.size / 8, 2)..])
  for_chance = 2.0 / F64(ring.size).sqrt()
  luma - brighter_half >= (above_brighter_half + for_chance) * deviation
    and luma - brightest_eighth >= above_brightest_eighth * deviation
}

// The top left and bottom right of the pixels at `peak` that stand more than half as high as it
// does. It's none if they couldn't be a speck.
fn speck_bounds(patch: GreyPatch, peak: Spot) -> (Spot, Spot)? {
  luma = patch.luma_at(peak)
  darker =
    patch.around(peak, widest_speck).filter(it => patch.luma_at(it) <= luma - least_speck_contrast)
  behind = patch.luma_at(try darker.max_by(it => patch.luma_at(it)))
  pixels = try fleck_at(patch, Background { spot: peak, luma: behind, slope: no_slope })
  (columns, rows) = (pixels.map(it => it.x), pixels.map(it => it.y))
  first = Spot { x: try columns.min(), y: try rows.min() }
  last = Spot { x: try columns.max(), y: try rows.max() }
  if max(last.x - first.x, last.y - first.y) >= widest_speck { return none }

  // What fills a corner of the picture is likely to be part of something larger. The margin keeps a
  // speck away from any other edge of the patch.
  is_in_corner =
    (first.x == 0 or last.x == patch.width - 1) and (first.y == 0 or last.y == patch.height - 1)
  if is_in_corner { none } else { (first, last) }
}
