// Counts the isolated bright spots under the loupe.
import ../rules/layers
import ./flecks
import ./picture { Picture, Spot }
import ./statistics

// `grain` is none if the patch is too dark to measure it. This looks beyond the patch, since the
// tip of something larger would pass for a speck.
pub fn count_specks(picture: Picture, center: Spot, patch_size: Size, grain: F64?) -> Int {
  corner = picture.corner_for(center, patch_size, patch_size)
  var specks = 0
  for y in corner.y..corner.y + patch_size {
    for x in corner.x..corner.x + patch_size {
      if is_speck(picture, Spot { x, y }, grain) { specks += 1 }
    }
  }

  specks
}

// A speck is far brighter than the ring two pixels outside it. Only its first brightest pixel
// counts.
fn is_speck(picture: Picture, peak: Spot, grain: F64?) -> Bool {
  luma = picture.luma_at(peak)
  if picture.around(peak, 1).any(it => picture.luma_at(it) > luma) { return false }

  // Anything wider is a speck only if it comes to a point, as one with a glow round it does.
  (first, last) = speck_bounds(picture, peak) else (peak, peak)
  var ring = List<F64>()
  for y in first.y - 2..=last.y + 2 {
    for x in first.x - 2..=last.x + 2 {
      if not picture.has(Spot { x, y }) { continue }
      other = picture.at(x, y).luma()
      is_in_ring = max(first.x - x, x - last.x) == 2 or max(first.y - y, y - last.y) == 2
      if is_in_ring and other > luma - flecks.least_speck_contrast { return false }
      if other > luma or (other == luma and (y, x) < (peak.y, peak.x)) { return false }
      if is_in_ring { ring.push(other) }
    }
  }

  // Grain that couldn't be measured may be the worst there is, but is no larger than the light
  // that it's in. This is in levels.
  ring.sort()
  deviation = grain.map(it => 2.55 * it)
    else min(2.55 * F64(layers.Grain.severe.percent), ring[ring.size - 1])

  // It also has to stand higher than grain does: above the ring's brighter half, as the rest may be
  // across an edge, and above its brightest eighth, as a thin line may run through that. A ring
  // with few pixels may be dark by chance, so it takes more to stand out from one.
  luma - statistics.mean(ring[ring.size / 2..]) >= (4.0 + 2.0 / F64(ring.size).sqrt()) * deviation
    and luma - statistics.mean(ring[ring.size - max(ring.size / 8, 2)..]) >= 3.4 * deviation
}

// The top left and bottom right of the pixels at `peak` that stand more than half as high as it
// does. It's none if they couldn't be a speck.
fn speck_bounds(picture: Picture, peak: Spot) -> (Spot, Spot)? {
  luma = picture.luma_at(peak)
  outside = picture.around(peak, flecks.widest_speck).map(it => picture.luma_at(it))
  background = try outside.filter(it => it <= luma - flecks.least_speck_contrast).max()
  pixels = try flecks.fleck_at(picture, flecks.Plane { spot: peak, luma: background })
  (columns, rows) = (pixels.map(it => it.x), pixels.map(it => it.y))
  first = Spot { x: try columns.min(), y: try rows.min() }
  last = Spot { x: try columns.max(), y: try rows.max() }
  if max(last.x - first.x, last.y - first.y) >= flecks.widest_speck { return none }

  // What fills a corner of the picture is likely to be part of something larger.
  is_in_corner =
    (first.x == 0 or last.x == picture.width - 1) and (first.y == 0 or last.y == picture.height - 1)
  if is_in_corner { none } else { (first, last) }
}
