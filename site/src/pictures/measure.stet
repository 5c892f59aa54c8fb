// Reads the grain and the specks in a patch of an artist's own picture. Each measure is built to
// ignore the other.
import ../rules/layers { Grain }
import ../rules/shown
import ./even_grain
import ./grey_patch { Estimate, GreyPatch, darkest_lit_luma }
import ./picture { Picture, Spot }
import ./sparse_grain
import ./speck_count

// From this many tenths of a percent, grain can hide even a white speck.
const hiding_tenths = 90

// `grain` is in percent of white. It's none if too little of the patch is lit to measure it.
pub data Reading { grain: F64?, specks: Int }

// Reads the patch around `center`.
pub fn measure(picture: Picture, center: Spot, patch_size: Size) -> Reading {
  grain = estimate_grain(picture, center, patch_size)?.grain
  Reading { grain, specks: speck_count.count(picture, center, patch_size, grain) }
}

pub fn nearest_swatch(grain: F64) -> Grain {
  Grain.all.min_by(it => (F64(it.percent) - grain).abs()) else panic("there are swatches")
}

pub fn may_hide_specks(grain: F64) -> Bool { shown.tenths(grain) >= hiding_tenths }

// Returns none if too little of the patch around `center` is lit.
pub fn estimate_grain(picture: Picture, center: Spot, patch_size: Size) -> Estimate? {
  patch = GreyPatch.of(picture.patch(center, patch_size, patch_size))
  lit = patch.inner_spots().filter(spot => patch.luma_at(spot) >= darkest_lit_luma)
  if not patch.is_enough(lit.size) { return none }
  even = even_grain.estimate(patch, lit)
  sparse = sparse_grain.estimate(patch, even.grain) else return even

  // Each measure reads the other's kind of grain too low, so the higher figure is the truer. A tie
  // goes to the one that went by more pixels.
  if (sparse.grain, sparse.pixels) > (even.grain, even.pixels) { sparse } else { even }
}
