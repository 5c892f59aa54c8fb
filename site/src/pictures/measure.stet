// Measures the grain and counts the specks in a patch of an artist's own picture. Each measure is
// built to ignore the other.
import ../rules/layers { Grain }
import ../rules/shown
import ./picture { Picture, Spot }
import ./speck_count
import ./sparse_grain
import ./even_grain

// A layer is black wherever it has no light, which says nothing about its grain.
pub const darkest_lit_luma = 6.0

// From this many tenths of a percent, grain can hide even a white speck.
const hiding_tenths = 90

// `grain` is in percent of white. It's none if too little of the patch is lit to measure it.
pub data Reading { grain: F64?, specks: Int }

// Reads the patch around `center`.
pub fn measure(picture: Picture, center: Spot, patch_size: Size) -> Reading {
  grain = grain_of(picture.patch(center, patch_size, patch_size)).map(it => it.0)
  Reading { grain, specks: speck_count.count_specks(picture, center, patch_size, grain) }
}

pub fn nearest_swatch(grain: F64) -> Grain {
  Grain.all.min_by(it => (F64(it.percent) - grain).abs()) else panic("there are swatches")
}

pub fn may_hide_specks(grain: F64) -> Bool { shown.tenths(grain) >= hiding_tenths }

// Returns the grain, and how many pixels it was measured on.
pub fn grain_of(patch: Picture) -> (F64, Int)? {
  width = patch.width
  lumas = List.filled_by(width * patch.height, i => patch.at(i % width, i / width).luma())
  var lit = List<Int>()
  for y in 2..patch.height - 2 {
    for at in y * width + 2..(y + 1) * width - 2 {
      if lumas[at] >= darkest_lit_luma { lit.push(at) }
    }
  }

  if lit.size <= lumas.size / 8 { return none }

  // Each measure reads the other's kind of grain too low.
  even = even_grain.even_grain_of(lumas, lit, width)
  max(even, sparse_grain.sparse_grain_of(patch, lumas, 2.55 * even.0) else even)
}
