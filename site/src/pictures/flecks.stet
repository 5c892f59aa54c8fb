// A fleck is a few joined pixels that stand out from their background. A bright one may be a speck,
// and a dim or dark one may be sparse grain.
import ./grey_patch { GreyPatch }
import ./picture { Spot }

// A speck has to be this many levels brighter than what's around it, even where there's no grain.
pub const least_speck_contrast = 40.0

// A pixel filter spreads a very bright firefly this many pixels across.
pub const widest_speck = 4

// How much brighter a background gets with each pixel.
pub data Slope { across: F64, down: F64 }

pub const no_slope = Slope { across: 0.0, down: 0.0 }

// What would lie at `spot` and around it, if there were no fleck.
pub data Background { spot: Spot, luma: F64, slope: Slope }

fn Background.luma_at(self, other: Spot) -> F64 {
  @luma + @slope.across * F64(other.x - @spot.x) + @slope.down * F64(other.y - @spot.y)
}

// The pixels that are joined to the background's spot, and differ from the background more than
// half as much as it does. It's none if they're more than a speck has, as in a line or an edge.
pub fn fleck_at(patch: GreyPatch, background: Background) -> List<Spot>? {
  height = patch.luma_at(background.spot) - background.luma
  var pixels: List<Spot> = [background.spot], searched = 0
  while searched < pixels.size {
    for near in patch.around(pixels[searched], 1) {
      if (patch.luma_at(near) - background.luma_at(near)) / height > 0.5 and not pixels.has(near) {
        pixels.push(near)
      }
    }

    if pixels.size > widest_speck * widest_speck { return none }
    searched += 1
  }

  pixels
}
