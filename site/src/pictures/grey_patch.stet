// Part of a picture as every measure takes it, which is by brightness alone.
import ./picture { Picture, Spot }

// A layer is black wherever it has no light, which says nothing about its grain.
pub const darkest_lit_luma = 6.0

// Grain is measured between pixels that are up to this far apart, so not this near to the border.
const border = 2

// `lumas` has the rows one after another.
pub type GreyPatch { pub readonly width: Size, pub readonly height: Size, lumas: List<F64> }

// What a measure made of a patch: its grain in percent of white, and how many pixels it went by.
pub data Estimate { grain: F64, pixels: Int }

pub fn GreyPatch.of(patch: Picture) -> GreyPatch {
  GreyPatch.filled_by(patch.width, patch.height, spot => patch.at(spot.x, spot.y).luma())
}

pub fn GreyPatch.filled_by(width: Size, height: Size, luma_at: fn(Spot) -> F64) -> GreyPatch {
  var lumas = List.filled(width * height, 0.0)
  for y in 0..height {
    for x in 0..width { lumas[y * width + x] = luma_at(Spot { x, y }) }
  }

  GreyPatch { width, height, lumas }
}

pub fn GreyPatch.area(self) -> Size { @lumas.size }

// Grain is measured only on more than an eighth of a patch.
pub fn GreyPatch.is_enough(self, pixels: Int) -> Bool { pixels > @area() / 8 }

pub fn GreyPatch.has(self, spot: Spot) -> Bool { 0 <= spot.x < @width and 0 <= spot.y < @height }

// `right` and `down` step to a pixel that's near the spot. This and `bend` are inline, since
// measuring takes twice as long otherwise.
pub inline fn GreyPatch.luma_at(self, spot: Spot, right: Int = 0, down: Int = 0) -> F64 {
  @lumas[(spot.y + down) * @width + spot.x + right]
}

// How far the two pixels a step either side of `spot` are above it, added together. It's zero on a
// ramp.
pub inline fn GreyPatch.bend(self, spot: Spot, right: Int, down: Int) -> F64 {
  @luma_at(spot, -right, -down) - 2.0 * @luma_at(spot) + @luma_at(spot, right, down)
}

// The pixels that are clear of the border, row by row.
pub fn GreyPatch.inner_spots(self) -> List<Spot> {
  var spots = List<Spot>()
  for y in border..@height - border {
    for x in border..@width - border { spots.push(Spot { x, y }) }
  }

  spots
}

// Those of the inner spots that are within `reach` of any of these, each once.
pub fn GreyPatch.inner_spots_near(self, spots: [Spot], reach: Int) -> List<Spot> {
  var near = List<Spot>(), is_taken = List.filled(@area(), false)
  for spot in spots {
    for y in max(spot.y - reach, border)..min(spot.y + reach + 1, @height - border) {
      for x in max(spot.x - reach, border)..min(spot.x + reach + 1, @width - border) {
        if not is_taken[y * @width + x] { near.push(Spot { x, y }) }
        is_taken[y * @width + x] = true
      }
    }
  }

  near
}

// Those that the patch has of a square of nine pixels, which are `step` apart.
pub fn GreyPatch.around(self, center: Spot, step: Int) -> List<Spot> {
  var spots = List<Spot>()
  for down in -1..=1 {
    for right in -1..=1 {
      spot = center.moved(step * right, step * down)
      if @has(spot) { spots.push(spot) }
    }
  }

  spots
}
