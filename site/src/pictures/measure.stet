// Measures the grain and counts the specks in a patch of an artist's own picture. Each measure is
// built to ignore the other.
import ../rules/layers { Grain }
import ./picture { Color, Picture, Spot }

// A layer is black wherever it has no light, which says nothing about its grain.
const darkest_lit_luma = 6.0

// The median size of `roughness` in grain whose standard deviation is 1.
const unit_roughness = 6.0 * 0.6745

// How many places are tried along each side of a picture, in the search for its worst grain.
const search_steps = 10

// `grain` is in percent of white.
pub data Reading { grain: F64, specks: Int }

// Returns none if too little of the patch is lit.
pub fn measure(patch: Picture) -> Reading? {
  grain = try grain_of(patch)
  var specks = 0
  for y in 0..patch.height {
    for x in 0..patch.width {
      if is_speck(patch, x, y, max(40.0, 3.0 * 2.55 * grain)) { specks += 1 }
    }
  }

  Reading { grain, specks }
}

pub fn Reading.nearest_swatch(self) -> Grain {
  Grain.all.min_by(it => (F64(it.percent) - @grain).abs()) else panic("there are swatches")
}

// Edges and specks make only a few pixels rough, so the median passes over them.
fn grain_of(patch: Picture) -> F64? {
  var sizes = List<F64>()
  for y in 1..patch.height - 1 {
    for x in 1..patch.width - 1 {
      if patch.at(x, y).luma() >= darkest_lit_luma { sizes.push(roughness(patch, x, y).abs()) }
    }
  }

  if sizes.size <= patch.width * patch.height / 8 { return none }
  sizes.sort()
  sizes[sizes.size / 2] / unit_roughness / 2.55
}

// Immerkær's operator, which is zero on a gradient and on an upright or level edge.
fn roughness(patch: Picture, x: Int, y: Int) -> F64 {
  bend(patch, x, y - 1) - 2.0 * bend(patch, x, y) + bend(patch, x, y + 1)
}

fn bend(patch: Picture, x: Int, y: Int) -> F64 {
  patch.at(x - 1, y).luma() - 2.0 * patch.at(x, y).luma() + patch.at(x + 1, y).luma()
}

// A speck is far brighter than the ring two pixels away. Only its first brightest pixel counts.
fn is_speck(patch: Picture, x: Int, y: Int, margin: F64) -> Bool {
  luma = patch.at(x, y).luma()
  for down in -2..=2 {
    for right in -2..=2 {
      if not (0 <= x + right < patch.width and 0 <= y + down < patch.height) { continue }
      other = patch.at(x + right, y + down).luma()
      is_in_ring = down.abs() == 2 or right.abs() == 2
      if is_in_ring and other > luma - margin { return false }
      if other > luma or (other == luma and (down, right) < (0, 0)) { return false }
    }
  }

  true
}

// A patch counts for less if it's partly dark, or the search would end on the edge of an object.
pub fn grainiest_spot(picture: Picture, patch_size: Size) -> Spot {
  var worst = Spot { x: picture.width / 2, y: picture.height / 2 }, worst_score = 0.0
  for row in 1..search_steps {
    for column in 1..search_steps {
      spot = Spot {
        x: column * picture.width / search_steps,
        y: row * picture.height / search_steps,
      }

      patch = picture.patch(spot, patch_size, patch_size)
      score = (grain_of(patch) else 0.0) * F64(lit_pixels(patch))
      if score > worst_score { (worst, worst_score) = (spot, score) }
    }
  }

  worst
}

fn lit_pixels(patch: Picture) -> Int {
  var count = 0
  for y in 0..patch.height {
    for x in 0..patch.width {
      if patch.at(x, y).luma() >= darkest_lit_luma { count += 1 }
    }
  }

  count
}

// Blurs the flaws out of a patch, so that swatches can be made in its own colors.
pub fn smoothed(patch: Picture) -> Picture {
  blurred(blurred(blurred(blurred(patch, 1, 0), 0, 1), 1, 0), 0, 1)
}

fn blurred(patch: Picture, right: Int, down: Int) -> Picture {
  var smooth = patch
  for y in 0..patch.height {
    for x in 0..patch.width {
      var red = 0.0, green = 0.0, blue = 0.0
      for step in -4..=4 {
        near = patch.at(
          (x + step * right).clamp(0, patch.width - 1),
          (y + step * down).clamp(0, patch.height - 1),
        )
        (red, green, blue) = (red + F64(near.red), green + F64(near.green), blue + F64(near.blue))
      }

      smooth.set(x, y, Color.nearest(red / 9.0, green / 9.0, blue / 9.0))
    }
  }

  smooth
}
