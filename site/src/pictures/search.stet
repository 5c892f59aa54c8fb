// Finds where the loupe should start on an artist's picture.
import ./measure
import ./picture { Picture, Spot }

// How many places are tried along each side of a picture, in the search for its worst grain.
const search_steps = 10

// A patch counts for less if it's partly dark or flat, or the search would end on the edge of an
// object.
pub fn grainiest_spot(picture: Picture, patch_size: Size) -> Spot {
  var worst = Spot { x: picture.width / 2, y: picture.height / 2 }, worst_score = 0.0
  for row in 1..search_steps {
    for column in 1..search_steps {
      spot = Spot {
        x: column * picture.width / search_steps,
        y: row * picture.height / search_steps,
      }

      found = measure.estimate_grain(picture, spot, patch_size) else continue
      score = found.grain * F64(found.pixels)
      if score > worst_score { (worst, worst_score) = (spot, score) }
    }
  }

  worst
}
