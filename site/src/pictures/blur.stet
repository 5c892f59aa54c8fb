// Blurs the flaws out of a patch, so that swatches can be made in its own colors.
import ./picture { Color, Picture }

pub fn smoothed(patch: Picture) -> Picture {
  blurred(blurred(blurred(blurred(patch, 1, 0), 0, 1), 1, 0), 0, 1)
}

fn blurred(patch: Picture, right: Int, down: Int) -> Picture {
  var smooth = patch
  for y in 0..patch.height {
    for x in 0..patch.width {
      var red = 0.0, green = 0.0, blue = 0.0
      for step in -4..=4 {
        near = patch.at(
          (x + step * right).clamp(0, patch.width - 1),
          (y + step * down).clamp(0, patch.height - 1),
        )
        (red, green, blue) = (red + F64(near.red), green + F64(near.green), blue + F64(near.blue))
      }

      smooth.set(x, y, Color.nearest(red / 9.0, green / 9.0, blue / 9.0))
    }
  }

  smooth
}
