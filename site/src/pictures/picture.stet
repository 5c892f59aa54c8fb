// A picture as a canvas holds it, with four bytes for each pixel: red, green, blue and opacity.

// Grain is in percent of white, and white is 255 levels.
pub const levels_per_percent = 2.55

pub data Color { red: u8, green: u8, blue: u8 }

pub fn Color.nearest(red: F64, green: F64, blue: F64) -> Color {
  Color { red: level(red), green: level(green), blue: level(blue) }
}

fn level(x: F64) -> u8 { u8((x + 0.5).to_int_clamped(0, 255)) }

// How bright it looks, from 0 to 255.
pub fn Color.luma(self) -> F64 { 0.299 * F64(@red) + 0.587 * F64(@green) + 0.114 * F64(@blue) }

pub data Picture { width: Size, height: Size, bytes: List<u8> }

pub fn Picture.black(width: Size, height: Size) -> Picture {
  bytes = List.filled_by(4 * width * height, i => if i % 4 == 3 { u8(255) } else { 0 })
  Picture { width, height, bytes }
}

pub fn Picture.at(self, x: Int, y: Int) -> Color {
  i = 4 * (y * @width + x)
  Color { red: @bytes[i], green: @bytes[i + 1], blue: @bytes[i + 2] }
}

pub fn Picture.set(edit self, x: Int, y: Int, color: Color) {
  i = 4 * (y * @width + x)
  @bytes[i] = color.red
  @bytes[i + 1] = color.green
  @bytes[i + 2] = color.blue
}

// A pixel's place in a picture.
pub data Spot { x: Int, y: Int }

pub inline fn Spot.moved(self, right: Int, down: Int) -> Spot {
  Spot { x: @x + right, y: @y + down }
}

// The top left corner of a patch around `center`, moved if need be to lie within the picture.
pub fn Picture.corner_for(self, center: Spot, width: Size, height: Size) -> Spot {
  require width <= @width, height <= @height
  claim 0 <= result.x <= @width - width and 0 <= result.y <= @height - height

  Spot {
    x: (center.x - width / 2).clamp(0, @width - width),
    y: (center.y - height / 2).clamp(0, @height - height),
  }
}

pub fn Picture.patch(self, center: Spot, width: Size, height: Size) -> Picture {
  corner = @corner_for(center, width, height)
  var bytes = List<u8>()
  for y in corner.y..corner.y + height {
    start = 4 * (y * @width + corner.x)
    bytes.extend(@bytes[start..start + 4 * width])
  }

  Picture { width, height, bytes }
}
