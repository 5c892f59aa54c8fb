import ./picture { Color, Picture }

pub fn flat(color: Color, size: Size = 128) -> Picture {
  var filled = Picture.black(size, size)
  for y in 0..size {
    for x in 0..size { filled.set(x, y, color) }
  }

  filled
}

pub const brown = Color { red: 150, green: 120, blue: 80 }
