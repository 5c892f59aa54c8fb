// Points, directions and linear colors, for the ray tracer.

pub data Vector { x: F64, y: F64, z: F64 }

pub const black = Vector(0.0, 0.0, 0.0)

pub fn Vector.new(x: F64, y: F64, z: F64) -> Vector { Vector { x, y, z } }

pub fn Vector.plus(self, other: Vector) -> Vector {
  Vector(@x + other.x, @y + other.y, @z + other.z)
}

pub fn Vector.minus(self, other: Vector) -> Vector {
  Vector(@x - other.x, @y - other.y, @z - other.z)
}

pub fn Vector.times(self, scale: F64) -> Vector { Vector(@x * scale, @y * scale, @z * scale) }
pub fn Vector.tinted(self, tint: Vector) -> Vector { Vector(@x * tint.x, @y * tint.y, @z * tint.z) }
pub fn Vector.dot(self, other: Vector) -> F64 { @x * other.x + @y * other.y + @z * other.z }
pub fn Vector.length(self) -> F64 { @dot(self).sqrt() }
pub fn Vector.unit(self) -> Vector { @times(1.0 / @length()) }

pub fn Vector.toward(self, other: Vector, amount: F64) -> Vector {
  @plus(other.minus(self).times(amount))
}

pub fn Vector.reflected(self, normal: Vector) -> Vector { @minus(normal.times(2.0 * @dot(normal))) }

// Bends a direction by Snell's law. `ratio` is the old medium's index over the new one's.
pub fn Vector.refracted(self, normal: Vector, ratio: F64) -> Vector {
  facing = -@dot(normal)
  leaving = max(1.0 - ratio * ratio * (1.0 - facing * facing), 0.0).sqrt()
  @times(ratio).plus(normal.times(ratio * facing - leaving))
}

pub data Ray { origin: Vector, direction: Vector }

pub fn Ray.at(self, distance: F64) -> Vector { @origin.plus(@direction.times(distance)) }

// Eases from 0 to 1 as `x` goes from `-softness` to `softness`.
pub fn soft_step(x: F64, softness: F64) -> F64 {
  t = (0.5 + 0.5 * x / softness).clamp(0.0, 1.0)
  t * t * (3.0 - 2.0 * t)
}
