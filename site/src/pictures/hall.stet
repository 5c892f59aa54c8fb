// The stand-in scene: three balls in a foggy hall, with a low sun behind its windows. Units are
// meters, y is up, and the camera looks along z.
import ./vector { Ray, Vector, soft_step }

pub const back_wall = 4.5
pub const to_sun = Vector(-0.36, 0.5, 0.79).unit()

const window_spacing = 2.6
const window_radius = 0.68
const sill = 1.5
const arch_spring = 3.6

pub type Surface = floor | wall | metal | glass | wax
pub data Ball { center: Vector, radius: F64, surface: Surface }

pub const glass_ball = Ball { center: Vector(0.15, 0.78, -1.0), radius: 0.78, surface: :glass }

const balls = [
  Ball { center: Vector(-2.3, 1.05, 0.6), radius: 1.05, surface: :metal },
  glass_ball,
  Ball { center: Vector(2.55, 0.82, 0.1), radius: 0.82, surface: :wax },
]

pub data Hit { distance: F64, point: Vector, normal: Vector, surface: Surface }

// The hall has no ceiling or side walls. A ray that leaves it ends on a wall that's far away.
pub fn first_hit(ray: Ray) -> Hit {
  var distance = 30.0, normal = ray.direction.times(-1.0), surface = Surface.wall
  if ray.direction.z > 0.0 and (back_wall - ray.origin.z) / ray.direction.z < distance {
    (distance, normal) = ((back_wall - ray.origin.z) / ray.direction.z, Vector(0.0, 0.0, -1.0))
  }

  if ray.direction.y < 0.0 and -ray.origin.y / ray.direction.y < distance {
    (distance, normal, surface) = (-ray.origin.y / ray.direction.y, Vector(0.0, 1.0, 0.0), :floor)
  }

  for ball in balls {
    found = ball.distance_along(ray) else continue
    if found >= distance { continue }
    (distance, surface) = (found, ball.surface)
    normal = ray.at(found).minus(ball.center).times(1.0 / ball.radius)
  }

  Hit { distance, point: ray.at(distance), normal, surface }
}

fn Ball.distance_along(self, ray: Ray) -> F64? {
  offset = @center.minus(ray.origin)
  nearest = offset.dot(ray.direction)
  inside = @radius * @radius - offset.dot(offset) + nearest * nearest
  if nearest <= 0.0 or inside <= 0.0 { none } else { nearest - inside.sqrt() }
}

// How far inside the nearest window's outline a place on the back wall is. It's negative outside.
pub fn depth_in_window(x: F64, y: F64) -> F64 {
  (across, above) = (from_window_center(x), max(y - arch_spring, 0.0))
  depth = min(window_radius - (across * across + above * above).sqrt(), y - sill)
  min(depth, 2.0 * window_spacing - x.abs())
}

pub fn from_window_center(x: F64) -> F64 {
  ((x / window_spacing - (x / window_spacing).floor() - 0.5) * window_spacing).abs()
}

// How much light a place on the back wall lets through, from 0 to 1.
pub fn openness(x: F64, y: F64, softness: F64) -> F64 {
  to_bar = min(from_window_center(x), min((y - arch_spring).abs(), (y - 2.55).abs()))
  soft_step(depth_in_window(x, y), softness) * soft_step(to_bar - 0.035, softness)
}

// How much of the sun a point can see. Shadows soften with distance from what casts them.
pub fn sunlight(point: Vector, blur: F64) -> F64 {
  to_wall = (back_wall - point.z) / to_sun.z
  var light =
    openness(point.x + to_sun.x * to_wall, point.y + to_sun.y * to_wall, blur + 0.008 * to_wall)
  if light == 0.0 { return 0.0 }
  for ball in balls {
    (along, aside) = ball.seen_toward_sun(point)
    if along > 0.0 { light *= soft_step(aside - ball.radius, blur + 0.03 * along) }
  }

  light
}

// How far toward the sun the ball's center is from a point, and how far off that line.
pub fn Ball.seen_toward_sun(self, point: Vector) -> (F64, F64) {
  offset = @center.minus(point)
  along = offset.dot(to_sun)
  (along, max(offset.dot(offset) - along * along, 0.0).sqrt())
}

// How much of the room's light gets past the balls to a surface, from 0 to 1.
pub fn exposure(hit: Hit) -> F64 {
  var open = 1.0
  for ball in balls {
    offset = ball.center.minus(hit.point)
    gap = offset.length()
    open *= 1.0 - max(hit.normal.dot(offset), 0.0) * ball.radius * ball.radius / (gap * gap * gap)
  }

  open
}
