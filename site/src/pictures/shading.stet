// Works out each kind of light that comes along a ray. It uses formulas in place of random samples,
// so its pictures have no grain of their own.
import ./hall { Hit, back_wall, glass_ball, to_sun }
import ./vector { Ray, Vector, black, soft_step }

const sun = Vector(5.2, 3.3, 1.55)
const gold = Vector(1.0, 0.8, 0.45)
const haze = Vector(0.0004, 0.0007, 0.0013)
const glass_index = 1.5

// The shafts of sunlight all lie within this distance of where a ray ends.
const sunlit_depth = 8.0

pub data Light {
  direct: Vector = black,
  bounce: Vector = black,
  reflections: Vector = black,
  glass: Vector = black,
  skin: Vector = black,
}

pub fn Light.total(self) -> Vector {
  @direct.plus(@bounce).plus(@reflections).plus(@glass).plus(@skin)
}

// `bounces` is how many more times the ray may be reflected or bent.
pub fn surface_light(ray: Ray, hit: Hit, bounces: Int) -> Light {
  match hit.surface {
    :wall => wall_light(ray, hit)
    :floor => Light { ..floor_light(hit), reflections: gloss(ray, hit, bounces).times(0.7) }
    :metal => Light { reflections: mirrored(ray, hit, bounces).tinted(gold) }
    :glass => Light {
      reflections: gloss(ray, hit, bounces),
      glass: seen_through(ray, hit, bounces),
    }
    :wax => Light { reflections: gloss(ray, hit, bounces).times(0.5), skin: glow(ray, hit) }
  }
}

fn follow(ray: Ray, bounces: Int) -> Vector {
  if bounces == 0 { return Vector(0.06, 0.06, 0.07) }
  hit = hall.first_hit(ray)
  surface_light(ray, hit, bounces - 1).total().plus(fog_light(ray, hit.distance))
}

fn mirrored(ray: Ray, hit: Hit, bounces: Int) -> Vector {
  follow(Ray { origin: hit.point, direction: ray.direction.reflected(hit.normal) }, bounces)
}

// A polished surface reflects most when it's seen from the side.
fn fresnel(ray: Ray, hit: Hit) -> F64 {
  0.06 + 0.94 * (1.0 + ray.direction.dot(hit.normal)).powi(5)
}

fn gloss(ray: Ray, hit: Hit, bounces: Int) -> Vector {
  mirrored(ray, hit, bounces).times(fresnel(ray, hit))
}

fn seen_through(ray: Ray, hit: Hit, bounces: Int) -> Vector {
  inside = Ray {
    origin: hit.point,
    direction: ray.direction.refracted(hit.normal, 1.0 / glass_index),
  }

  exit = inside.at(-2.0 * glass_ball.radius * inside.direction.dot(hit.normal))
  direction = inside.direction.refracted(glass_ball.center.minus(exit).unit(), glass_index)
  follow(Ray { origin: exit, direction }, bounces)
    .tinted(Vector(0.5, 0.72, 0.8))
    .times(1.0 - fresnel(ray, hit))
}

// Wax is brightest on its sunny side, and at its edges, where light has least to cross.
fn glow(ray: Ray, hit: Hit) -> Vector {
  sunny = soft_step(hit.normal.dot(to_sun) - 0.1, 1.2)
  thin = (1.0 + ray.direction.dot(hit.normal)).powi(2)
  Vector(0.2, 0.022, 0.02).plus(Vector(1.9, 0.42, 0.16).times(sunny * (0.5 + thin)))
}

fn floor_light(hit: Hit) -> Light {
  (u, v) = ((hit.point.x + hit.point.z) * 0.62, (hit.point.x - hit.point.z) * 0.62)
  checker = soft_step(triangle_wave(u) * triangle_wave(v), 0.002)
  color = Vector(0.2, 0.21, 0.24).toward(Vector(0.62, 0.58, 0.52), checker)
  (along, aside) = glass_ball.seen_toward_sun(hit.point)
  caustic = if along > 0.0 {
    0.012 / (0.006 + aside.powi(3)) * soft_step(0.6 - aside, 0.2)
  } else {
    0.0
  }

  Light {
    direct: color.tinted(sun).times(to_sun.y * hall.sunlight(hit.point, 0.01)),
    bounce: color.tinted(room_light(hit)),
    glass: color.tinted(sun).times(caustic),
  }
}

fn triangle_wave(x: F64) -> F64 { (x / 2.0 - (x / 2.0).floor() - 0.5).abs() - 0.25 }

fn wall_light(ray: Ray, hit: Hit) -> Light {
  if hit.point.z < back_wall - 0.01 { return Light { bounce: far_room(ray.direction) } }
  (x, y) = (hit.point.x, hit.point.y)
  open = hall.openness(x, y, 0.008)
  stone = Vector(0.5, 0.48, 0.46).times(masonry(x, y) * (1.0 - open))
  Light { direct: sky(ray.direction).times(open), bounce: stone.tinted(room_light(hit)) }
}

// The wall's brightness: courses of stone, with a pale surround and dark bars at each window.
fn masonry(x: F64, y: F64) -> F64 {
  depth = hall.depth_in_window(x, y)
  if depth > 0.0 { return 0.2 }
  if depth > -0.17 { return 1.5 + 2.5 * depth }
  course = (y / 0.5).floor()
  along = x / 1.3 + 0.5 * course
  to_joint = min(
    0.5 * (0.5 - (y / 0.5 - course - 0.5).abs()),
    1.3 * (0.5 - (along - along.floor() - 0.5).abs()),
  )
  (0.9 + 0.1 * (7.3 * course + 4.1 * along.floor()).sin())
    * (0.62 + 0.38 * soft_step(to_joint - 0.012, 0.02))
}

fn sky(direction: Vector) -> Vector {
  ridge = 0.012 + 0.012 * (13.0 * direction.x).sin() + 0.005 * (41.0 * direction.x + 1.0).sin()
  air = Vector(2.6, 1.25, 0.42).toward(Vector(0.55, 0.8, 1.25), soft_step(direction.y - 0.14, 0.15))
  Vector(0.62, 0.36, 0.3).toward(air, soft_step(direction.y - ridge, 0.002))
}

// The rest of the hall, as the balls reflect it, with a band of light from a gallery.
fn far_room(direction: Vector) -> Vector {
  gallery = soft_step(0.09 - (direction.y - 0.5).abs(), 0.06) * soft_step(-direction.z, 0.5)
  Vector(0.13, 0.12, 0.12).plus(Vector(1.6, 1.5, 1.4).times(gallery))
}

// The light that has bounced is cool from the sky, and warm near the sunlit part of the floor.
fn room_light(hit: Hit) -> Vector {
  from_pool = hit.point.minus(Vector(1.0, 0.0, 1.0))
  nearness = 1.0 / (1.0 + 0.04 * from_pool.dot(from_pool))
  corner = 1.0 - 0.5 / (1.0 + 3.0 * (hit.point.y + back_wall - hit.point.z))
  Vector(0.035, 0.075, 0.14)
    .plus(Vector(0.17, 0.115, 0.06).times(nearness))
    .times(corner * hall.exposure(hit))
}

// Adds up the sunlight at even steps along a ray. `phase` is where in each step it looks. Long
// steps need more `blur` in their shadows, or the fog would show bands.
pub fn fog_light(
  ray: Ray,
  distance: F64,
  steps: Int = 8,
  phase: F64 = 0.5,
  blur: F64 = 0.5,
) -> Vector {
  near = max(distance - sunlit_depth, 0.0)
  step = (distance - near) / F64(steps)
  var lit = 0.0
  for i in 0..steps {
    lit += hall.sunlight(ray.at(near + (F64(i) + phase) * step), blur) * step
  }

  forward = 0.5 + 0.5 * ray.direction.dot(to_sun)
  sun.times(0.026 * lit * (0.2 + forward.powi(3))).plus(haze.times(distance))
}
