// Photographs the hall, as a renderer would: a picture for each layer, and one of their sum.
import ../rules/layers { Layer }
import ./hall
import ./picture { Picture }
import ./shading { Light }
import ./vector { Ray, Vector, black }

pub const width = 800
pub const height = 450

const eye = Vector(0.1, 2.1, -10.0)
const fog_steps = 20

// Where in a pixel its surfaces are looked at, to smooth their edges.
const offsets = [(0.375, 0.125), (0.875, 0.375), (0.625, 0.875), (0.125, 0.625)]

// `layers` is in the order of `Layer.all`.
pub data Frame { whole: Picture, layers: List<Picture> }

pub fn Frame.layer(self, layer: Layer) -> read Picture { @layers[Int(layer)] }

export fn trace_frame() -> Frame {
  blank = Picture.black(width, height)
  var frame = Frame { whole: blank, layers: List.filled(Layer.all.size, blank) }
  for y in 0..height {
    for x in 0..width {
      var sum = black
      for i, light in lights_in_pixel(F64(x), F64(y)) {
        frame.layers[i].set(x, y, on_screen(light))
        sum = sum.plus(light)
      }

      frame.whole.set(x, y, on_screen(sum))
    }
  }

  frame
}

// The linear light of each layer. The pixel's rays take turns at the steps through the fog.
fn lights_in_pixel(x: F64, y: F64) -> [Vector; 6] {
  var lights = [black; 6]
  for (right, down) in offsets {
    ray = camera_ray(x + right, y + down)
    hit = hall.first_hit(ray)
    Light { direct, bounce, reflections, glass, skin } = shading.surface_light(ray, hit, 2)
    fog = shading.fog_light(ray, hit.distance, steps: fog_steps, phase: down, blur: 0.06)
    for i, light in [direct, bounce, reflections, glass, skin, fog] {
      lights[i] = lights[i].plus(light.times(1.0 / F64(offsets.size)))
    }
  }

  lights
}

fn camera_ray(x: F64, y: F64) -> Ray {
  Ray { origin: eye, direction: Vector(x - 0.5 * F64(width), 0.44 * F64(height) - y, 980.0).unit() }
}

fn on_screen(light: Vector) -> picture.Color {
  picture.Color.nearest(brightness(light.x), brightness(light.y), brightness(light.z))
}

// Rolls off the highlights, and applies the screen's gamma.
fn brightness(light: F64) -> F64 { 255.0 * (1.0 - 1.0 / (1.0 + light + light * light)).sqrt() }
