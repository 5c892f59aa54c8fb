// The layer that's being inspected, and where the loupe is on it. None of this is saved.
import ./desk
import ./pictures/forecast
import ./pictures/picture { Picture, Spot }
import ./pictures/simulate { Flaws }
import ./rules/example
import ./rules/layers { Layer }
import ./scene

// The width and height of what the loupe and the swatches show, in the picture's pixels.
pub const patch_size = 64

pub var layer = Layer.direct

var spots = Map<Layer, Spot>()
var seed: u32 = 1

pub live spot = @spots.get(@layer) else first_spot(@layer)

// The example has a test frame to look at. For any other shot, the scene can only act out the
// answers.
live flaws = if desk.is_example {
  example_flaws(@layer)
} else {
  forecast.as_reported(desk.sheet, @layer)
}

pub live picture: Picture? =
  scene.frame.map(frame => simulate.layer(frame.layer(@layer), @flaws, @seed))

pub live under_loupe = @picture.map(it => it.patch(@spot, patch_size, patch_size))

// The same patch with no flaws, which the swatches are made from.
pub live clean_patch =
  scene.frame.map(frame => frame.layer(@layer).patch(@spot, patch_size, patch_size))

pub fn select(chosen: Layer) { @layer = chosen }

pub fn render_again() { @seed = @seed +% 1 }

pub fn move_loupe(to: Spot) {
  shown = @picture else return
  corner = shown.corner_for(to, patch_size, patch_size)
  @spots[@layer] = Spot { x: corner.x + patch_size / 2, y: corner.y + patch_size / 2 }
}

fn example_flaws(of: Layer) -> Flaws {
  render = example.render(of)
  Flaws { grain: F64(render.grain.percent), specks: render.specks }
}

// A place in the stand-in scene where the layer is well lit.
pub table first_spot(of: Layer) -> Spot {
  :direct      => Spot { x: 482, y: 170 }
  :bounce      => Spot { x: 400, y: 130 }
  :reflections => Spot { x: 160, y: 290 }
  :glass       => Spot { x: 405, y: 345 }
  :skin        => Spot { x: 625, y: 300 }
  :fog         => Spot { x: 560, y: 190 }
}
