// The layer that's being inspected, and where the loupe is on it. None of this is saved.
import widgets/toasts
import ./decode
import ./desk
import ./pictures/forecast
import ./pictures/picture { Picture, Spot }
import ./pictures/simulate { Flaws }
import ./rules/example
import ./rules/layers { Layer }
import ./scene
import ./pictures/blur
import ./pictures/search

// The width and height of what the loupe and the swatches show, in the picture's pixels.
pub const patch_size = 64

pub var layer = Layer.direct

// A layer of the artist's own test frame, from a file.
data Opened { picture: Picture, spot: Spot }

var opened = Map<Layer, Opened>()

// How many pictures have been opened for each layer, so that Undo can tell if one has been since.
var openings = Map<Layer, Int>()

var scene_spots = Map<Layer, Spot>()
var seed: u32 = 1

pub live is_from_file = not desk.is_example and @opened.has(@layer)

pub live spot = if @is_from_file {
  @opened[@layer].spot
} else {
  @scene_spots.get(@layer) else first_spot(@layer)
}

// The example has a test frame to look at. For any other shot, the scene can only act out the
// answers.
live flaws = if desk.is_example {
  example_flaws(@layer)
} else {
  forecast.as_reported(desk.sheet, @layer)
}

pub live picture: Picture? = if @is_from_file {
  @opened[@layer].picture
} else {
  scene.frame.map(frame => simulate.layer(frame.layer(@layer), @flaws, @seed))
}

pub live under_loupe = @picture.map(it => it.patch(@spot, patch_size, patch_size))

// The same patch with no flaws, which the swatches are made from.
pub live clean_patch = if @is_from_file {
  @under_loupe.map(it => blur.smoothed(it))
} else {
  scene.frame.map(frame => frame.layer(@layer).patch(@spot, patch_size, patch_size))
}

pub fn select(chosen: Layer) { @layer = chosen }

pub fn render_again() { @seed = @seed +% 1 }

pub fn move_loupe(to: Spot) {
  shown = @picture else return
  corner = shown.corner_for(to, patch_size, patch_size)
  center = Spot { x: corner.x + patch_size / 2, y: corner.y + patch_size / 2 }
  if @is_from_file { @opened[@layer].spot = center } else { @scene_spots[@layer] = center }
}

// The layer is passed in, since the artist may have gone on to another before the file is read.
pub action open_file(into: Layer, file: File) {
  queue if running

  found = await decode.picture_in(file, patch_size) catch refusal {
    toasts.show(explain(refusal), kind: :error, duration: 10s)
    return
  }

  @opened[into] = Opened { spot: search.grainiest_spot(found, patch_size), picture: found }
  @openings.get_or_insert(into, 0) += 1
}

pub fn close_file() { _ = @opened.swap_remove(@layer) }

// The pictures that a start over closed.
pub type Closed { opened: Map<Layer, Opened>, openings: Map<Layer, Int> }

// Returns none if none was open. A file that's still being read is dropped.
pub fn close_all() -> Closed? {
  open_file.stop()
  if @opened.is_empty() { return none }
  Closed { opened: replace(edit @opened, Map()), openings: @openings }
}

pub fn reopen(closed: Closed) {
  for its_layer, one in closed.opened {
    if @openings.get(its_layer) == closed.openings.get(its_layer) { @opened[its_layer] = one }
  }
}

fn explain(refusal: decode.Refusal) -> Text {
  match refusal {
    :unreadable =>
      "That file couldn't be read. Save the layer as a PNG, since browsers can't open an EXR."
    :too_small => "That picture is too small. It needs {patch_size} pixels each way."
    :too_large => "That picture is too large. Crop it, since scaling it down would hide its grain."
  }
}

fn example_flaws(of: Layer) -> Flaws {
  render = example.render(of)
  Flaws { grain: F64(render.grain.percent), specks: render.specks }
}

// A place in the stand-in scene where the layer is well lit.
pub table first_spot(of: Layer) -> Spot {
  :direct      => Spot { x: 560, y: 418 }
  :bounce      => Spot { x: 400, y: 130 }
  :reflections => Spot { x: 160, y: 290 }
  :glass       => Spot { x: 405, y: 345 }
  :skin        => Spot { x: 625, y: 300 }
  :fog         => Spot { x: 560, y: 190 }
}
