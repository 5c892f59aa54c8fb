// The whole layer, with a loupe that can be moved over it.
import icons { Icon }
import uploads
import ../bench { patch_size }
import ../desk
import ../pictures/measure
import ../pictures/picture { Picture, Spot }
import ../words
import ./canvas { Canvas }

const key_step = 8

pub view Stage() {
  if desk.is_example {
    <Figure>
      <span>"The example's test frame. Drag the loupe to where the grain is worst."</span>
      <button class="small" on.click={bench.render_again()}>
        <Icon name={icons.dices}/>"Try another seed"
      </button>
    </Figure>
  } else {
    <uploads.DropZone on.files={open_first(value)}>
      <Figure>
        if bench.is_from_file {
          <Measurement/>
          <button class="small ghost" on.click={bench.close_file()}>"Close the picture"</button>
        } else {
          <span>
            "This is a stand-in. Drop a PNG of your own layer here, at the frame's exposure and not denoised, or view it at 200% beside the swatches."
          </span>
        }
        <uploads.FileButton
          class="small"
          accept="image/*"
          multiple={false}
          on.files={open_first(value)}
        >
          <Icon name={icons.image_up}/>"Open a picture"
        </uploads.FileButton>
      </Figure>
    </uploads.DropZone>
  }
}

fn open_first(files: [File]) {
  if files.first() is some(file) { bench.open_file(bench.layer, file) }
}

view Figure(children: view()) {
  <figure>
    <div class="backdrop">
      if bench.picture is some(picture) { <Inspected picture={picture}/> }
    </div>
    <figcaption>children()</figcaption>
  </figure>
}

// Fine texture measures as grain, so this only suggests a swatch, and the artist decides.
view Measurement() {
  live reading = bench.picture.map(it => measure.measure(it, bench.spot, patch_size))

  found = @reading else return
  specks = found.specks.with_noun("speck", "specks")

  <span class="reading">
    if found.grain is some(grain) {
      "Under the loupe: {words.percent(grain)} grain, which is nearest to "
      <b>{measure.nearest_swatch(grain).label}</b>
      ", and {specks}. "
      if measure.may_hide_specks(grain) {
        "The grain is so strong that specks may be hidden in it. "
      }
      "Fine texture counts as grain, so pick a smooth area."
    } else if found.specks > 0 {
      "It's too dark under the loupe to measure grain, but it has {specks}. For the grain, drag it to a lit area."
    } else {
      "It's too dark under the loupe to measure. Drag it to a lit area."
    }
  </span>
}

view Inspected(picture: Picture) {
  var is_dragging = false

  live corner = picture.corner_for(bench.spot, patch_size, patch_size)

  fn follow(event: PointerEvent) {
    x = event.x / event.width * F64(picture.width)
    y = event.y / event.height * F64(picture.height)
    bench.move_loupe(Spot {
      x: x.to_int_clamped(0, picture.width),
      y: y.to_int_clamped(0, picture.height),
    })
  }

  fn nudge(right: Int, down: Int) {
    bench.move_loupe(Spot { x: bench.spot.x + key_step * right, y: bench.spot.y + key_step * down })
  }

  <div
    class="inspected"
    tabindex="0"
    role="application"
    aria-label="The layer. The arrow keys move the loupe."
    on.pointerdown={
      @is_dragging = event.button == 0
      if @is_dragging { follow(event) }
    }
    on.pointermove={if @is_dragging { follow(event) }}
    on.pointerup={@is_dragging = false}
    on.pointercancel={@is_dragging = false}
    on.keydown.left.prevent={nudge(-1, 0)}
    on.keydown.right.prevent={nudge(1, 0)}
    on.keydown.up.prevent={nudge(0, -1)}
    on.keydown.down.prevent={nudge(0, 1)}
  >
    <Canvas picture={picture} aria-hidden="true"/>
    <div
      class="loupe"
      style.left="{percent_of(@corner.x, picture.width)}%"
      style.top="{percent_of(@corner.y, picture.height)}%"
      style.width="{percent_of(patch_size, picture.width)}%"
      style.height="{percent_of(patch_size, picture.height)}%"
    ></div>
  </div>
}

fn percent_of(part: Int, whole: Int) -> F64 { (100.0 * F64(part) / F64(whole)).round_to(3) }
