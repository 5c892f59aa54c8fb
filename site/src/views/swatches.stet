// The generated swatches. They surround the loupe, so that each one touches what it's compared
// with.
import ../bench
import ../desk
import ../pictures/simulate { Flaws }
import ../rules/layers { Grain, Layer }
import ../rules/specks { Amount }
import ./canvas { Canvas }

pub view GrainSwatches(layer: Layer) {
  <fieldset>
    <legend>"Which swatch is as grainy as the layer?"</legend>
    <div class="ring">
      for grain in Grain.all {
        <Swatch
          flaws={Flaws { grain: F64(grain.percent) }}
          is_chosen={desk.sheet.grain(layer) == grain}
          on.click={desk.set_grain(layer, grain)}
        >
          {grain.label}
          if grain != :clean { " {grain.percent}%" }
        </Swatch>
      }
      <div class="tile middle">
        if bench.under_loupe is some(patch) {
          <Canvas picture={patch} role="img" aria-label="What's under the loupe"/>
        }
        <span>
          if desk.is_example or bench.is_from_file { "The layer" } else { "Stand-in" }
        </span>
      </div>
    </div>
  </fieldset>
}

pub view SpeckSwatches(layer: Layer) {
  <fieldset>
    <legend>"Apart from the grain, are there lone bright specks?"</legend>
    <div class="ring">
      for amount in Amount.all {
        <Swatch
          flaws={Flaws { specks: amount }}
          is_chosen={desk.sheet.sighting(layer).amount == amount}
          on.click={desk.set_specks(layer, amount)}
        >
          {amount.label}
        </Swatch>
      }
    </div>
  </fieldset>
}

view Swatch(flaws: Flaws, is_chosen: Bool, on.click, children: view()) {
  live picture = bench.clean_patch.map(patch => simulate.swatch(patch, flaws, simulate.swatch_seed))

  <button class="plain tile" aria-pressed={is_chosen} on.click={on.click()}>
    if @picture is some(shown) { <Canvas picture={shown} aria-hidden="true"/> }
    <span>children()</span>
  </button>
}
