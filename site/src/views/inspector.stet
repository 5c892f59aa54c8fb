// Takes the artist through the layers, with the same questions about each.
import icons { Icon }
import widgets/tabs
import ../bench
import ../desk
import ../rules/layers { Layer, Reach }
import ../scene
import ./canvas { Canvas }
import ./choices { Choices }
import ./speck_check { SpeckCheck }
import ./stage { Stage }
import ./swatches { GrainSwatches }

pub view Inspector() {
  <tabs.Tabs
    id="layers"
    class="layer-tabs"
    aria-label="Layers"
    items={Layer.all}
    selected={bench.layer}
    on.select={bench.select(value)}
  >
    view label(layer) { <LayerTab layer={layer}/> }
  </tabs.Tabs>
  <tabs.Panel id="layers"><Questions layer={bench.layer}/></tabs.Panel>
}

view LayerTab(layer: Layer) {
  <span class="layer-tab" data-layer={layer.name} class.left-out={not desk.sheet.has(layer)}>
    <span class="thumbnail">
      if scene.frame is some(frame) { <Canvas picture={frame.layer(layer)} aria-hidden="true"/> }
    </span>
    <span><b>{layer.label}</b>" "<small>{finding(layer)}</small></span>
  </span>
}

fn finding(layer: Layer) -> Text {
  if not desk.sheet.has(layer) { return "Not in this shot" }
  grain = match desk.sheet.grain(layer) {
    none => "To match"
    some(:clean) => "Clean"
    some(other) => "{other.label} grain"
  }

  if desk.sheet.sighting(layer).amount == :no_specks { grain } else { "{grain}, specks" }
}

view Questions(layer: Layer) {
  <div class="questions">
    <header>
      <hgroup>
        <h3>{layer.label}</h3>
        <p>"Your renderer may call this the {layer.pass_name} pass. {where_to_look(layer)}"</p>
      </hgroup>
      <label>
        <input
          type="checkbox"
          role="switch"
          checked={desk.sheet.has(layer)}
          on.change={desk.set_has(layer, checked)}
        />
        "In this shot"
      </label>
    </header>
    if desk.sheet.has(layer) {
      <div class="column"><Stage/></div>
      <div class="column">
        <GrainSwatches layer={layer}/>
        <Choices
          question="How much of the frame does it light?"
          items={Reach.all}
          chosen={desk.sheet.reach(layer)}
          on.choose={desk.set_reach(layer, value)}
        >
          view label(reach) { {reach.label} }
        </Choices>
      </div>
      <SpeckCheck layer={layer} class="across"/>
    } else {
      <p class="empty">"This layer is left out, so it takes no time and gets no samples."</p>
    }
    <footer>
      if Layer.all.get(Int(layer) + 1) is some(next) {
        <button class="primary" on.click={bench.select(next)}>
          "Next: {next.label}"<Icon name={icons.arrow_right}/>
        </button>
      } else {
        <a class="button primary" href="#time">"Next: Timings"<Icon name={icons.arrow_down}/></a>
      }
    </footer>
  </div>
}

table where_to_look(layer: Layer) -> Str {
  :direct      => "Look along the soft edges of shadows."
  :bounce      => "Look at walls and corners that no lamp reaches."
  :reflections => "Look at metal, and at blurred reflections in floors."
  :glass       => "Look through the thickest part of the glass."
  :skin        => "Look where light glows through an edge."
  :fog         => "Look inside the shafts of light."
}
