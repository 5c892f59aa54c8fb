// The switch that lets a plan move samples between layers, and each layer's cap.
import ../desk
import ../rules/layers { Cap, Layer }

pub view Caps() {
  <div class="stack moving" id="moving">
    <label>
      <input
        type="checkbox"
        role="switch"
        aria-describedby="moving-hint"
        checked={desk.sheet.moves_samples}
        on.change={desk.set_moves_samples(checked)}
      />
      "Move samples between layers"
    </label>
    <small class="muted" id="moving-hint">
      "Any layer, even a clean one, may then lose samples if they would help more in another."
      if desk.sheet.moves_samples {
        " A cap is the most grain that you'll accept in a layer, however little of the frame it lights."
      }
    </small>
    if desk.sheet.moves_samples {
      <div class="caps">
        for layer in desk.sheet.layers() { <CapChoice layer={layer}/> }
      </div>
    }
  </div>
}

view CapChoice(layer: Layer) {
  <label>
    <span class="layer-name" data-layer={layer.name}>"{layer.label} cap"</span>
    <select value={desk.sheet.cap(layer)} on.change={desk.set_cap(layer, value)}>
      for cap in Cap.all { <option value={cap.name}>{cap.label}</option> }
    </select>
  </label>
}
