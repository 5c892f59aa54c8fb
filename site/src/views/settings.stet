// The table of sample settings, with a patch of each layer before and after.
import extra/data_table
import ../bench
import ../desk
import ../pictures/picture { Picture }
import ../pictures/simulate { Flaws }
import ../rows { Row }
import ../rules/layers { Layer }
import ../rules/plan { Plan }
import ../scene
import ../words
import ./canvas { Canvas }

const columns = [
  data_table.column("layer", "Layer"),
  data_table.column("test_samples", "Test samples"),
  data_table.column("samples", "Planned samples"),
  data_table.column("grain", "Grain"),
  data_table.column("frame_ms", "Time per frame"),
  data_table.column("farm_ms", "Hours in all"),
]

pub view Settings(plan: Plan) {
  live table = data_table.table(desk.table_rows(), row => row.layer.name, columns)

  <div class="settings">
    <data_table.Table table={@table} label="Sample settings">
      view cell(row, column) { <Cell row={row} column={column}/> }
    </data_table.Table>
    if plan.shot.setup_ms > 0 {
      <small class="muted">"Loading adds {words.span(plan.shot.setup_ms)} to each frame."</small>
    }
  </div>
}

view Cell(row: Row, column: Str) {
  match column {
    "layer" => <span class="layer-name" data-layer={row.layer.name}>{row.layer.label}</span>
    "test_samples" => "{row.test_samples.with_commas()}"
    "samples" => <b
      class="samples"
      class.raised={row.samples > row.test_samples}
      class.cut={row.samples < row.test_samples}
    >
      {row.samples.with_commas()}
    </b>
    "grain" => <span class="grain">
      <Patch layer={row.layer} grain={row.test_grain}/>
      " → "
      <Patch layer={row.layer} grain={row.grain}/>
    </span>
    "frame_ms" => "{words.span(row.frame_ms)}"
    else => "{words.hours(row.farm_ms)}"
  }
}

view Patch(layer: Layer, grain: F64) {
  live clean = scene.frame.map(frame => frame.layer(layer).patch(bench.first_spot(layer), 40, 20))
  live picture: Picture? = @clean.map(it => simulate.swatch(it, Flaws { grain }, 3))

  <span class="patch">
    if @picture is some(shown) { <Canvas picture={shown} aria-hidden="true"/> }
    <span>
      if grain == 0.0 { "clean" } else { {words.percent(grain)} }
    </span>
  </span>
}
