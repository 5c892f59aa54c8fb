// The stand-in scene, with the test frame's grain on the left and the plan's on the right.
import extra/zoomable { Zoom, Zoomable }
import ../desk
import ../pictures/forecast
import ../pictures/simulate { Flaws }
import ../scene
import ../words
import ./canvas { Canvas }

pub view Preview() {
  var split = 50
  var zoom = Zoom()
  var fixes_fireflies = true

  live before = forecast.before(desk.sheet)
  live after = desk.previewed_plan().map(plan => forecast.after(desk.sheet, plan, @fixes_fireflies))

  // The divider stays put while the picture is zoomed, so this is where it crosses the picture.
  live crossing = 100.0 * @zoom.x + F64(@split - 50) / @zoom.scale

  <figure class="preview">
    <div class="screen">
      <Zoomable label="Simulated preview" zoom={edit @zoom} most={4.0}>
        <div class="sides">
          <Side label="The test frame" flaws={@before}/>
          if @after is some(flaws) {
            <div class="planned" style.width="{100.0 - @crossing}%">
              <Side label="The planned frame" flaws={flaws}/>
            </div>
          }
        </div>
      </Zoomable>
      if scene.frame is none { <p class="waiting" role="status">"Tracing the scene…"</p> }
      <span class="tag before">"Test frame"</span>
      if desk.tried_ms is some(tried_ms) and desk.shot is some(own) {
        <span class="tag after">
          "Trial: {words.hours(tried_ms)} h (yours: {words.hours(own.farm.budget_ms)})"
          if @after is none { ", no plan" }
        </span>
      } else if @after is not none {
        <span class="tag after">"Planned"</span>
      }
      if @after is not none and scene.frame is not none {
        <div class="divider" style.left="{@split}%"></div>
        <input
          type="range"
          aria-label="Divider between the test frame and the plan"
          min="0"
          max="100"
          value={edit @split}
        />
      }
    </div>
    <figcaption>
      <span>"A simulation: the grain that's reported below, on a stand-in scene."</span>
      if @after is not none and desk.sheet.diagnoses().any(((_, it)) => it.is_fireflies()) {
        <label>
          <input type="checkbox" role="switch" checked={edit @fixes_fireflies}/>
          "Fix the fireflies too"
        </label>
      }
    </figcaption>
  </figure>
}

view Side(label: Str, flaws: List<Flaws>) {
  live picture = scene.frame.map(frame => simulate.whole(frame, flaws))

  if @picture is some(shown) { <Canvas picture={shown} role="img" aria-label={label}/> }
}
