// The plan's counts as settings for a renderer that squares them, and what those lead to.
import ../desk
import ../rules/plan { Plan }
import ../rules/squares { Squares }
import ../sentences/roots
import ./copy_button { CopyButton }

pub view SquareRoots(plan: Plan) {
  live found = desk.squared_settings()

  <div class="stack square-roots">
    <h3>"If your renderer squares its settings"</h3>
    if @found is some(given) {
      <Passage given={given}/>
    } else {
      <p class="alert warning">{roots.why_no_settings(plan)}</p>
    }
  </div>
}

view Passage(given: Squares) {
  live departures = given.layers.filter_map(roots.departure)

  <p class="muted">"Use these, which are the square roots of the planned samples, rounded."</p>
  <ul>
    for square in given.layers key square.pass.layer {
      <li class="layer-name" data-layer={square.pass.layer.name}>{roots.line(square)}</li>
    }
  </ul>
  if not @departures.is_empty() { <p class="departures muted">{@departures.join(" ")}</p> }
  if roots.warning(given) is some(sentence) { <p class="alert warning">{sentence}</p> }
  <div class="row">
    <dl>
      for (name, figure) in roots.figures(given) key name {
        <div><dt>{name}</dt><dd>{figure}</dd></div>
      }
    </dl>
    <CopyButton what={:roots} class="end"/>
  </div>
}
