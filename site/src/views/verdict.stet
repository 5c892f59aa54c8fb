// The answer at a glance: which layers are to blame, and what the plan achieves.
import ../desk
import ../rules/blame { Match }
import ../rules/layers { Layer }
import ../rules/plan { Plan }
import ../words
import ./budget { BudgetSlider }
import ./results { Note, Obstacle }

pub view Verdict() {
  live matches = desk.sheet.matches()

  <div class="verdict">
    <h2>{words.verdict(@matches, desk.sheet.layers().size)}</h2>
    <ul class="shares" aria-label="Each layer's share of the grain">
      for layer in desk.sheet.layers() { <Share layer={layer} matches={@matches}/> }
    </ul>
    if desk.plan is some(plan) {
      <Figures plan={plan}/>
    } else {
      <Obstacle/>
      if desk.sheet.gaps().any(gap => gap is :swatch(_) | :any_layer) {
        <a class="button primary" href="#inspect">"Inspect the layers"</a>
      } else {
        <a class="button" href="#time">"Go to the timings"</a>
      }
    }
    if desk.shot is some(shot) {
      <div class="budget">
        <BudgetSlider shot={shot}/>
        if desk.plan is some(plan) { <Note plan={plan}/> }
      </div>
    }
  </div>
}

view Share(layer: Layer, matches: List<Match>) {
  live found = matches.first_where(it => it.layer == layer)
  live share = @found.map(it => blame.share(it, matches)) else 0.0

  <li data-layer={layer.name}>
    <span>{layer.label}</span>
    <span class="track"><span class="bar" style.width="{@share.round_to(1)}%"></span></span>
    <span class="amount" class.muted={@share == 0.0}>
      if @found is none { "?" } else if @share == 0.0 { "clean" } else { {words.share(@share)} }
    </span>
  </li>
}

view Figures(plan: Plan) {
  <dl class="figures">
    <div>
      <dt>"Frame's grain"</dt>
      <dd>{words.percent(plan.grain())}</dd>
      <dd>"from {words.percent(plan.shot.grain())}"</dd>
    </div>
    <div>
      <dt>"Farm hours"</dt>
      <dd>{words.hours(plan.farm_ms())}</dd>
      <dd>"of {words.hours(plan.shot.farm.budget_ms)}"</dd>
    </div>
    <div>
      <dt>"Finishes"</dt>
      <dd>{words.clock_time(plan.finish())}</dd>
      <dd>{words.day(plan.finish())}</dd>
    </div>
  </dl>
}
