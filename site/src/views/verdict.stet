// The answer at a glance: which layers are to blame, and what the plan achieves.
import ../desk
import ../rules/blame { Match }
import ../rules/layers { Layer }
import ../rules/plan { Plan }
import ../words
import ./budget { BudgetSlider, Trial }
import ./results { Note, Obstacle }

pub view Verdict() {
  live matches = desk.sheet.matches()
  live plan = desk.previewed_plan()

  <div class="verdict">
    <h2>{words.verdict(@matches, desk.sheet.layers().size)}</h2>
    <ul class="shares" aria-label="Each layer's share of the grain">
      for layer in desk.sheet.layers() { <Share layer={layer} matches={@matches}/> }
    </ul>
    if @plan is some(plan) {
      <Figures plan={plan}/>
    } else {
      <Obstacle shot={desk.previewed_shot}/>
      if desk.sheet.gaps().any(gap => gap is :swatch(_) | :any_layer) {
        <a class="button primary" href="#inspect">"Inspect the layers"</a>
      } else {
        <a class="button" href="#time">"Go to the timings"</a>
      }
    }
    if desk.shot is some(shot) {
      <div class="budget">
        <BudgetSlider shot={shot}/>
        if desk.tried_ms is some(tried_ms) {
          <Trial tried_ms={tried_ms} own_ms={shot.farm.budget_ms}/>
        }
        if @plan is some(plan) { <Note plan={plan} is_trial={desk.tried_ms is not none}/> }
      </div>
    }
  </div>
}

view Share(layer: Layer, matches: List<Match>) {
  live found = matches.first_where(it => it.layer == layer)
  live share = @found.map(it => blame.share(it, matches)) else 0.0

  <li data-layer={layer.name}>
    <span>{layer.label}</span>
    <span class="track"><span class="bar" style.width="{@share.round_to(1)}%"></span></span>
    <span class="amount" class.muted={@share == 0.0}>
      if @found is none { "?" } else if @share == 0.0 { "clean" } else { {words.share(@share)} }
    </span>
  </li>
}

view Figures(plan: Plan) {
  <dl class="figures" class.tried={desk.tried_ms is not none}>
    <div>
      <dt>"Frame's grain"</dt>
      <dd>{words.percent(plan.grain())}</dd>
      <dd>"from {words.percent(plan.shot.grain())}"</dd>
    </div>
    <div>
      <dt>
        if desk.tried_ms is none { "Farm hours" } else { "Trial hours" }
      </dt>
      <dd>{words.hours(plan.farm_ms())}</dd>
      <dd>"of {words.hours(plan.shot.farm.budget_ms)}"</dd>
    </div>
    <div>
      <dt>"Finishes"</dt>
      <dd>{words.clock_time(plan.finish())}</dd>
      <dd>{words.day(plan.finish())}</dd>
    </div>
  </dl>
}
