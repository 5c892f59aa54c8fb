// The plan: its sample settings, its schedule and what to do about specks.
import ../desk
import ../rules/plan { Plan }
import ../rules/shot { Shot }
import ../sentences/note
import ../sentences/shortfall
import ../sentences/summary
import ../sentences/to_do
import ../words
import ./copy_button { CopyButton }
import ./curve { Curve }
import ./settings { Settings }
import ./speck_check { Remedy }
import ./square_roots { SquareRoots }

pub view Results() {
  <div class="results">
    if desk.plan is some(plan) {
      <div class="row">
        <Note plan={plan}/>
        <CopyButton what={:counts} class="primary end"/>
      </div>
      <Settings plan={plan}/>
      <SquareRoots plan={plan}/>
      <div class="details">
        <div class="results"><Schedule plan={plan}/><Specks/></div>
        <Curve plan={plan}/>
      </div>
    } else {
      <Obstacle shot={desk.shot}/>
      <Specks/>
    }
  </div>
}

view Specks() {
  live diagnoses = desk.sheet.diagnoses()

  if not @diagnoses.is_empty() {
    <div class="stack specks">
      <h3>"Specks, which get no samples"</h3>
      for (layer, diagnosis) in @diagnoses key layer {
        <Remedy layer={layer} diagnosis={diagnosis}/>
      }
    </div>
  }
}

pub view Note(plan: Plan, is_trial: Bool = false) {
  live said = note.beside(plan, is_trial: is_trial)

  <div class="comment">
    <p class="note" class.warning={@said.is_warning}>{@said.text}</p>
    if @said.suggestion is some(suggestion) {
      <p class="suggestion"><span>{suggestion}</span>" "<a href="#moving">"Go to the switch"</a></p>
    }
  </div>
}

// Why there's no plan.
pub view Obstacle(shot: Shot?) {
  if shot is some(complete) {
    <p class="obstacle alert danger">{shortfall.why_no_plan(complete)}</p>
  } else {
    <div class="obstacle">
      <b>"Before there can be a plan:"</b>
      <ul>
        for item in to_do.list(desk.sheet.gaps()) { <li>{item}</li> }
      </ul>
    </div>
  }
}

view Schedule(plan: Plan) {
  live farm = plan.shot.farm
  live spare_ms = (@farm.deadline - plan.finish()).ms()
  live used = 100.0 * F64((plan.finish() - @farm.start).ms()) / F64(@farm.window_ms())

  <div class="schedule">
    <h3>"Finishes {words.day_and_time(plan.finish())}, with {words.span(@spare_ms)} to spare"</h3>
    <p class="muted">{summary.schedule(plan)}</p>
    <div
      class="window"
      role="img"
      aria-label="The render takes {words.share(@used)} of the time until the deadline"
    >
      <div class="render" style.width="{@used.round_to(2)}%">
        <span style.flex-grow={plan.shot.setup_ms} title="Loading"></span>
        for count in plan.counts key count.pass.layer {
          <span
            data-layer={count.pass.layer.name}
            style.flex-grow={count.ms()}
            title={count.pass.layer.label}
          ></span>
        }
      </div>
    </div>
    <div class="ends">
      <span>"Starts {words.day_and_time(@farm.start)}"</span>
      <span>"Due {words.day_and_time(@farm.deadline)}"</span>
    </div>
  </div>
}
