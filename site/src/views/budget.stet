// A slider for trying other budgets while watching the preview.
import ../desk
import ../rules/shot { Shot }
import ../rules/tradeoff
import ../words

// `shot` has the artist's own hours.
pub view BudgetSlider(shot: Shot) {
  live stops = tradeoff.budget_stops(shot)
  live budget_ms = desk.tried_ms else shot.farm.budget_ms
  live position: Int = @stops.find(@budget_ms) else panic("a trial ends before the stops change")
  live whose = if desk.tried_ms is none { "your own" } else { "as a trial" }

  <label>
    "Try another budget"
    <input
      type="range"
      id="budget"
      min="0"
      max={@stops.size - 1}
      aria-valuetext="{words.hours(@budget_ms)} farm hours, {@whose}"
      value={@position}
      on.input={desk.try_hours(@stops[value])}
    />
  </label>
}

pub view Trial(tried_ms: Int, own_ms: Int) {
  <div class="trial">
    <p>
      <b>"This is a trial of {words.hours(tried_ms)} farm hours."</b>
      " The settings below still use your own {words.hours(own_ms)}."
    </p>
    // The buttons go with the trial, so each hands the focus back to the slider.
    <div class="row">
      <button
        class="small"
        on.click={
          desk.keep_trial()
          Window.focus("budget")
        }
      >
        "Make these my hours"
      </button>
      <button
        class="small"
        on.click={
          desk.end_trial()
          Window.focus("budget")
        }
      >
        "End the trial"
      </button>
    </div>
  </div>
}
