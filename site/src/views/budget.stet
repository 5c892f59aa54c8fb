// A slider for trying other budgets while watching the preview.
import ../desk
import ../rules/pass { hour_ms }
import ../rules/plan { Shot }
import ../rules/tradeoff
import ../words

pub view BudgetSlider(shot: Shot) {
  live stops = tradeoff.budget_stops(shot)
  live nearest = @stops.min_by(tenths => (tenths * (hour_ms / 10) - shot.farm.budget_ms).abs())
  live position: Int = @stops.find_where(tenths => tenths == @nearest) else 0

  fn choose(tenths: Int) {
    desk.set_text(
      :hours,
      if tenths % 10 == 0 { "{tenths / 10}" } else { "{tenths / 10}.{tenths % 10}" },
    )
  }

  <label>
    "Try another budget"
    <input
      type="range"
      min="0"
      max={@stops.size - 1}
      aria-valuetext="{words.hours(shot.farm.budget_ms)} farm hours"
      value={@position}
      on.input={choose(@stops[value])}
    />
  </label>
}
