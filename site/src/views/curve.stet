// A chart of grain against farm hours, with a diagnosis and without one.
import locale
import ../rules/pass { hour_ms }
import ../rules/plan { Plan }
import ../rules/tradeoff { Comparison, Point }
import ../sentences/chart

// The edges of the plot, within the drawing.
const left = 50.0
const right = 470.0
const top = 14.0
const bottom = 214.0

// The largest value on each axis.
data Scale { hours: F64, grain: F64 }

fn Scale.x(self, hours: F64) -> F64 { (left + (right - left) * hours / @hours).round_to(1) }
fn Scale.y(self, grain: F64) -> F64 { (bottom - (bottom - top) * grain / @grain).round_to(1) }

fn Scale.line(self, points: [Point]) -> Text {
  points.map(point => "{@x(point.hours)},{@y(point.grain)}").join(" ")
}

// A few round numbers from zero up to `most`.
fn ticks(most: F64) -> List<F64> {
  unit = 10.0.pow((most / 5.0).log10().floor())
  step = [unit, 2.0 * unit, 5.0 * unit].first_where(it => most / it < 6.0) else (10.0 * unit)
  List.filled_by((most / step).floor().to_int_clamped(0, 6) + 1, i => (F64(i) * step).round_to(12))
}

fn to_hours(ms: Int) -> F64 { F64(ms) / F64(hour_ms) }

pub view Curve(plan: Plan) {
  live comparison = tradeoff.compare(plan)

  if @comparison is some(found) {
    <figure>
      <h3>"What the diagnosis is worth"</h3>
      <figcaption>{chart.against_even(plan, found.even_ms)}</figcaption>
      <Chart plan={plan} comparison={found}/>
      <ul class="legend">
        <li class="targeted">"Samples where they help"</li>
        <li class="even">"Every layer alike"</li>
      </ul>
    </figure>
  }
}

view Chart(plan: Plan, comparison: Comparison) {
  live scale = Scale {
    hours: comparison.even[comparison.even.size - 1].hours,
    grain: plan.shot.grain(),
  }

  live level = @scale.y(plan.grain())
  live planned_x = @scale.x(to_hours(plan.farm_ms()))
  live even_x = @scale.x(to_hours(comparison.even_ms))

  <svg viewBox="0 0 490 256" role="img" aria-label="The frame's grain against farm hours">
    for i, grain in ticks(@scale.grain) key i {
      <line class="rule" x1={left} x2={right} y1={@scale.y(grain)} y2={@scale.y(grain)}/>
      <text class="grain-tick" x={left - 8.0} y={@scale.y(grain) + 4.0} text-anchor="end">
        "{locale.number(grain)}%"
      </text>
    }
    for i, hours in ticks(@scale.hours) key i {
      <text class="hours-tick" x={@scale.x(hours)} y={bottom + 18.0} text-anchor="middle">
        {locale.number(hours, max_decimals: 6)}
      </text>
    }
    <text x={(left + right) / 2.0} y={bottom + 38.0} text-anchor="middle">"Farm hours"</text>
    <line class="saving" x1={@planned_x} x2={@even_x} y1={@level} y2={@level}/>
    <polyline class="even" points={@scale.line(comparison.even)}/>
    <polyline class="targeted" points={@scale.line(comparison.targeted)}/>
    <circle class="even" cx={@even_x} cy={@level} r="4"/>
    <circle class="targeted" cx={@planned_x} cy={@level} r="6"/>
  </svg>
}
