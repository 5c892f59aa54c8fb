import ../helpers { lopsided_shot }
import ../rules/farm { Farm }
import ../rules/layers { Cap }
import ../rules/plan { Plan }
import ../rules/shot { Shot }

pub type Hundredths = Decimal(2)
pub type FewFrames = Int where 1 <= it <= 300

// The plan's counts with this many hundredths of a farm hour.
pub fn counts_with(shot: Shot, hundredths: Int) -> List<Int>? {
  if hundredths == 0 { return none }
  plan = try Plan.of(Shot { ..shot, farm: Farm { ..shot.farm, budget_ms: 36_000 * hundredths } })
  plan.counts.map(it => it.samples)
}

// The lopsided shot with the switch on, and these caps on its direct light, bounce light and fog.
pub fn capped(caps: [Cap; 3], hours: Str = "21") -> Shot {
  sheet = lopsided_shot(hours, moves_samples: true)
  var shot = sheet.shot(Moment.epoch()) else panic("it has no gaps")
  for i, cap in caps { shot.passes[i].cap = cap }
  shot
}
