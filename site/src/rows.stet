// The figures in the table of sample settings.
import fields
import ./rules/allocation { Setting }
import ./rules/layers { Layer }
import ./rules/plan { Plan }

pub data Row is fields.Fields {
  layer: Layer,
  samples: Int,
  test_samples: Int,
  grain: F64,
  test_grain: F64,
  frame_ms: Int,
  farm_ms: Int,
}

// Whether there's a row for each of the plan's layers, with that layer's counts, grain and time.
pub spec fn show(rows: [Row], plan: Plan) -> Bool {
  rows.size == plan.settings.size and every i, setting in plan.settings {
    rows[i].layer == setting.pass.layer
      and rows[i].samples == setting.samples
      and rows[i].test_samples == setting.pass.test_samples
      and identical(rows[i].grain, setting.grain())
      and rows[i].test_grain == F64(setting.pass.grain.percent)
      and rows[i].frame_ms == setting.ms()
      and rows[i].farm_ms == plan.shot.farm.frames * setting.ms()
  }
}

pub fn of(plan: Plan) -> List<Row> {
  claim show(result, plan)

  plan.settings.map(it => row_for(it, plan.shot.farm.frames))
}

fn row_for(setting: Setting, frames: Int) -> Row {
  pass = setting.pass
  Row {
    layer: pass.layer,
    samples: setting.samples,
    test_samples: pass.test_samples,
    grain: setting.grain(),
    test_grain: F64(pass.grain.percent),
    frame_ms: setting.ms(),
    farm_ms: frames * setting.ms(),
  }
}
