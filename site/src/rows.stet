// The figures in the table of sample settings.
import fields
import ./rules/count { Count }
import ./rules/layers { Layer }
import ./rules/plan { Plan }

pub data Row is fields.Fields {
  layer: Layer,
  samples: Int,
  test_samples: Int,
  grain: F64,
  test_grain: F64,
  frame_ms: Int,
  farm_ms: Int,
}

// Whether there's a row for each of the plan's layers, with that layer's counts, grain and time.
pub spec fn show(rows: [Row], plan: Plan) -> Bool {
  rows.size == plan.counts.size and every i, count in plan.counts {
    rows[i].layer == count.pass.layer
      and rows[i].samples == count.samples
      and rows[i].test_samples == count.pass.test_samples
      and identical(rows[i].grain, count.grain())
      and rows[i].test_grain == F64(count.pass.grain.percent)
      and rows[i].frame_ms == count.ms()
      and rows[i].farm_ms == plan.shot.farm.frames * count.ms()
  }
}

pub fn of(plan: Plan) -> List<Row> {
  claim show(result, plan)

  plan.counts.map(it => row_for(it, plan.shot.farm.frames))
}

fn row_for(count: Count, frames: Int) -> Row {
  pass = count.pass
  Row {
    layer: pass.layer,
    samples: count.samples,
    test_samples: pass.test_samples,
    grain: count.grain(),
    test_grain: F64(pass.grain.percent),
    frame_ms: count.ms(),
    farm_ms: frames * count.ms(),
  }
}
