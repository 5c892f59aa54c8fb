import ./example
import ./helpers { now }
import ./layers { Grain }

// One frame of fog, whose four samples take 3 s each.
fn fog_alone(grain: Grain) -> Worksheet {
  var sheet = example.sheet(now + 1h)
  sheet.left_out = [:skin, :direct, :glass, :bounce, :reflections, :skin]
  sheet.grains[:fog] = grain
  sheet.typed[:setup] = "0"
  sheet.typed[:frames] = "1"
  sheet.typed[:reserve] = "0"
  sheet
}

fn counts_for(sheet: Worksheet) -> List<Int> {
  plan = plan_for(sheet, now) else return []
  plan.counts.map(it => it.samples)
}

test "a later start leaves less time, and one that has passed gives none back" {
  expect counts_for(Worksheet { ..fog_alone(:severe), start: now + 30m }) == [600]
  expect counts_for(Worksheet { ..fog_alone(:severe), start: now - 30m }) == [1200]
  expect counts_for(Worksheet { ..fog_alone(:severe), start: now + 1h }).is_empty()
}

test "the earliest start and the latest deadline that can be saved still give a plan" {
  (start, deadline) = (now - Duration.from_ms(1 << 50), now + Duration.from_ms(1 << 50))
  expect counts_for(Worksheet { ..fog_alone(:severe), start, deadline }) == [2304]
  expect counts_for(Worksheet { ..fog_alone(:clean), start, deadline }) == [4]
  expect counts_for(Worksheet { ..fog_alone(:clean), start: deadline, deadline: start }).is_empty()
}

// An hour has time for 1,200 samples, and Invisible would need 2,304.
test "a cap counts only while the switch is on, and its layer is in the shot" {
  var sheet = fog_alone(:severe)
  sheet.caps[:skin] = :invisible
  sheet.typed[:samples(:skin)] = "100000"
  expect counts_for(Worksheet { ..sheet, moves_samples: true }) == [1200]
  sheet.caps[:fog] = :invisible
  expect counts_for(sheet) == [1200]
  expect counts_for(Worksheet { ..sheet, moves_samples: true }).is_empty()
}
