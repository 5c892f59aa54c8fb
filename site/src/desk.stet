// The worksheet, which is saved in the browser, and all that follows from it.
import locale
import storage
import time
import ./rules/example
import ./rules/fields { Field }
import ./rules/layers { Grain, Layer, Reach }
import ./rules/plan { Plan }
import ./rules/specks { Amount, Motion, Sighting }
import ./rules/worksheet { Worksheet }

// The earliest that a render could start, which is the next whole minute.
pub var now = Clock.now().round_up(1m)

var first_example = new_example()

live saved = storage.slot("worksheet", @first_example)

pub live sheet = @saved.value
pub live shot = @sheet.shot(@now)
pub live plan = @shot.map(it => Plan.of(it)) else none

task keep_time {
  loop {
    await sleep(5s)
    @now = Clock.now().round_up(1m)
  }
}

// The example is due at the first nine in the morning that's at least half a day away.
fn new_example() -> Worksheet {
  example.sheet(nine_on_day_of(Clock.now() + 27h) else Clock.now() + 24h)
}

fn nine_on_day_of(moment: Moment) -> Moment? {
  locale.moment_at(try locale.local_date(moment), try time.TimeOfDay.of(9, 0, 0))
}

pub fn set_has(layer: Layer, is_in_shot: Bool) {
  @saved.change(it => it.set_has(layer, is_in_shot))
}

pub fn set_grain(layer: Layer, grain: Grain) { @saved.change(it => it.grains[layer] = grain) }
pub fn set_reach(layer: Layer, reach: Reach) { @saved.change(it => it.reaches[layer] = reach) }

pub fn set_specks(layer: Layer, amount: Amount) {
  @saved.change(it => it.sightings.get_or_insert(layer, Sighting {}).amount = amount)
}

pub fn set_motion(layer: Layer, motion: Motion) {
  @saved.change(it => it.sightings.get_or_insert(layer, Sighting {}).motion = motion)
}

pub fn set_text(field: Field, text: Str) { @saved.change(it => it.typed[field] = text) }
pub fn set_start(start: Moment?) { @saved.change(it => it.start = start) }
pub fn set_deadline(deadline: Moment?) { @saved.change(it => it.deadline = deadline) }
