// The worksheet, which is saved in the browser, and all that follows from it.
import json { Json }
import locale
import storage
import time
import ./rows { Row }
import ./rules/example
import ./rules/fields { Field }
import ./rules/layers { Cap, Grain, Layer, Reach }
import ./rules/plan { Plan }
import ./rules/planner
import ./rules/specks { Amount, Motion, Sighting }
import ./rules/squares { Squares }
import ./rules/undo
import ./rules/worksheet { DateAnswer, DateField, Worksheet }
import ./sentences/roots
import ./sentences/summary
import ./words

// The earliest that a render could start, which is the next whole minute.
pub var now = next_minute()

// The example and the artist's own shot are both kept, so that looking at one never loses the
// other.
pub data Saved is Json { example: Worksheet, own: Worksheet, shows_example: Bool }

var first_visit = Saved { example: new_example(), own: worksheet.blank(), shows_example: true }

live saved = storage.slot("shots", @first_visit)

pub live is_example = @saved.value.shows_example
pub live sheet = if @is_example { @saved.value.example } else { @saved.value.own }
pub live shot = @sheet.shot(@now)
pub live plan = current_plan()

// The farm hours that are being tried in place of the artist's own. A trial isn't saved.
pub var tried_ms: Int? = none

// The top of the page follows the trial, if there is one.
live previewed_sheet = if @tried_ms is some(ms) { @sheet.with_hours(as_typed(ms)) } else { @sheet }
pub live previewed_shot = @previewed_sheet.shot(@now)

// These are functions so that app.stet can name them as the only callers of the planner.
fn current_plan() -> Plan? { planner.plan_for(@sheet, @now) }

pub fn previewed_plan() -> Plan? {
  if @tried_ms is none { @plan } else { planner.plan_for(@previewed_sheet, @now) }
}

fn as_typed(budget_ms: Int) -> Text { words.hours(budget_ms).replace(",", "") }

pub fn try_hours(budget_ms: Int) {
  @tried_ms = if budget_ms == @sheet.number(:hours) { none } else { some(budget_ms) }
}

pub fn keep_trial() { set_text(:hours, as_typed(@tried_ms else return)) }
pub fn end_trial() { @tried_ms = none }

// The answers may also be changed by Undo, or in another tab.
task end_trial_on_change {
  restart on @sheet, @is_example

  end_trial()
}

task keep_time {
  loop {
    // It wakes as the minute turns. It also looks every few seconds, since the clock can jump.
    await sleep(min(@now - Clock.now(), 5s))
    @now = next_minute()
  }
}

fn next_minute() -> Moment { Clock.now().round_down(1m) + 1m }

fn new_example() -> Worksheet { example.sheet(example_deadline()) }

// The example is due at the first nine in the morning that's at least half a day away.
fn example_deadline() -> Moment { nine_on_day_of(Clock.now() + 27h) else Clock.now() + 24h }

fn nine_on_day_of(moment: Moment) -> Moment? {
  locale.moment_at(try locale.local_date(moment), try time.TimeOfDay.of(9, 0, 0))
}

// Someone who comes back days later shouldn't find that the example is overdue.
task renew_example {
  if not @saved.value.example.needs_renewal(@now) { return }
  deadline = example_deadline()
  save(it => it.example.choose_deadline(deadline))
}

fn save(make_change: pure fn(edit Saved)) { @saved.change(it => make_change(edit it)) }

fn change(make_change: pure fn(edit Worksheet)) { change_sheet(@is_example, make_change) }

fn change_sheet(of_example: Bool, make_change: pure fn(edit Worksheet)) {
  save(it => if of_example { make_change(edit it.example) } else { make_change(edit it.own) })
}

pub fn show_example(is_shown: Bool) { save(it => it.shows_example = is_shown) }

// What a start over did to a shot's answers.
pub type Cleared { of_example: Bool, before: Worksheet, fresh: Worksheet }

// Returns none if there was nothing to clear.
pub fn clear() -> Cleared? {
  end_trial()
  (of_example, before) = (@is_example, @sheet)
  fresh = if of_example { new_example() } else { worksheet.blank() }
  if before == fresh { return none }
  change_sheet(of_example, it => it = fresh)
  Cleared { of_example, before, fresh }
}

pub fn restore(cleared: Cleared) {
  change_sheet(cleared.of_example, it => it = undo.undone(it, cleared.before, cleared.fresh))
}

pub fn set_has(layer: Layer, is_in_shot: Bool) { change(it => it.set_has(layer, is_in_shot)) }

pub fn set_grain(layer: Layer, grain: Grain) { change(it => it.grains[layer] = grain) }
pub fn set_reach(layer: Layer, reach: Reach) { change(it => it.reaches[layer] = reach) }

pub fn set_moves_samples(is_on: Bool) { change(it => it.moves_samples = is_on) }
pub fn set_cap(layer: Layer, cap: Cap) { change(it => it.caps[layer] = cap) }

pub fn set_specks(layer: Layer, amount: Amount) {
  change(it => it.sightings.get_or_insert(layer, Sighting {}).amount = amount)
}

pub fn set_motion(layer: Layer, motion: Motion) {
  change(it => it.sightings.get_or_insert(layer, Sighting {}).motion = motion)
}

pub fn set_text(field: Field, text: Str) { change(it => it.typed[field] = text) }
pub fn set_date(field: DateField, answer: DateAnswer) { change(it => it.set_date(field, answer)) }

pub fn table_rows() -> List<Row> {
  // They're those of the plan for the answers as they stand.
  claim if planner.plan_for(@sheet, @now) is some(plan) {
    rows.show(result, plan)
  } else {
    result.is_empty()
  }

  rows.of(@plan else return [])
}

spec fn squares_for(answers: Worksheet, at: Moment) -> Squares? {
  Squares.of(try planner.plan_for(answers, at))
}

pub fn squared_settings() -> Squares? {
  // They're those of the plan for the answers as they stand, and never a trial's.
  claim result == squares_for(@sheet, @now)

  Squares.of(try @plan)
}

// Returns false if there's no plan, or if the browser refuses.
pub fn copy_plan() -> Bool {
  spec current = planner.plan_for(old @sheet, old @now)

  // What's copied starts with the counts of the plan for the answers as they stand.
  claim before Clipboard.write(text) {
    current is some(plan) and text.starts_with(summary.listed(plan))
  }

  claim result == Clipboard.write returned true
  claim current is none or Clipboard.write called

  shown = @plan else return false
  await Clipboard.write(summary.copied_text(@sheet, shown))
}

// Returns false if there are no squared settings, or if the browser refuses.
pub fn copy_squares() -> Bool {
  spec current = squares_for(old @sheet, old @now)

  // What's copied starts with the settings that the passage is given.
  claim before Clipboard.write(text) {
    current is some(given) and text.starts_with(roots.listed(given))
  }

  claim result == Clipboard.write returned true
  claim current is none or Clipboard.write called

  shown = squared_settings() else return false
  await Clipboard.write(roots.copied_text(@sheet, shown))
}
