// All that the artist has said about a shot, which may be unfinished or mistyped.
import json { Json }
import ./blame { Match }
import ./farm { Farm }
import ./fields { Field }
import ./layers { Cap, Grain, Layer, Reach }
import ./pass { Pass }
import ./shot { Shot }
import ./specks { Diagnosis, Sighting }

// This is what the browser saves, so its fields have to stay as they are for old saves to open.
pub data Worksheet {
  left_out: List<Layer> = [],
  grains: Map<Layer, Grain> = Map(),
  reaches: Map<Layer, Reach> = Map(),
  sightings: Map<Layer, Sighting> = Map(),
  typed: Map<Field, Text> = Map(),
  // Each date is a `DateAnswer`, to be read by `date` and written by `set_date`. It's kept as a
  // moment and a flag, since the moments were being saved before a date could be half typed.
  start: Moment? = none,
  deadline: Moment? = none,
  is_start_half_typed: Bool = false,
  is_deadline_half_typed: Bool = false,
  // The example's deadline is the page's own choice until one is typed.
  is_deadline_typed: Bool = false,
  moves_samples: Bool = false,
  caps: Map<Layer, Cap> = Map(),
}

pub Worksheet is Json

// Something that has to be supplied before there can be a plan.
pub type Gap = any_layer | swatch(Layer) | entry(Field) | date(DateField)

pub table DateField | label: Str {
  start             | "Start"
  deadline          | "Deadline"
}

// A browser doesn't give out the parts of a date that's half typed. A blank start means now.
pub type DateAnswer = blank | half_typed | at(Moment)

pub fn Worksheet.has(self, layer: Layer) -> Bool { not @left_out.has(layer) }

// Each layer that wasn't left out, once.
pub fn Worksheet.layers(self) -> List<Layer> {
  claim every layer: Layer {
    result.count_of(layer) == if @left_out.has(layer) { 0 } else { 1 }
  }

  Layer.all.filter(layer => @has(layer))
}

pub fn Worksheet.grain(self, layer: Layer) -> Grain? { @grains.get(layer) }
pub fn Worksheet.reach(self, layer: Layer) -> Reach { @reaches.get(layer) else :all_over }
pub fn Worksheet.cap(self, layer: Layer) -> Cap { @caps.get(layer) else :uncapped }
pub fn Worksheet.sighting(self, layer: Layer) -> Sighting { @sightings.get(layer) else Sighting {} }
pub fn Worksheet.text(self, field: Field) -> Text { @typed.get(field) else "" }

pub fn Worksheet.number(self, field: Field) -> Int? {
  claim result == @typed_in(field)

  field.read(@text(field))
}

pub fn Worksheet.with_hours(self, text: Str) -> Worksheet {
  var sheet = self
  sheet.typed[:hours] = text
  sheet
}

pub fn Worksheet.date(self, field: DateField) -> DateAnswer {
  (moment, is_half_typed) = match field {
    :start => (@start, @is_start_half_typed)
    :deadline => (@deadline, @is_deadline_half_typed)
  }

  if is_half_typed { return :half_typed }
  :at(moment else return :blank)
}

pub fn Worksheet.set_date(edit self, field: DateField, answer: DateAnswer) {
  claim every other: DateField {
    @date(other) == if other == field { answer } else { old @date(other) }
  }

  claim if field == :deadline and answer is :at(_) { @is_deadline_typed }

  moment = if answer is :at(given) { some(given) } else { none }
  if field == :deadline { @is_deadline_typed = moment is not none }
  match field {
    :start => (@start, @is_start_half_typed) = (moment, answer == :half_typed)
    :deadline => (@deadline, @is_deadline_half_typed) = (moment, answer == :half_typed)
  }
}

// Sets a deadline that's the page's own choice.
pub fn Worksheet.choose_deadline(edit self, due: Moment) {
  @set_date(:deadline, :at(due))
  @is_deadline_typed = false
}

// Whether the deadline has passed, and is the page's to move.
pub fn Worksheet.needs_renewal(self, now: Moment) -> Bool {
  not @is_deadline_typed and @date(:deadline) is :at(due) and due <= now
}

pub fn Worksheet.set_has(edit self, layer: Layer, is_in_shot: Bool) {
  claim every other: Layer {
    @has(other) == if other == layer { is_in_shot } else { old @has(other) }
  }

  @left_out.retain(other => other != layer)
  if not is_in_shot { @left_out.push(layer) }
}

// The layers that have been matched to a swatch so far.
pub fn Worksheet.matches(self) -> List<Match> {
  claim every one: Match {
    result.has(one)
      == (not @left_out.has(one.layer)
        and @grains.get(one.layer) == one.grain
        and (@reaches.get(one.layer) else :all_over) == one.reach)
  }

  @layers().filter_map(layer => Match { layer, grain: try @grain(layer), reach: @reach(layer) })
}

pub fn Worksheet.diagnoses(self) -> List<(Layer, Diagnosis)> {
  // A layer is diagnosed by what was said about its own specks.
  claim every (layer, found) in result {
    not @left_out.has(layer)
      and @sightings.get(layer) is some(seen)
      and specks.diagnose(seen) == found
  }

  // None that has specks is passed over, whatever its grain.
  claim every layer, seen in @sightings {
    if seen.amount != :no_specks and not @left_out.has(layer) { result.any(it => it.0 == layer) }
  }

  @layers().filter_map(layer => (layer, try specks.diagnose(@sighting(layer))))
}

pub fn Worksheet.gaps(self) -> List<Gap> {
  // There's something on the list of things to do just when there's no shot.
  claim result.is_empty() == @is_complete()

  if @layers().is_empty() { return [:any_layer] }
  var gaps = @missing_swatches()
  gaps.append(@missing_entries())
  if @date(:start) == :half_typed { gaps.push(:date(:start)) }
  if @date(:deadline) is not :at(_) { gaps.push(:date(:deadline)) }
  gaps
}

fn Worksheet.missing_swatches(self) -> List<Gap> {
  claim result.is_empty() == @layers().all(layer => @grains.has(layer))

  @layers().filter(layer => @grain(layer) is none).map(layer => Gap.swatch(layer))
}

fn Worksheet.missing_entries(self) -> List<Gap> {
  claim result.is_empty() == (@layers().all(layer => @is_timed(layer)) and @has_job_figures())

  layers = @layers()
  var fields = layers.flat_map(layer => [Field.samples(layer), :time(layer)])
  fields.extend([:setup, :frames, :machines, :hours, :reserve])
  prove every layer in layers { fields.has(:samples(layer)) and fields.has(:time(layer)) }
  prove fields.has(:setup), fields.has(:frames), fields.has(:machines)
  prove fields.has(:hours), fields.has(:reserve)
  prove (layers.all(layer => @is_timed(layer)) and @has_job_figures())
    == fields.all(field => @typed_in(field) is not none)
  fields.filter(field => @number(field) is none).map(field => Gap.entry(field))
}

// The specs below read the answers for themselves, so that a slip in a getter can't change them.
pub spec fn Worksheet.typed_in(self, field: Field) -> Int? { field.read(@typed.get(field) else "") }

// Whether every question that a plan depends on has an answer that can be read.
pub spec fn Worksheet.is_complete(self) -> Bool {
  not @layers().is_empty()
    and @layers().all(layer => @grains.has(layer))
    and @layers().all(layer => @is_timed(layer))
    and @has_job_figures()
    and @deadline is not none
    and not @is_start_half_typed
    and not @is_deadline_half_typed
}

spec fn Worksheet.is_timed(self, layer: Layer) -> Bool {
  @typed_in(:samples(layer)) is not none and @typed_in(:time(layer)) is not none
}

spec fn Worksheet.has_job_figures(self) -> Bool {
  @typed_in(:setup) is not none
    and @typed_in(:frames) is not none
    and @typed_in(:machines) is not none
    and @typed_in(:hours) is not none
    and @typed_in(:reserve) is not none
}

// Whether the shot has just what was said here. This names every one of its fields.
pub spec fn Worksheet.describes(self, shot: Shot, now: Moment) -> Bool {
  shot.passes.size == @layers().size
    and (every i, pass in shot.passes { pass.layer == @layers()[i] and @describes_pass(pass) })
    and @typed_in(:setup) == shot.setup_ms
    and @describes_farm(shot.farm, now)
    and @moves_samples == shot.moves_samples
}

spec fn Worksheet.describes_pass(self, pass: Pass) -> Bool {
  @grains.get(pass.layer) == pass.grain
    and (@reaches.get(pass.layer) else :all_over) == pass.reach
    and @typed_in(:samples(pass.layer)) == pass.test_samples
    and @typed_in(:time(pass.layer)) == pass.test_ms
    and (@caps.get(pass.layer) else :uncapped) == pass.cap
}

spec fn Worksheet.describes_farm(self, farm: Farm, now: Moment) -> Bool {
  @typed_in(:frames) == farm.frames
    and @typed_in(:machines) == farm.machines
    and @typed_in(:hours) == farm.budget_ms
    and @typed_in(:reserve) == farm.reserve
    and @deadline == farm.deadline
    and farm.start == if @start is some(start) and start > now { start } else { now }
}

// Returns none while there are gaps.
pub fn Worksheet.shot(self, now: Moment) -> Shot? {
  claim never panics
  claim terminates
  claim (result is not none) == @is_complete()
  claim if result is some(shot) { @describes(shot, now) }

  // It can't count on time that has already passed.
  claim if result is some(shot) { shot.farm.start >= now }

  var passes = List<Pass>()
  for layer in @layers() { passes.push(try @pass(layer)) }

  if passes.is_empty() { return none }
  Shot {
    passes,
    setup_ms: try @number(:setup),
    farm: try @farm(now),
    moves_samples: @moves_samples,
  }
}

fn Worksheet.pass(self, layer: Layer) -> Pass? {
  claim (result is not none) == (@grains.has(layer) and @is_timed(layer))
  claim if result is some(pass) { pass.layer == layer and @describes_pass(pass) }

  Pass {
    layer,
    grain: try @grain(layer),
    reach: @reach(layer),
    test_samples: try @number(:samples(layer)),
    test_ms: try @number(:time(layer)),
    cap: @cap(layer),
  }
}

fn Worksheet.farm(self, now: Moment) -> Farm? {
  :at(deadline) = @date(:deadline) else return none
  start = match @date(:start) {
    :blank => now
    :half_typed => return none
    :at(typed) => max(typed, now)
  }

  Farm {
    frames: try @number(:frames),
    machines: try @number(:machines),
    budget_ms: try @number(:hours),
    reserve: try @number(:reserve),
    start,
    deadline,
  }
}

// Whatever is said about specks, the planner gets the same shot.
pub proof fn specks_never_reach_the_plan(
  sheet: Worksheet,
  sightings: Map<Layer, Sighting>,
  now: Moment,
) {
  claim Worksheet { ..sheet, sightings }.shot(now) == sheet.shot(now)
}

pub fn blank() -> Worksheet {
  var sheet = Worksheet {}
  sheet.typed[:setup] = "0"
  sheet.typed[:reserve] = "10"
  sheet
}
