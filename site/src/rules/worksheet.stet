// All that the artist has said about a shot, which may be unfinished or mistyped.
import json { Json }
import ./blame { Match }
import ./farm { Farm }
import ./fields { Field }
import ./layers { Grain, Layer, Reach }
import ./pass { Pass }
import ./plan { Shot }
import ./specks { Diagnosis, Sighting }

// With no `start`, the render starts now.
pub data Worksheet {
  left_out: List<Layer> = [],
  grains: Map<Layer, Grain> = Map(),
  reaches: Map<Layer, Reach> = Map(),
  sightings: Map<Layer, Sighting> = Map(),
  typed: Map<Field, Text> = Map(),
  start: Moment? = none,
  deadline: Moment? = none,
}

pub Worksheet is Json

// Something that has to be supplied before there can be a plan.
pub type Gap = any_layer | swatch(Layer) | entry(Field) | deadline

pub fn Worksheet.has(self, layer: Layer) -> Bool { not @left_out.has(layer) }
pub fn Worksheet.layers(self) -> List<Layer> { Layer.all.filter(layer => @has(layer)) }
pub fn Worksheet.grain(self, layer: Layer) -> Grain? { @grains.get(layer) }
pub fn Worksheet.reach(self, layer: Layer) -> Reach { @reaches.get(layer) else :all_over }
pub fn Worksheet.sighting(self, layer: Layer) -> Sighting { @sightings.get(layer) else Sighting {} }
pub fn Worksheet.text(self, field: Field) -> Text { @typed.get(field) else "" }
pub fn Worksheet.number(self, field: Field) -> Int? { field.read(@text(field)) }

pub fn Worksheet.set_has(edit self, layer: Layer, is_in_shot: Bool) {
  @left_out.retain(other => other != layer)
  if not is_in_shot { @left_out.push(layer) }
}

// The layers that have been matched to a swatch so far.
pub fn Worksheet.matches(self) -> List<Match> {
  @layers().filter_map(layer => Match { layer, grain: try @grain(layer), reach: @reach(layer) })
}

pub fn Worksheet.diagnoses(self) -> List<(Layer, Diagnosis)> {
  @layers().filter_map(layer => (layer, try specks.diagnose(@sighting(layer))))
}

pub fn Worksheet.gaps(self) -> List<Gap> {
  layers = @layers()
  if layers.is_empty() { return [:any_layer] }
  var fields = layers.flat_map(layer => [Field.samples(layer), :time(layer)])
  fields.extend([:setup, :frames, :machines, :hours, :reserve])

  var gaps = layers.filter(layer => @grain(layer) is none).map(layer => Gap.swatch(layer))
  gaps.append(fields.filter(field => @number(field) is none).map(field => Gap.entry(field)))
  if @deadline is none { gaps.push(:deadline) }
  gaps
}

// Returns none while there are gaps.
pub fn Worksheet.shot(self, now: Moment) -> Shot? {
  // The planner is given each layer in the shot, with the swatch and the figures that it has here.
  claim if result is some(shot) {
    shot.passes.size == @layers().size and every i, pass in shot.passes {
      pass.layer == @layers()[i]
        and @grain(pass.layer) == pass.grain
        and @number(:samples(pass.layer)) == pass.test_samples
        and @number(:time(pass.layer)) == pass.test_ms
    }
  }

  // It's held to this budget and deadline, and can't count on time that has already passed.
  claim if result is some(shot) {
    @number(:hours) == shot.farm.budget_ms
      and @number(:frames) == shot.farm.frames
      and @deadline == shot.farm.deadline
      and shot.farm.start >= now
  }

  var passes = List<Pass>()
  for layer in @layers() { passes.push(try @pass(layer)) }

  if passes.is_empty() { return none }
  Shot { passes, setup_ms: try @number(:setup), farm: try @farm(now) }
}

fn Worksheet.pass(self, layer: Layer) -> Pass? {
  Pass {
    layer,
    grain: try @grain(layer),
    reach: @reach(layer),
    test_samples: try @number(:samples(layer)),
    test_ms: try @number(:time(layer)),
  }
}

fn Worksheet.farm(self, now: Moment) -> Farm? {
  Farm {
    frames: try @number(:frames),
    machines: try @number(:machines),
    budget_ms: try @number(:hours),
    reserve: try @number(:reserve),
    start: max(@start else now, now),
    deadline: try @deadline,
  }
}

// Whatever is said about specks, the planner gets the same shot.
pub proof fn specks_never_reach_the_plan(
  sheet: Worksheet,
  sightings: Map<Layer, Sighting>,
  now: Moment,
) {
  claim Worksheet { ..sheet, sightings }.shot(now) == sheet.shot(now)
}

pub fn blank() -> Worksheet {
  var sheet = Worksheet {}
  sheet.typed[:setup] = "0"
  sheet.typed[:reserve] = "10"
  sheet
}
