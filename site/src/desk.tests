// No claim says what a view draws, or which answer a control changes. So this gives answers at
// random through the controls, and after each one reads back the whole page.
import random
import test_tabs { BrowserTab, css, open_tab, wait }
import ./helpers { copied, figures, inspect, nine, open_with, small_shot, switch }
import ./words

with test_tabs

type Pick = Int where 0 <= it <= 3

type Step =
  | retype(Field, Pick)
  | mistype(Field)
  | swatch(Layer, Grain)
  | light(Layer, Reach)
  | speckle(Layer, Amount)
  | toggle(Layer)
  | flip_switch
  | cap(Layer, Cap)
  | start_at(Pick)
  | due_at(Pick)
  | switch_shot
  | reload

// What's been said, kept apart from the page. `other` is the shot that isn't showing.
data Model { said: Worksheet, other: Worksheet, shows_example: Bool = false }

// Times are in whole seconds and budgets in whole hours, so that the checks can read them plainly.
fn text_for(field: Field, pick: Pick) -> Text {
  choices = match field {
    :samples(_) => [1, 7, 64, 1500]
    :time(_) => [1, 9, 45, 170]
    :setup => [0, 4, 25, 110]
    :frames => [1, 33, 150, 480]
    :machines => [1, 7, 40, 900]
    :hours => [1, 3, 17, 4000]
    :reserve => [0, 5, 35, 90]
  }

  "{choices[pick]}"
}

// The worked shot, with the other layers ready to be put in.
fn own_shot() -> Worksheet {
  var said = small_shot()
  for i, layer in said.left_out.reversed() {
    said.grains[layer] = Grain.all[i + 1]
    said.typed[:samples(layer)] = "{3 + i}"
    said.typed[:time(layer)] = "{6 - i}"
  }

  said
}

fn other_shot() -> Worksheet {
  var said = Worksheet { ..own_shot(), left_out: [:direct], start: none }
  said.typed[:frames] = "70"
  said.typed[:reserve] = "15"
  said
}

// Types an hour of the test's day, or clears the field.
fn type_hour(tab: BrowserTab, label: Str, hour: Int?) -> Moment? {
  tab.type(label, hour.map(it => "2027-03-01T{it.zero_pad(2)}:00") else "")
  tab.press("enter")
  hour.map(it => nine + (it - 9) * 1h)
}

fn type_in(tab: BrowserTab, edit said: Worksheet, field: Field, text: Str) {
  if field is :samples(layer) | :time(layer) and not said.has(layer) { return }
  tab.type(words.field_name(field), text)
  said.typed[field] = text
}

// Returns false if the layer is left out, and so has no questions.
fn answer(tab: BrowserTab, said: Worksheet, layer: Layer, label: Str) -> Bool {
  if not said.has(layer) { return false }
  inspect(tab, layer)
  tab.click(label)
  true
}

fn take_step(tab: BrowserTab, edit model: Model, step: Step) {
  edit said = model.said
  match step {
    :retype(field, pick) => type_in(tab, edit said, field, text_for(field, pick))
    :mistype(field) => type_in(tab, edit said, field, "12x")
    :swatch(layer, grain) => {
      label = if grain == :clean { "Clean" } else { "{grain.label} {grain.percent}%" }
      if answer(tab, said, layer, label) { said.grains[layer] = grain }
    }
    :light(layer, reach) => if answer(tab, said, layer, reach.label) { said.reaches[layer] = reach }

    // The model isn't told of specks, since they mustn't change anything that's checked.
    :speckle(layer, amount) => _ = answer(tab, said, layer, amount.label)
    :toggle(layer) => {
      inspect(tab, layer)
      tab.click("In this shot")
      was_in = said.has(layer)
      said.left_out = Layer.all.filter(it => if it == layer { was_in } else { not said.has(it) })
    }
    :flip_switch => {
      tab.click(switch)
      said.moves_samples = not said.moves_samples
    }
    :cap(layer, cap) => if said.moves_samples and said.has(layer) {
      tab.type("{layer.label} cap", cap.label)
      said.caps[layer] = cap
    }
    :start_at(pick) =>
      said.start = type_hour(tab, "Start", [none, some(8), some(11), some(13)][pick])
    :due_at(pick) =>
      said.deadline = type_hour(tab, "Deadline", [none, some(10), some(14), some(23)][pick])
    :switch_shot => {
      tab.click(if model.shows_example { "My shot" } else { "Example shot" })
      model = Model { said: model.other, other: model.said, shows_example: not model.shows_example }
    }
    :reload => tab.reload()
  }
}

fn expect_fields_show(tab: BrowserTab, said: Worksheet) {
  timings = said.layers().flat_map(layer => [Field.samples(layer), :time(layer)])
  for field in timings + [:setup, :frames, :machines, :hours, :reserve] {
    expect tab.value(words.field_name(field)) == said.text(field)
  }

  expect tab.is_checked(switch) == said.moves_samples
  expect tab.count(css(".caps select")) == if said.moves_samples { said.layers().size } else { 0 }
  for layer in said.layers() {
    expect not said.moves_samples or tab.value("{layer.label} cap") == said.cap(layer).name
  }

  for (label, moment) in [("Start", said.start), ("Deadline", said.deadline)] {
    expect tab.value(label) == (moment.map(it => "{it}".replace(":00.000Z", "")) else "")
  }
}

fn number_in(text: Str) -> Int {
  text.replace(",", "").to_int() else panic("it's a whole number")
}

fn percent_in(text: Str) -> F64 {
  text.replace("%", "").to_float() else panic("it's a percent")
}

// `scale` is the test's samples over the planned ones.
fn keeps_cap(cap: Str, grain: Grain, scale: F64) -> Bool {
  if cap == "uncapped" { return true }
  if cap == "as_tested" { return scale <= 1.0 }
  most = Grain.from_name(cap).map(it => F64(it.percent)) else 0.5
  left = if grain == :clean {
    0.5 * (scale - 1.0).sqrt()
  } else {
    F64(grain.percent) * scale.sqrt()
  }

  left <= most + 1e-9
}

// This uses none of the program's rules: only the counts and figures on screen, and the fields'
// text.
fn expect_counts_keep_the_brief(said: Worksheet, counts: [Int], hours: Str, finish: Str) {
  var frame_ms = 1000 * number_in(said.text(:setup))
  for i, layer in said.layers() {
    tested = number_in(said.text(:samples(layer)))
    frame_ms += (1000 * number_in(said.text(:time(layer))) * counts[i]).ceil_div(tested)
    expect counts[i] >= 1 and (said.grains[layer] != :clean or counts[i] <= tested)
    if said.moves_samples {
      expect keeps_cap(said.cap(layer).name, said.grains[layer], F64(tested) / F64(counts[i]))
    }
  }

  frames = number_in(said.text(:frames))
  usable_percent = 100 - number_in(said.text(:reserve))
  expect 100 * frames * frame_ms <= usable_percent * number_in(said.text(:hours)) * 3_600_000

  start = max(said.start else nine, nine + 1m)
  took = frames.ceil_div(number_in(said.text(:machines))) * frame_ms * 1ms
  expect said.deadline is some(deadline) and took * 100 <= (deadline - start) * usable_percent

  hundredths = (100.0 * (hours.replace(",", "").to_float() else 0.0)).round().to_int()
  expect hundredths == (frames * frame_ms).ceil_div(36_000)
  minute = 9 * 60 + (start + took - nine).ms().ceil_div(60_000)
  half_of_day = if minute < 12 * 60 { "AM" } else { "PM" }
  expect finish == "{(minute / 60 - 1) % 12 + 1}:{(minute % 60).zero_pad(2)} {half_of_day}"
}

fn plain_grain(said: Worksheet, counts: [Int]) -> F64 {
  var noise = 0.0
  for i, layer in said.layers() {
    scale = F64(number_in(said.text(:samples(layer)))) / F64(counts[i])
    percent = F64(said.grains[layer].percent)
    variance = if percent == 0.0 { 0.25 * max(scale - 1.0, 0.0) } else { percent * percent * scale }
    noise += variance * F64(said.reach(layer).percent) / 100.0
  }

  noise.sqrt()
}

fn expect_squares_show(tab: BrowserTab, said: Worksheet, plan: Plan) {
  lines = tab.texts(css(".square-roots li"))
  given = Squares.of(plan) else {
    expect lines.is_empty() and not tab.is_visible("Copy the square roots")
    return
  }

  counts = given.layers.map(it => it.root * it.root)
  expect lines.size == said.layers().size
  for i, layer in said.layers() {
    expect lines[i] == "{layer.label}: {given.layers[i].root} ({counts[i].with_noun("sample")})"
  }

  [grain, hours, finish] = tab.texts(css(".square-roots dd")) else panic("there are three figures")
  expect_counts_keep_the_brief(said, counts, hours, finish.replace("Mar 1, 2027, ", ""))
  expect percent_in(grain).is_near(plain_grain(said, counts), 0.05 + 1e-9)

  // The overview has the test frame's figure.
  tested = figures(tab)[1].replace("from ", "")
  warnings = tab.texts(css(".square-roots .warning"))
  expect warnings.size == if percent_in(grain) > percent_in(tested) { 1 } else { 0 }
  expect warnings.all(it => it.contains("the test frame's {tested}"))

  text = copied(tab, "Copy the square roots")
  expect text.starts_with("Settings for a renderer that squares them\n{lines.join("\n")}\n")
  ending = warnings.map(it => "\n{it}").join("")
  expect text.ends_with("\nFrame's grain: {grain}\nFarm hours: {hours}\nFinishes: {finish}{ending}")
}

fn expect_page_shows(tab: BrowserTab, said: Worksheet) {
  expect_fields_show(tab, said)
  counts = tab.texts(css(".samples")).map(number_in)
  planned = planner.plan_for(said, nine + 1m) else {
    expect counts.is_empty() and figures(tab).is_empty() and not tab.is_visible("Copy the settings")
    expect tab.count(css(".square-roots")) == 0
    return
  }

  expect tab.texts(css(".settings .layer-name")) == said.layers().map(it => "{it.label}")
  expect counts == planned.counts.map(it => it.samples)
  [_, _, hours, _, finish, _] = figures(tab) else panic("there are six figures")
  expect_counts_keep_the_brief(said, counts, hours, finish)
  expect_squares_show(tab, said, planned)

  lines = copied(tab).lines().filter(line => line.starts_with("  "))
  expect lines.size == counts.size
  for i, layer in said.layers() {
    expect lines[i] == "  {layer.label}: {counts[i]} (was {tab.value("{layer.label} samples")})"
  }
}

// Returns how many of the steps left a plan on screen.
fn expect_page_follows(steps: [Step]) -> Int {
  var model = Model { said: own_shot(), other: other_shot() }, plans = 0
  tab = open_with(model.said, example: model.other)
  for step in steps {
    take_step(tab, edit model, step)
    expect_page_shows(tab, model.said)
    if not figures(tab).is_empty() { plans += 1 }
  }

  plans
}

// An answer that leaves a gap is mended by the next step, or most of a walk would have no plan.
fn walk(seed: Int) -> List<Step> {
  var rng = random.new(seed), steps = List<Step>()
  while steps.size < 30 {
    (layer, pick) = (Layer.all[rng.below(Layer.all.size)], rng.below(4))
    fields: List<Field> = [
      :samples(layer),
      :time(layer),
      :setup,
      :frames,
      :machines,
      :hours,
      :reserve,
    ]
    field = fields[rng.below(fields.size)]
    steps.append(match rng.below(14) {
      0 => [:mistype(field), :retype(field, pick)]
      1 | 2 => [:swatch(layer, Grain.all[rng.below(Grain.all.size)])]
      3 => [:light(layer, Reach.all[pick])]
      4 => [:speckle(layer, Amount.all[rng.below(Amount.all.size)])]
      5 => [:toggle(layer)]
      6 => [:start_at(pick)]
      7 => [:due_at(pick), :due_at(3)]
      8 => [:switch_shot]
      9 => [:reload]
      else => [:retype(field, pick)]
    })
  }

  steps
}

// Opening a page is slow, so this takes a few long walks, and not hundreds of generated short ones.
test "the counts that are shown and copied are those for the answers on screen" {
  set_time_limit(180s)
  expect expect_page_follows(walk(each(1..=6))) > 0
}

// The same, with the switch on at first, and with it or a cap changed after every third answer.
test "so are they while samples are moved under caps" {
  set_time_limit(180s)
  seed = each(7, 8)
  var rng = random.new(seed), steps: List<Step> = [:flip_switch]
  for answers in walk(seed).chunks(3) {
    steps.extend(answers)
    (layer, cap) = (Layer.all[rng.below(Layer.all.size)], Cap.all[rng.below(Cap.all.size)])
    steps.push(if rng.below(5) == 0 { :flip_switch } else { :cap(layer, cap) })
  }

  expect expect_page_follows(steps) > 0
}

test "every kind of answer reaches the plan, in each of the two shots" {
  set_time_limit(180s)
  answers: List<Step> = [
    :toggle(:glass), :swatch(:glass, :severe), :light(:fog, :tenth), :speckle(:bounce, :many),
    :retype(:samples(:fog), 1), :retype(:time(:bounce), 2), :retype(:setup, 1), :retype(:frames, 2),
    :retype(:hours, 3), :retype(:machines, 1), :retype(:reserve, 2), :due_at(2), :start_at(2),
    :start_at(1), :swatch(:fog, :clean), :mistype(:machines), :retype(:machines, 2), :reload,
    :flip_switch, :cap(:bounce, :as_tested),
  ]

  steps = answers + [:switch_shot] + answers + [:switch_shot]

  // Only the two mistyped answers leave no plan.
  expect expect_page_follows(steps) == steps.size - 2
}

fn saved_in(tab: BrowserTab) -> Saved {
  json.try_decode<Saved>(tab.stored(:local, "shots") else "") else panic("the answers are saved")
}

test "Undo leaves every answer as it would be if the artist had never started over" {
  set_time_limit(180s)
  var before = own_shot()
  before.reaches[:bounce] = :half
  before.sightings[:direct] = Sighting { amount: :few, motion: :still }
  answers: List<Step> = [
    :retype(:frames, 1), :retype(:reserve, 2), :retype(:time(:fog), 3), :mistype(:hours),
    :swatch(:fog, :mild), :light(:bounce, :tenth), :speckle(:fog, :many), :toggle(:bounce),
    :start_at(2), :due_at(3), :flip_switch,
  ]

  tab = open_with(before)
  answering = if each(false, true) { open_tab("/") } else { tab }
  for step in answers {
    at_first = json.encode(saved_in(tab))
    var model = Model { said: before, other: Worksheet {} }
    take_step(answering, edit model, step)
    expected = saved_in(tab)
    expect expected.own != before

    tab.store(:local, "shots", at_first)
    tab.click("Start over")
    model.said = worksheet.blank()
    take_step(answering, edit model, step)
    tab.click("Undo")
    expect saved_in(tab) == expected
    tab.store(:local, "shots", at_first)
  }
}

type Deed = type_deadline | type_the_same | pass_through | type_frames | start_over | undo

// Returns whether the example's deadline is then one that was typed.
fn do_in_example(tab: BrowserTab, deeds: [Deed]) -> Bool {
  var is_typed = false, was_typed = false
  for deed in deeds {
    match deed {
      :type_deadline => tab.type("Deadline", "2027-03-03T15:00")
      :type_the_same => tab.type("Deadline", tab.value("Deadline"))
      :pass_through => tab.focus("Deadline")
      :type_frames => tab.type("Frames", "7")
      :start_over => tab.click("Start over")
      :undo => tab.click("Undo")
    }

    tab.focus("Machines")
    match deed {
      :type_deadline | :type_the_same => is_typed = true
      :start_over => (was_typed, is_typed) = (is_typed, false)
      :undo => is_typed = is_typed or was_typed
      else => {}
    }
  }

  is_typed
}

test "opening the page a week later changes nothing but a deadline that the page chose" {
  set_time_limit(180s)
  before = each<Deed>(:type_deadline, :type_the_same, :pass_through)
  after =
    each<List<Deed>>([], [:start_over], [:start_over, :undo], [:start_over, :type_the_same, :undo])
  tab = open_with(small_shot(), example: example.sheet(nine + 24h))
  tab.click("Example shot")
  is_typed = do_in_example(tab, [:type_frames, before] + after)
  var expected = saved_in(tab)
  if not is_typed { expected.example.deadline = nine + 8 * 24h }
  tab.close()
  wait(7 * 24h)
  expect saved_in(open_tab("/")) == expected
}
