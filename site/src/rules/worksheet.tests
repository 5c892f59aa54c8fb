import ./example
import ./specks { Amount, Motion }

const now = Moment.from_seconds(1_800_000_000)

fn full() -> Worksheet { example.sheet(now + 24h) }

test "a full worksheet is read into a shot" {
  shot = full().shot(now) else panic("the example has no gaps")
  expect shot.passes.last()
    == Pass { layer: :fog, grain: :heavy, reach: :all_over, test_samples: 4, test_ms: 12_000 }
  expect shot.test_ms() == 330_000
  expect shot.farm == Farm {
    frames: 240,
    machines: 12,
    budget_ms: 432_000_000,
    reserve: 10,
    start: now,
    deadline: now + 24h,
  }
}

test "a render can start later, but not in the past" {
  expect Worksheet { ..full(), start: now + 1h }.farm(now)?.start == now + 1h
  expect Worksheet { ..full(), start: now - 1h }.farm(now)?.start == now
}

test "a layer that's left out has no gaps, no blame, no specks and no time" {
  var sheet = full()
  sheet.typed[:time(:glass)] = "soon"
  expect sheet.gaps() == [:entry(:time(:glass))] and sheet.diagnoses() == [(:glass, :firefly_swarm)]
  sheet.set_has(:glass, false)
  expect sheet.gaps().is_empty() and sheet.diagnoses().is_empty() and sheet.matches().size == 5
  expect sheet.shot(now)?.test_ms() == 274_000
}

type Slip =
  | leave_out(Layer)
  | unmatch(Layer)
  | retype(Field, Text)
  | lose_deadline
  | flip_switch
  | set_cap(Layer, Cap)
  | half_type(DateField)

test "there's a shot exactly when there are no gaps, and a worksheet can be saved" (
  slips: List<Slip>,
) {
  var sheet = full()
  for slip in slips {
    match slip {
      :leave_out(layer) => sheet.set_has(layer, false)
      :unmatch(layer) => _ = sheet.grains.swap_remove(layer)
      :retype(field, text) => sheet.typed[field] = text
      :lose_deadline => sheet.deadline = none
      :flip_switch => sheet.moves_samples = not sheet.moves_samples
      :set_cap(layer, cap) => sheet.caps[layer] = cap
      :half_type(field) => sheet.set_date(field, :half_typed)
    }

    expect sheet.gaps().is_empty() == (sheet.shot(now) is not none)
  }

  expect json.try_decode<Worksheet>(json.encode(sheet)) == sheet
}

test "undoing a start over, with nothing changed since, brings back just what was there" (
  before: Worksheet,
) {
  for fresh in [blank(), full()] { expect fresh.undone(before, fresh) == before }
}

test "undoing a start over keeps a switch or a cap that was set since, and brings back the rest" {
  var before = full(), since = blank()
  before.caps[:fog] = :trace
  before.caps[:skin] = :invisible
  before.caps[:glass] = :as_tested
  since.moves_samples = true
  since.caps[:fog] = :uncapped
  since.caps[:skin] = :mild
  sheet = since.undone(before, blank())
  expect sheet.moves_samples
  expect [Layer.fog, :skin, :glass].map(it => sheet.cap(it)) == [:uncapped, :mild, :as_tested]
}

test "a stray key that was rubbed out doesn't keep its field from coming back" {
  var sheet = blank()
  sheet.typed[:frames] = ""
  expect sheet.undone(full(), blank()) == full()
}

// One for each question that the page asks. Two layers are enough, and make answers overlap.
type Asked = Layer where it == :glass or it == :fog

type Answer =
  | has(Asked, Bool)
  | grain(Asked, Grain)
  | reach(Asked, Reach)
  | cap(Asked, Cap)
  | amount(Asked, Amount)
  | motion(Asked, Motion)
  | samples(Asked, u8)
  | frames(u8)
  | switch(Bool)
  | date(DateField, DateAnswer)

fn give(edit sheet: Worksheet, answer: Answer) {
  match answer {
    :has(layer, is_in) => sheet.set_has(layer, is_in)
    :grain(layer, grain) => sheet.grains[layer] = grain
    :reach(layer, reach) => sheet.reaches[layer] = reach
    :cap(layer, cap) => sheet.caps[layer] = cap
    :amount(layer, amount) => sheet.sightings.get_or_insert(layer, Sighting {}).amount = amount

    // The page asks this only of a layer that has specks.
    :motion(layer, motion) => if sheet.sighting(layer).amount != :no_specks {
      sheet.sightings[layer].motion = motion
    }
    :samples(layer, count) => sheet.typed[:samples(layer)] = "{count}"
    :frames(count) => sheet.typed[:frames] = "{count}"
    :switch(is_on) => sheet.moves_samples = is_on
    :date(field, given) => sheet.set_date(field, given)
  }
}

// What the page shows for each question.
fn shown(sheet: Worksheet) -> List<Text> {
  var answers: List<Text> = [sheet.text(:frames), "{sheet.moves_samples}"]
  for field in DateField.all {
    answers.push(match sheet.date(field) {
      :blank => ""
      :half_typed => "?"
      :at(moment) => "{moment}"
    })
  }

  for layer in [Layer.glass, :fog] {
    answers.extend([
      "{sheet.has(layer)}",
      sheet.grain(layer)?.name else "",
      sheet.reach(layer).name,
      sheet.cap(layer).name,
      sheet.sighting(layer).amount.name,
      sheet.sighting(layer).motion.name,
      sheet.text(:samples(layer)),
    ])
  }

  answers
}

test "undoing a start over keeps each answer that was changed since, and brings back each other" (
  earlier: List<Answer>,
  later: List<Answer>,
) {
  for fresh in [blank(), full()] {
    var before = full()
    before.sightings[:fog] = Sighting { amount: :many, motion: :moving }
    before.sightings[:glass] = Sighting { amount: :few, motion: :still }
    for answer in earlier { give(edit before, answer) }

    // This gives only answers that change something, and to other than what Start over left.
    var since = copy fresh, expected = shown(before)
    for answer in later {
      var next = copy since
      give(edit next, answer)
      (was, is_now) = (shown(since), shown(next))
      question = List.filled_by(was.size, i => was[i] != is_now[i]).find(true) else continue
      if is_now[question] == shown(fresh)[question] { continue }
      (since, expected[question]) = (next, is_now[question])
    }

    expect shown(since.undone(before, fresh)) == expected
  }
}

test "specks that were said to be None since a start over stay so" {
  var since = blank()
  give(edit since, :amount(:glass, :no_specks))
  expect since.undone(full(), blank()).diagnoses().is_empty()
}
