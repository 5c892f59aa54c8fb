import ./helpers { full_sheet }
import ./layers { Cap, Grain, Reach }
import ./specks { Amount, Motion }
import ./worksheet { DateAnswer, DateField, blank }

test "undoing a start over, with nothing changed since, brings back just what was there" (
  before: Worksheet,
) {
  for fresh in [blank(), full_sheet()] { expect undone(fresh, before, fresh) == before }
}

test "undoing a start over keeps a switch or a cap that was set since, and brings back the rest" {
  var before = full_sheet(), since = blank()
  before.caps[:fog] = :trace
  before.caps[:skin] = :invisible
  before.caps[:glass] = :as_tested
  since.moves_samples = true
  since.caps[:fog] = :uncapped
  since.caps[:skin] = :mild
  sheet = undone(since, before, blank())
  expect sheet.moves_samples
  expect [Layer.fog, :skin, :glass].map(it => sheet.cap(it)) == [:uncapped, :mild, :as_tested]
}

test "a stray key that was rubbed out doesn't keep its field from coming back" {
  var sheet = blank()
  sheet.typed[:frames] = ""
  expect undone(sheet, full_sheet(), blank()) == full_sheet()
}

// One for each question that the page asks. Two layers are enough, and make answers overlap.
type Asked = Layer where it == :glass or it == :fog

type Answer =
  | has(Asked, Bool)
  | grain(Asked, Grain)
  | reach(Asked, Reach)
  | cap(Asked, Cap)
  | amount(Asked, Amount)
  | motion(Asked, Motion)
  | samples(Asked, u8)
  | frames(u8)
  | switch(Bool)
  | date(DateField, DateAnswer)

fn give(edit sheet: Worksheet, answer: Answer) {
  match answer {
    :has(layer, is_in) => sheet.set_has(layer, is_in)
    :grain(layer, grain) => sheet.grains[layer] = grain
    :reach(layer, reach) => sheet.reaches[layer] = reach
    :cap(layer, cap) => sheet.caps[layer] = cap
    :amount(layer, amount) => sheet.sightings.get_or_insert(layer, Sighting {}).amount = amount

    // The page asks this only of a layer that has specks.
    :motion(layer, motion) => if sheet.sighting(layer).amount != :no_specks {
      sheet.sightings[layer].motion = motion
    }
    :samples(layer, count) => sheet.typed[:samples(layer)] = "{count}"
    :frames(count) => sheet.typed[:frames] = "{count}"
    :switch(is_on) => sheet.moves_samples = is_on
    :date(field, given) => sheet.set_date(field, given)
  }
}

// What the page shows for each question.
fn shown(sheet: Worksheet) -> List<Text> {
  var answers: List<Text> = [sheet.text(:frames), "{sheet.moves_samples}"]
  for field in DateField.all {
    answers.push(match sheet.date(field) {
      :blank => ""
      :half_typed => "?"
      :at(moment) => "{moment}"
    })
  }

  for layer in [Layer.glass, :fog] {
    answers.extend([
      "{sheet.has(layer)}",
      sheet.grain(layer)?.name else "",
      sheet.reach(layer).name,
      sheet.cap(layer).name,
      sheet.sighting(layer).amount.name,
      sheet.sighting(layer).motion.name,
      sheet.text(:samples(layer)),
    ])
  }

  answers
}

test "undoing a start over keeps each answer that was changed since, and brings back each other" (
  earlier: List<Answer>,
  later: List<Answer>,
) {
  for fresh in [blank(), full_sheet()] {
    var before = full_sheet()
    before.sightings[:fog] = Sighting { amount: :many, motion: :moving }
    before.sightings[:glass] = Sighting { amount: :few, motion: :still }
    for answer in earlier { give(edit before, answer) }

    // This gives only answers that change something, and to other than what Start over left.
    var since = copy fresh, expected = shown(before)
    for answer in later {
      var next = copy since
      give(edit next, answer)
      (was, is_now) = (shown(since), shown(next))
      question = List.filled_by(was.size, i => was[i] != is_now[i]).find(true) else continue
      if is_now[question] == shown(fresh)[question] { continue }
      (since, expected[question]) = (next, is_now[question])
    }

    expect shown(undone(since, before, fresh)) == expected
  }
}

test "specks that were said to be None since a start over stay so" {
  var since = blank()
  give(edit since, :amount(:glass, :no_specks))
  expect undone(since, full_sheet(), blank()).diagnoses().is_empty()
}
