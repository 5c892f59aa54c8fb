import ./helpers { full_sheet, now }

test "a full worksheet is read into a shot" {
  shot = full_sheet().shot(now) else panic("the example has no gaps")
  expect shot.passes.last()
    == Pass { layer: :fog, grain: :heavy, reach: :all_over, test_samples: 4, test_ms: 12_000 }
  expect shot.test_ms() == 330_000
  expect shot.farm == Farm {
    frames: 240,
    machines: 12,
    budget_ms: 432_000_000,
    reserve: 10,
    start: now,
    deadline: now + 24h,
  }
}

test "a render can start later, but not in the past" {
  expect Worksheet { ..full_sheet(), start: now + 1h }.farm(now)?.start == now + 1h
  expect Worksheet { ..full_sheet(), start: now - 1h }.farm(now)?.start == now
}

test "a layer that's left out has no gaps, no blame, no specks and no time" {
  var sheet = full_sheet()
  sheet.typed[:time(:glass)] = "soon"
  expect sheet.gaps() == [:entry(:time(:glass))] and sheet.diagnoses() == [(:glass, :firefly_swarm)]
  sheet.set_has(:glass, false)
  expect sheet.gaps().is_empty() and sheet.diagnoses().is_empty() and sheet.matches().size == 5
  expect sheet.shot(now)?.test_ms() == 274_000
}

type Slip =
  | leave_out(Layer)
  | unmatch(Layer)
  | retype(Field, Text)
  | lose_deadline
  | flip_switch
  | set_cap(Layer, Cap)
  | half_type(DateField)

test "there's a shot exactly when there are no gaps, and a worksheet can be saved" (
  slips: List<Slip>,
) {
  var sheet = full_sheet()
  for slip in slips {
    match slip {
      :leave_out(layer) => sheet.set_has(layer, false)
      :unmatch(layer) => _ = sheet.grains.swap_remove(layer)
      :retype(field, text) => sheet.typed[field] = text
      :lose_deadline => sheet.deadline = none
      :flip_switch => sheet.moves_samples = not sheet.moves_samples
      :set_cap(layer, cap) => sheet.caps[layer] = cap
      :half_type(field) => sheet.set_date(field, :half_typed)
    }

    expect sheet.gaps().is_empty() == (sheet.shot(now) is not none)
  }

  expect json.try_decode<Worksheet>(json.encode(sheet)) == sheet
}

test "dates are read from a save with or without their flags, and a flag outranks its moment" {
  dates = `"start":"2027-01-15T08:00:00.000Z","deadline":null`
  for (flags, start, deadline) in [
    ("", DateAnswer.at(now), DateAnswer.blank),
    (`,"is_start_half_typed":true`, :half_typed, :blank),
    (`,"is_deadline_half_typed":true`, :at(now), :half_typed),
  ] {
    sheet = json.decode<Worksheet>("\{{dates}{flags}}")
    expect sheet.date(:start) == start and sheet.date(:deadline) == deadline
  }
}
