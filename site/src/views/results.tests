import test_tabs { BrowserTab, css, open_tab, wait }
import ../helpers {
  copied, figures, inspect, magnified_grain_in, note, obstacle, open_with, planned, shot_of,
  small_shot,
}
import ../rules/layers { Grain, Layer }
import ../rules/specks { Sighting }
import ../rules/worksheet { Worksheet }

with test_tabs

fn column(tab: BrowserTab, number: Int) -> List<Text> {
  tab.texts(css(".settings tbody tr > :nth-child({number})"))
}

fn together(figure: Str, spare: Str) -> Text {
  "No layer has visible grain by itself, but together they leave {figure}. The plan stops there, and {spare} hours are yours to give back."
}

test "the table has each layer's samples, grain and time" {
  tab = open_with(small_shot())
  expect column(tab, 1) == ["Direct light", "Bounce light", "Fog"]
  expect column(tab, 2) == ["10", "10", "10"]
  expect column(tab, 3) == ["10", "50", "100"]
  expect column(tab, 4) == ["clean → clean", "4.0% → 1.8%", "8.0% → 2.5%"]
  expect column(tab, 5) == ["20 s", "50 s", "1 min 40 s"]
  expect column(tab, 6) == ["0.56", "1.39", "2.78"]
  expect note(tab) == "The farm hours are the limit, so a later deadline wouldn't help."
}

// The worked shot has ten test samples in every layer, which would hide a mix-up between rows.
test "each count stays with its layer, however the table is sorted" {
  tab = open_with(small_shot())
  tab.type("Direct light samples", "2000")
  tab.type("Bounce light samples", "5")
  tab.click("Planned samples")
  expect column(tab, 1) == ["Bounce light", "Fog", "Direct light"]
  expect column(tab, 2) == ["5", "10", "2,000"]
  expect column(tab, 3) == ["25", "100", "2,000"]
}

test "the schedule is drawn to scale" {
  tab = open_with(small_shot())
  expect tab.texts(css(".schedule > h3, .schedule > p, .ends span")) == [
    "Finishes Mar 1, 2027, 10:30 AM, with 1 h 30 min to spare",
    "100 frames at 3 min each, on 10 machines: 5 farm hours.",
    "Starts Mar 1, 2027, 10:00 AM",
    "Due Mar 1, 2027, 12:00 PM",
  ]
  expect tab.attribute(css(".render"), "style") == "width: 25%;"
  expect tab.attribute(css(".render [data-layer=fog]"), "style") == "flex-grow: 100000;"
  expect tab.attribute(css(".render [title=Loading]"), "style") == "flex-grow: 10000;"
}

test "a finish in the day's last minute is shown as midnight, with the next day's date" {
  start = Moment.from_seconds(1_803_945_300)
  var sheet = Worksheet { ..small_shot(), start, deadline: start + 2h }
  sheet.typed[:frames] = "10"
  sheet.typed[:hours] = "0.75"

  // From 11:55 PM, each machine renders one frame of 270 s.
  tab = open_with(sheet)
  expect figures(tab)[4..] == ["12:00 AM", "Mar 2, 2027"]
  expect tab.is_visible("Finishes Mar 2, 2027, 12:00 AM, with 1 h 56 min to spare")
}

test "the schedule starts now if the start that was typed has passed" {
  tab = open_with(Worksheet { ..small_shot(), start: Moment.epoch() })
  expect tab.texts(css(".ends span"))[0] == "Starts Mar 1, 2027, 9:01 AM"
  expect figures(tab)[4] == "9:31 AM"
}

test "the table's footnote has the loading time, if there is any" {
  tab = open_with(small_shot())
  expect tab.has_text(css(".settings > small"), "Loading adds 10 s to each frame.")
  tab.type("Loading time", "0")
  expect not tab.has_text(css(".settings"), "Loading adds")
}

test "each layer with specks gets its own diagnosis, on the page and in what's copied" {
  var sheet = small_shot()
  sheet.sightings[:fog] = Sighting { amount: :many, motion: :moving }
  sheet.sightings[:glass] = Sighting { amount: :few, motion: :moving }
  sheet.sightings[:direct] = Sighting { amount: :many, motion: :still }
  tab = open_with(sheet)
  remedies = tab.texts(css(".specks p"))
  expect remedies == [
    "Direct light: specks that are part of the scene. Sampling didn't make these. Look for a hot pixel in a texture or the sky map, a pinhole in a mesh, or a real glint.",
    "Fog: a swarm of fireflies. Look for a small lamp inside the fog, and give it a larger radius. Then clamp what's left at about 10.",
  ]
  expect copied(tab).contains("(was 10)\n{remedies.join("\n")}\n100 frames")
}

test "a layer that's called clean loses its extra samples at once, even with specks" {
  tab = open_with(small_shot())
  inspect(tab, :fog)
  tab.click("Many")
  tab.click("Clean")
  expect planned(tab) == ["10", "140", "10"]
  expect tab.texts(css(".specks b")) == ["Fog: specks that need a second look."]
  inspect(tab, :bounce)
  tab.click("Clean")
  expect planned(tab) == ["10", "10", "10"]
  expect note(tab) == "There's no grain to remove, so the test's settings stay."
}

test "with hours to spare, the deadline limits the plan, and then the eye does" {
  tab = open_with(small_shot())
  tab.type("Farm hours", "500")
  expect planned(tab) == ["10", "230", "460"]
  expect note(tab) == "The deadline is the limit, so more hours won't help without more machines."
  tab.type("Machines", "100")
  expect planned(tab) == ["10", "640", "2,560"]
  expect figures(tab)[0] == "0.7%" and note(tab) == together("0.7%", "410.27")
}

test "the example with hours to spare owns up to the grain that its layers leave together" {
  tab = open_tab("/")
  tab.type("Farm hours", "5000")
  tab.type("Machines", "240")
  expect planned(tab) == ["16", "576", "512", "8", "1,152", "1,024"]
  expect figures(tab)[0] == "0.8%"
  expect tab.texts(css(".note")) == List.filled(2, together("0.8%", "4,210.37"))
}

test "six faint layers leave more than a trace" {
  var sheet = shot_of(120, "5000", Layer.all.map(layer => (layer, Grain.faint, 16, 10)))
  sheet.typed[:reserve] = "10"
  tab = open_with(sheet)
  expect planned(tab) == List.filled(6, "256")
  expect figures(tab)[0] == "1.2%" and note(tab) == together("1.2%", "4,964.44")
}

test "one layer with all the samples that it can use leaves no grain to see" {
  var sheet = shot_of(10, "100", [(:fog, :heavy, 4, 12)])
  sheet.typed[:reserve] = "10"
  tab = open_with(sheet)
  expect planned(tab) == ["1,024"] and figures(tab)[0] == "0.5%"
  expect note(tab) == "No grain is left to see, so 90.51 hours are yours to give back."
}

// The ceilings take 89.73 hours, which is 99.7 with the reserve.
test "the note offers back only the hours beyond the reserve" {
  var sheet = small_shot()
  sheet.typed[:reserve] = "10"
  sheet.deadline = sheet.start.map(it => it + 48h)
  tab = open_with(sheet)
  for (hours, ending) in [
    ("120", ", and 20.3 hours are yours to give back."),
    ("100.7", ", and 1 hour is yours to give back."),
    ("100", ", and 0.3 hours are yours to give back."),
    ("99.7", "."),
  ] {
    tab.type("Farm hours", hours)
    expect planned(tab) == ["10", "640", "2,560"]
    expect note(tab).ends_with("The plan stops there{ending}")
  }
}

test "too few hours cut samples, and the hours that it asks for are enough" {
  tab = open_with(small_shot())
  tab.type("Farm hours", "1")
  expect planned(tab) == ["3", "10", "10"]
  expect note(tab).ends_with("Keeping them would take 1.39 farm hours.")
  tab.type("Farm hours", "1.39")
  expect planned(tab) == ["10", "10", "10"]
}

test "a shot that can't be done says what it lacks" {
  tab = open_with(small_shot())
  tab.type("Frames", "10000")
  expect obstacle(tab)
    == "Not even one sample in each layer fits. That would take 38.89 farm hours and a deadline 3 h 54 min after the start."
  expect planned(tab).is_empty() and not tab.is_visible("Copy the settings")
  tab.type("Deadline", "2027-02-01T10:00")
  tab.press("tab")
  expect obstacle(tab) == "The deadline isn't after the start, so there's no time to render in."
}

test "a half-filled worksheet lists what's left to do" {
  tab = open_with(small_shot())
  inspect(tab, :glass)
  tab.click("In this shot")
  tab.type("Fog time", "")
  tab.type("Machines", "lots")
  expect tab.texts(css("#plan .obstacle li")) == [
    "Choose a swatch for the glass.",
    "Give the test's samples and time for the glass and the fog.",
    "Give the machines.",
  ]
}

test "the settings can be copied" {
  tab = open_with(small_shot())
  tab.click("A few")
  tab.click("They move")
  expect copied(tab) == """
    Samples per pixel
      Direct light: 10 (was 10)
      Bounce light: 50 (was 10)
      Fog: 100 (was 10)
    Direct light: a few fireflies. Clamp this layer's samples at about 10, and check that its highlights haven't dimmed.
    100 frames at 3 min each, on 10 machines: 5 farm hours.
    Expected to finish Mar 1, 2027, 10:30 AM.
    """
}

test "machines beyond one for each frame are no help, and aren't counted" {
  tab = open_with(small_shot())
  tab.type("Farm hours", "500")
  tab.type("Machines", "300")
  tab.type("Deadline", "2027-03-01T10:03")
  tab.press("tab")
  expect note(tab) == "The deadline is the limit, so more hours or machines wouldn't help."
  expect tab.is_visible("100 frames at 3 min each, on 100 machines: 5 farm hours.")
  expect tab.is_visible("Finishes Mar 1, 2027, 10:03 AM, with no time to spare")
}

test "the table's patches have the grain that's written beside them" {
  set_time_limit(120s)
  tab = open_with(small_shot())
  wait(1s)
  for (patch, percent) in [("first", 8.0), ("last", 2.5)] {
    target = css(".settings tbody tr:nth-child(3) .patch:{patch}-child canvas")
    expect magnified_grain_in(tab, target).is_near(percent, 0.15 * percent)
  }
}
